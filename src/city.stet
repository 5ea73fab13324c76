// One game: a city, its boroughs and their mayors. What can happen to it is in city/.
part city/bridges, city/night_spec, city/passing_night, city/seating, city/trains, city/zoning

import sha256
import server/store
import ./refusals { Refusal }
import ./grid { BoroughId, Crossing, Lot }
import ./metro { Line, Order, Service, Trains }
import ./night { Policies }
import ./outlook { Outlook }
import ./reports { Report }
import ./residents
import ./roads { Network, Traffic }
import ./town { Town }
import ./zones { Zone }

const starting_treasury = 10_000

pub type Name = Text
  where not it.is_blank() and it.char_count() <= 60, "must have 1 to 60 characters",
    not it.chars.any(char => char.is_unsafe_to_print()), "can't have control characters"

pub type TaxPercent = Int where 0 <= it <= 100

// How many households come to look at the city each night.
pub type Newcomers = Int where 0 <= it <= 5000

pub data Mayor { id: Text, name: Text }

// A borough whose mayor has left carries on as it was, until someone else takes it over.
pub data Borough {
  name: Name,
  mayor: Mayor?,
  treasury: Int = starting_treasury,
  tax_percent: TaxPercent = 10,
  consents: List<Crossing> = [],  // where it agrees to a bridge
  orders: List<Order> = [],       // at most one for each line, and none for 0 trains
}

pub type City {
  pub readonly name: Name,
  pub readonly boroughs: List<Borough>,
  pub readonly town: Town,
  pub readonly newcomers_per_night: Newcomers = 20,
  pub readonly nights: Size = 0,  // how many have passed
  pub readonly next_midnight: Moment,
  pub readonly traffic: Traffic = Map(),        // last night's
  pub readonly crowded_lines: List<Line> = [],  // those that turned anyone away last night
  next_household_id: Int = 0,
  pub readonly host: BoroughId = 0,  // This borough's mayor is the host.
  invitation: [u8; 32]? = none,      // the hash of the code that lets someone join
}
  claim @boroughs.size == @town.borough_count

pub City is store.Row, Equal

pub fn City.new(name: Name, borough_name: Name, founder: Mayor, now: Moment) -> City {
  var town = Town()
  town.add_borough()
  boroughs: List<Borough> = [Borough { name: borough_name, mayor: founder }]
  City { name, boroughs, town, next_midnight: now.round_down(24h) + 24h }
}

pub fn City.set_tax(edit self, borough: BoroughId, percent: TaxPercent) {
  @boroughs[borough].tax_percent = percent
}

pub fn City.set_newcomers(edit self, per_night: Newcomers) { @newcomers_per_night = per_night }
