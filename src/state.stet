// The stored data, and the rules that it follows. Rows are kept in memory, and each change is
// synced to a log on disk before its response is sent.
part access

import error
import server/saved_state { Tx }
import server/store
import ./city { City, Mayor, Name }
import ./grid { BoroughId }
import ./refusals { Refusal }

const max_cities_per_member = 20

pub data CityIndexes { mayor: store.Index<Text> }

pub CityIndexes is store.Indexes<Text, City> {
  fn add_keys(edit self, _id: Text, city: City) {
    for borough in city.boroughs {
      if borough.mayor is some(mayor) { @mayor.add(mayor.id) }
    }
  }
}

// The tables are private, so handlers only reach them through access.stet.
pub type State { cities: store.Table<Text, City, store.InMemory, CityIndexes> = store.Table() }
pub State is store.Tables

pub const database = saved_state.Database<State>.new()

// Resigns from all of a removed member's boroughs. The library calls it as that member.
pub fn State.remove_member(edit self, edit tx: Tx, _member_id: Str) {
  State { cities: _ } = self  // A new table won't compile until it's listed here.
  for city_id in @city_ids_of(tx.user_id) { @resign(tx, city_id) }
}

pub State is saved_state.Stored {
  keeps_members = true

  // This runs after every change, whichever route or job made it. If a rule is broken, nothing is
  // saved.
  fn rules(before: State, after: State, edit tx: Tx) {
    State { cities } = after  // A new table won't compile until it's listed here.

    only_mayors = cities.all_changes(before.cities, (_, old_city, new_city) => {
      is_mayor(old_city, tx.user_id) or is_mayor(new_city, tx.user_id)
    })

    tx.guard_rule("only its mayors can change a city", only_mayors)

    only_own_borough = cities.all_changes(before.cities, (_, old_city, new_city) => {
      spares_other_boroughs(old_city else return true, new_city else return true, tx.user_id)
    })

    tx.guard_rule("only its mayor can change a borough", only_own_borough)

    only_host = cities.all_changes(before.cities, (_, old_city, new_city) => {
      was = old_city else return true
      now = new_city else return true
      was.borough_of_mayor(tx.user_id) == was.host
        or now.newcomers_per_night == was.newcomers_per_night
    })

    tx.guard_rule("only the host sets how quickly newcomers arrive", only_host)

    count = cities.count_by(it => it.mayor, tx.user_id)
    tx.guard_rule(
      "a member is a mayor in at most 20 cities",
      count <= max_cities_per_member,
      message: "You're a mayor in too many cities.",
    )
  }
}

fn is_mayor(city: City?, member_id: Str) -> Bool {
  city is some(found) and found.borough_of_mayor(member_id) is not none
}

fn spares_other_boroughs(was: City, now: City, member_id: Str) -> Bool {
  for id, borough in was.boroughs {
    is_taken_over = borough.mayor is none and now.borough_of_mayor(member_id) == id
    if borough.mayor?.id == member_id or is_taken_over { continue }
    if now.boroughs[id] != borough { return false }
    if grid.lots_of(id).any(lot => now.town.zones[lot] != was.town.zones[lot]) { return false }
  }

  true
}
