// What every place in the city is like at one moment. Households compare places in one Outlook, so
// their scores don't shift while others move.
import ./commutes { Commute }
import ./grid { Lot }
import ./metro { Line }
import ./roads { Network, Traffic, Trip }
import ./scores { Conditions, Taste }
import ./zones { Zone }

// Parks and smoke reach this many steps, and take no notice of borders.
const nearby_steps = 2

// More parks than this add nothing.
const most_parks_enjoyed = 3

pub data Place { home: Lot, job: Lot? }

// `commutes` is by lot, and has the quickest trip to each workplace that can be reached by road.
data Home { parks: Int, factories: Int, commutes: List<Trip?> }

pub type Outlook {
  zones: List<Zone>,
  tax_percents: List<Int>,  // by borough
  homes: List<Home?>,       // by lot
}

// `lines` are those that households can count on.
pub fn Outlook.new(
  zones: [Zone],
  tax_percents: [Int],
  network: Network,
  traffic: Traffic,
  lines: [Line] = [],
) -> Outlook {
  legs = network.legs(traffic)
  homes = List<Home?>.filled_by(zones.size, home => {
    if zones[home].dwellings == 0 { return none }
    routes = network.routes_from(home, legs)
    Home {
      parks: min(count_nearby(zones, home, :park), most_parks_enjoyed),
      factories: count_nearby(zones, home, :factory),
      commutes: List<Trip?>.filled_by(zones.size, job => if zones[job].jobs > 0 {
        routes.trip_to(job).map(drive => metro.quickest_trip(lines, Commute { home, job }, drive))
      } else {
        none
      }),
    }
  })

  Outlook { zones: copy zones, tax_percents: copy tax_percents, homes }
}

fn count_nearby(zones: [Zone], home: Lot, wanted: Zone) -> Int {
  var count = 0
  for lot, zone in zones {
    if zone == wanted and grid.distance(lot, home) <= nearby_steps { count += 1 }
  }

  count
}

fn Outlook.home(self, lot: Lot) -> read Home { @homes[lot] else panic("people only live in homes") }

pub fn Outlook.can_commute(self, home: Lot, job: Lot) -> Bool {
  @home(home).commutes[job] is not none
}

// A worker's borough taxes half of their wage, and their job's borough the other half. This is the
// tax that goes to the borough of `lot`, which is their home or their job.
pub fn Outlook.tax_at(self, lot: Lot, job: Lot) -> Int {
  @zones[job].wage / 2 * @tax_percents[grid.borough_of(lot)] / 100
}

// A job that can't be reached is as good as none.
pub fn Outlook.conditions(self, place: Place) -> Conditions {
  home = @home(place.home)
  jobless = Conditions { parks: home.parks, factories: home.factories }
  job = place.job else return jobless
  commute = home.commutes[job] else return jobless
  tax = @tax_at(place.home, job) + @tax_at(job, job)
  Conditions { ..jobless, wage: @zones[job].wage, tax, commute }
}

pub fn Outlook.score(self, taste: Taste, place: Place) -> Int { taste.score(@conditions(place)) }
