// The metro: lines between stations, their trains, and who gets a seat.
import ./commutes { Commute }
import ./grid { BoroughId, Lot }
import ./roads { Trip }

// What one train costs for a night, and how many riders it takes in both directions together.
pub const train_price = 100
pub const seats_per_train = 10

// The farthest that anyone walks to or from a station.
const max_walk = 3

// Every ride takes this long, apart from the walks and the distance.
const boarding_minutes = 3
const train_steps_per_minute = 4

// How many trains a borough orders on one line.
pub type Trains = Int where 0 <= it <= 10

// Two lots that trains may run between. Lots are numbered by borough, then north, then west.
pub data Line { low: Lot, high: Lot } where low < high

pub data Order { line: Line, trains: Trains }

pub fn line_between(a: Lot, b: Lot) -> Line? {
  if a == b { return none }
  Line { low: min(a, b), high: max(a, b) }
}

pub fn Line.touches(self, borough: BoroughId) -> Bool {
  borough == grid.borough_of(@low) or borough == grid.borough_of(@high)
}

// Whether the line has one end in each of these lots' boroughs, which may be the same borough.
pub spec fn Line.links_boroughs_of(self, a: Lot, b: Lot) -> Bool {
  ends = (grid.borough_of(@low), grid.borough_of(@high))
  ends == (grid.borough_of(a), grid.borough_of(b))
    or ends == (grid.borough_of(b), grid.borough_of(a))
}

// Returns none if it's too far, or across a border.
fn steps_to_walk(from: Lot, to: Lot) -> Int? {
  if grid.borough_of(from) != grid.borough_of(to) { return none }
  steps = grid.distance(from, to)
  if steps <= max_walk { steps } else { none }
}

fn ride_between(commute: Commute, start: Lot, end: Lot) -> Trip? {
  walked = try steps_to_walk(commute.home, start) + try steps_to_walk(end, commute.job)
  minutes = boarding_minutes + walked + grid.distance(start, end) / train_steps_per_minute
  Trip { clear_seconds: 60 * minutes }
}

// Returns the trip on this line, whichever way round is quicker, if there is one that beats
// `other`.
pub fn Line.ride_quicker_than(self, other: Trip, commute: Commute) -> Trip? {
  claim if result is some(ride) {
    ride.seconds() < other.seconds() and @links_boroughs_of(commute.home, commute.job)
  }

  var quickest: Trip? = none
  for (start, end) in [(@low, @high), (@high, @low)] {
    ride = ride_between(commute, start, end) else continue
    if ride.seconds() < (quickest else other).seconds() { quickest = ride }
  }

  quickest
}

// Returns the quickest ride on any of these lines, or else the drive.
pub fn quickest_trip(lines: [Line], commute: Commute, drive: Trip) -> Trip {
  var trip = drive
  for line in lines { trip = line.ride_quicker_than(trip, commute) else continue }
  trip
}

// One night on an open line. It has no seats if none of its trains run.
pub type Service {
  pub readonly line: Line,
  pub readonly seats: Size,
  pub readonly riders: List<Commute> = [],
  pub readonly turned_away: Size = 0,
}
  // No line carries more riders than it has seats, or takes anyone to a third borough.
  claim @riders.size <= @seats
  claim every rider in @riders { @line.links_boroughs_of(rider.home, rider.job) }

pub fn Service.new(line: Line, seats: Size) -> Service { Service { line, seats } }

pub spec fn has_same_trains(was: [Service], now: [Service]) -> Bool {
  was.size == now.size and every at in 0..was.size {
    now[at].line == was[at].line and now[at].seats == was[at].seats
  }
}

// Returns the lines that turned anyone away.
pub fn crowded_lines(services: [Service]) -> List<Line> {
  services.filter(service => service.turned_away > 0).map(service => service.line)
}

// Households only count on a line that has trains running, and isn't crowded.
pub fn dependable_lines(services: [Service], crowded: [Line]) -> List<Line> {
  services.filter(it => it.seats > 0 and not crowded.has(it.line)).map(it => it.line)
}

// Seats the commuter on the quickest line that has room and beats the drive, and returns false if
// there isn't one. Ties go to the earlier line.
pub fn board(edit services: List<Service>, commute: Commute, drive: Trip) -> Bool {
  claim has_same_trains(old services, services)

  // Whoever rides takes a seat.
  claim if result {
    any at in 0..services.size { services[at].riders == (old services)[at].riders + [commute] }
  }

  var chosen: Int? = none, trip = drive
  for at, service in services {
    if service.riders.size == service.seats { continue }
    trip = service.line.ride_quicker_than(trip, commute) else continue
    chosen = at
  }

  // Any line that's quicker still must have been full.
  for edit service in services {
    if service.line.ride_quicker_than(trip, commute) is not none { service.turned_away += 1 }
  }

  at = chosen else return false
  services[at].riders.push(commute)
  true
}
