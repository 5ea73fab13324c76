// A slow, plain model of a night, written from README.md and NOTES.md. It has its own numbers,
// scores, job matching, metro and reports, and searches every home and job each time. Keep it apart
// from the program's code, or one slip would change both.
//
// It borrows only the geometry, the open bridges and the search for the quickest roads, since the
// rules don't say which of two equally quick routes is taken. roads.tests has a model of that.
import ./city { City }
import ./grid { BoroughId, Lot }
import ./metro { Line }
import ./outlook { Place }
import ./reasons { Reason }
import ./reports { Departures, LineCount, Report, Revenue, TrafficCount }
import ./roads { Network, Road, Traffic, Trip }
import ./scores { Taste }
import ./town { Household }
import ./zones { Zone }

data Use { zone: Zone, upkeep: Int = 0, homes: Int = 0, jobs: Int = 0, wage: Int = 0 }

fn use_of(zone: Zone) -> Use {
  match zone {
    :empty => Use { zone }
    :street => Use { zone, upkeep: 10 }
    :homes => Use { zone, upkeep: 20, homes: 8 }
    :shops => Use { zone, upkeep: 20, jobs: 8, wage: 200 }
    :factory => Use { zone, upkeep: 50, jobs: 20, wage: 240 }
    :park => Use { zone, upkeep: 30 }
    :station => Use { zone, upkeep: 50 }
  }
}

// ## The metro

fn ends_of(line: Line) -> [Lot; 2] { [line.low, line.high] }

fn is_open(city: City, line: Line) -> Bool {
  ends_of(line).all(end => {
    city.town.zones[end] == :station
      and city.boroughs[grid.borough_of(end)].orders.any(it => it.line == line)
  })
}

fn trains_run_by(city: City, id: Int) -> Map<Line, Int> {
  orders = city.boroughs[id].orders.filter(order => is_open(city, order.line))
  wanted = Map.of(orders, order => (order.line, Int(order.trains)))
  if 100 * wanted.values().sum() <= city.boroughs[id].treasury { wanted } else { Map() }
}

data Ridership { line: Line, seats: Int, riders: Int = 0, turned_away: Int = 0 }

fn rank(lot: Lot) -> (Int, Int, Int) {
  (grid.borough_of(lot), grid.point_of(lot).y, grid.point_of(lot).x)
}

// Returns the open lines in order, with tonight's seats.
fn empty_lines(city: City) -> List<Ridership> {
  var seats = Map<Line, Int>()
  for id, borough in city.boroughs {
    for line in borough.orders.map(order => order.line) {
      if not is_open(city, line) { continue }
      seats.get_or_insert(line, 0) += 10 * (trains_run_by(city, id).get(line) else 0)
    }
  }

  seats
    .map((line, count) => Ridership { line, seats: count })
    .sorted_by(it => (rank(it.line.low), rank(it.line.high)))
}

fn ride_seconds(line: Line, home: Lot, job: Lot) -> Int? {
  var minutes = List<Int>()
  for side in 0..2 {
    walks = [(home, ends_of(line)[side]), (job, ends_of(line)[1 - side])]
    if walks.any(((a, b)) => grid.distance(a, b) > 3 or grid.borough_of(a) != grid.borough_of(b)) {
      continue
    }

    minutes.push(
      3 + walks.sum(((a, b)) => grid.distance(a, b)) + grid.distance(line.low, line.high) / 4
    )
  }

  60 * try minutes.min()
}

// ## Scores

// A coin of tax, a minute's commute, a park and a factory.
fn weights(taste: Taste) -> (Int, Int, Int, Int) {
  match taste {
    :thrifty => (-3, -2, 6, -10)
    :hurried => (-2, -4, 6, -10)
    :outdoorsy => (-2, -2, 15, -30)
  }
}

// The points for each reason to leave, in the order that README.md lists them.
type Points = [Int; 7]

fn points_for(taste: Taste, wage: Int, tax: Int, trip: Trip, parks: Int, smoke: Int) -> Points {
  (coin, minute, park, factory) = weights(taste)
  [
    if wage > 0 { 200 } else { 0 },
    if wage > 0 { wage - 200 } else { 0 },
    tax * coin,
    trip.clear_seconds * minute / 60,
    trip.delay_seconds * minute / 60,
    min(parks, 3) * park,
    smoke * factory,
  ]
}

fn points_elsewhere(taste: Taste) -> Points {
  points_for(taste, 200, 30, Trip { clear_seconds: 15 * 60, delay_seconds: 5 * 60 }, 0, 0)
}

pub table score_elsewhere(taste: Taste) -> Int {
  :thrifty   => 70
  :hurried   => 60
  :outdoorsy => 100
}

fn most_improved(from: Points, to: Points) -> Reason {
  [job, pay, tax, roads, delays, parks, smoke] =
    List.filled_by(7, part => to[part] - from[part]) else panic("a score has seven parts")
  most = [job, pay, tax, roads + delays, parks, smoke].max()
  if job == most { return :no_job }
  if pay == most { return :low_pay }
  if tax == most { return :high_tax }
  if roads + delays == most {
    return if delays > roads { :traffic } else { :long_commute }
  }

  if parks == most { :few_parks } else { :smoke }
}

pub data Home { lot: Lot, is_closed: Bool, parks: Int, factories: Int, trips: Map<Lot, Trip> }

// A city's land and taxes, and its commutes in some traffic, without the crowded lines.
pub data Survey { uses: List<Use>, taxes: List<Int>, homes: Map<Lot, Home> }

fn network_of(city: City) -> Network { Network(city.town.zones, city.open_bridges()) }

pub fn survey(city: City, traffic: Traffic, crowded: [Line]) -> Survey {
  lines = empty_lines(city).filter(it => it.seats > 0 and not crowded.has(it.line))
  uses = city.town.zones.map(zone => use_of(zone))
  lots = List.filled_by(uses.size, lot => Lot(lot))
  network = network_of(city)
  var homes = Map<Lot, Home>()
  for home in lots.filter(lot => uses[lot].homes > 0) {
    nearby = lots.filter(lot => grid.distance(lot, home) <= 2).map(lot => uses[lot])
    routes = network.routes_from(home, network.legs(traffic))
    jobs = lots.filter(lot => uses[lot].jobs > 0)
    homes[home] = Home {
      lot: home,
      is_closed: city.town.closed.has(home),
      parks: nearby.count(use => use.zone == :park),
      factories: nearby.count(use => use.zone == :factory),
      trips: Map.of_pairs(jobs.filter_map(job => {
        drive = try routes.trip_to(job)
        ride =
          lines.filter_map(it => ride_seconds(it.line, home, job)).min() else return (job, drive)
        (job, if ride < drive.seconds() { Trip { clear_seconds: ride } } else { drive })
      })),
    }
  }

  Survey { uses, taxes: city.boroughs.map(borough => Int(borough.tax_percent)), homes }
}

fn Survey.half_tax(self, borough: BoroughId, job: Lot) -> Int {
  @uses[job].wage * @taxes[borough] / 200
}

fn Survey.points(self, taste: Taste, place: Place) -> Points {
  home = @homes[place.home]
  if place.job is some(job) and home.trips.get(job) is some(trip) {
    tax = @half_tax(grid.borough_of(home.lot), job) + @half_tax(grid.borough_of(job), job)
    return points_for(taste, @uses[job].wage, tax, trip, home.parks, home.factories)
  }

  points_for(taste, 0, 0, Trip {}, home.parks, home.factories)
}

pub fn Survey.score(self, taste: Taste, place: Place) -> Int { @points(taste, place).sum() }

fn Survey.shortfall(self, household: Household) -> Int {
  score_elsewhere(household.taste) - @score(household.taste, household.place)
}

fn Survey.is_unhappy(self, household: Household) -> Bool { @shortfall(household) > -40 }

pub fn Survey.is_leaving(self, household: Household) -> Bool {
  tonight = @shortfall(household)
  tonight > 0 and household.grievance + tonight > 50 + 25 * (household.id % 10)
}

// ## Choices

// Returns the first of the best places that have room, for someone who's now at `present`, and
// is either staying in that home or leaving it.
fn Survey.best_place(
  self,
  people: [Household],
  taste: Taste,
  present: Place?,
  is_staying: Bool,
) -> Place? {
  var taken = List.filled(@uses.size, 0), best: (Place, Int)? = none
  for person in people {
    taken[person.place.home] += 1
    if person.place.job is some(lot) { taken[lot] += 1 }
  }

  for lot, candidate in @homes {
    is_theirs = lot == present?.home
    is_available = if is_staying {
      is_theirs
    } else {
      not is_theirs and not candidate.is_closed and taken[lot] < @uses[lot].homes
    }

    if not is_available { continue }
    for workplace, _ in candidate.trips {
      if workplace != present?.job and taken[workplace] == @uses[workplace].jobs { continue }
      place = Place { home: lot, job: workplace }
      score = @score(taste, place)
      if score > (best?.1 else Int.min_value()) { best = (place, score) }
    }
  }

  best?.0
}

fn has_turn(household: Household, night: Int) -> Bool { (household.id + night) % 5 == 0 }

// Returns the city's households once they've chosen their jobs for its next night.
pub fn with_jobs_matched(city: City) -> List<Household> {
  seen = survey(city, city.traffic, city.crowded_lines)
  var people = copy city.town.households
  for edit person in people {
    if person.place.job is some(job) and not seen.homes[person.place.home].trips.has(job) {
      person.place.job = none
    }
  }

  everyone = List.filled_by(people.size, at => at)
  workers = everyone.filter(
    at => people[at].place.job is not none and has_turn(people[at], city.nights + 1)
  )
  for at in workers + everyone.filter(at => people[at].place.job is none) {
    Household { taste, place, .. } = people[at]
    best = seen.best_place(people, taste, place, is_staying: true) else continue
    if seen.score(taste, best) >= seen.score(taste, place) + 10 { people[at].place = best }
  }

  people
}

fn rush_hour(city: City, commuters: [Household]) -> (Traffic, List<Ridership>) {
  network = network_of(city)
  var traffic = Traffic(), lines = empty_lines(city)
  for pass in 0..8 {
    legs = network.legs(traffic)
    for turn, commuter in commuters.sorted_by(it => it.place.home) {
      if turn % 8 != pass { continue }
      job = commuter.place.job else panic("a commuter has a job")
      routes = network.routes_from(commuter.place.home, legs)
      drive = routes.trip_to(job)?.seconds() else panic("no way")

      // They try the lines that beat the drive, from the quickest, until one has a seat.
      rides = List.filled_by(
        lines.size,
        at => (ride_seconds(lines[at].line, commuter.place.home, job) else drive, at),
      )
      tried = rides.filter(it => it.0 < drive).sorted()
      taken = tried.first_where(it => lines[it.1].riders < lines[it.1].seats)
      for (seconds, at) in tried {
        if seconds < (taken?.0 else drive) { lines[at].turned_away += 1 }
      }

      match taken {
        some((_, at)) => lines[at].riders += 1
        none => for road in (routes.roads_to(job) else panic("no way")) { traffic.increment(road) }
      }
    }
  }

  (traffic, lines)
}

// ## A whole night

// In `reports`, departures and traffic counts are in no particular order.
pub data Outcome {
  households: List<Household>,
  traffic: Traffic,
  crowded: List<Line>,
  reports: List<Report>,
}

pub fn next_night(city: City, first_newcomer_id: Int) -> Outcome {
  var people = with_jobs_matched(city)
  commuters = people.filter(it => it.place.job is not none)
  (traffic, lines) = rush_hour(city, commuters)
  crowded = lines.filter(it => it.turned_away > 0).map(it => it.line)
  seen = survey(city, traffic, crowded)
  var told = List.filled_by(city.boroughs.size, id => blank_report(id, city.nights + 1))

  for commuter in commuters {
    job = commuter.place.job else continue
    (lives_in, works_in) = (grid.borough_of(commuter.place.home), grid.borough_of(job))
    told[lives_in].revenue.tax_on_residents += seen.half_tax(lives_in, job)
    told[works_in].revenue.tax_on_workers += seen.half_tax(works_in, job)
  }

  for at in 0..people.size {
    person = people[at]
    Household { taste, place, .. } = person
    is_closed = seen.homes[place.home].is_closed
    if not is_closed {
      if not seen.is_unhappy(person) { continue }
      if not has_turn(person, city.nights + 1) and not seen.is_leaving(person) { continue }
    }

    // A last look also weighs staying with another job, which comes first so that it wins a tie.
    ways: List<Bool> = if seen.is_leaving(person) { [true, false] } else { [false] }
    choices = ways.filter_map(is_staying => seen.best_place(people, taste, place, is_staying))
    best = choices.sorted_by(choice => -seen.score(taste, choice)).first() else continue
    has_way_out = is_closed and choices.any(it => {
      it.home != place.home
        and seen.score(taste, it) > seen.score(taste, place)
        and seen.score(taste, it) >= score_elsewhere(taste)
    })

    needed = max(seen.score(taste, place) + 10, score_elsewhere(taste))
    if seen.score(taste, best) < needed and not has_way_out { continue }

    people[at].place = best
    if best.home == place.home { continue }
    reason = most_improved(seen.points(taste, place), seen.points(taste, best))
    (from, to) = (grid.borough_of(place.home), grid.borough_of(best.home))
    if from == to {
      told[to].moved_within += 1
    } else {
      told[to].moved_in += 1
      note_departure(edit told[from], if is_closed { :home_closed } else { reason }, to)
    }
  }

  for leaver in people.filter(it => seen.is_leaving(it)) {
    Household { taste, place, .. } = leaver
    reason = most_improved(seen.points(taste, place), points_elsewhere(taste))
    note_departure(edit told[grid.borough_of(place.home)], reason, none)
  }

  people.retain(it => not seen.is_leaving(it))
  for edit person in people {
    person.grievance = max(person.grievance + seen.shortfall(person), 0)
  }

  for id in first_newcomer_id..first_newcomer_id + city.newcomers_per_night {
    taste = [Taste.thrifty, :hurried, :outdoorsy][id % 3]
    place = seen.best_place(people, taste, none, is_staying: false) else continue
    if seen.score(taste, place) <= score_elsewhere(taste) { continue }
    people.push(Household { id, taste, place })
    told[grid.borough_of(place.home)].newcomers += 1
  }

  report_metro(edit told, city, lines)
  finish_reports(edit told, seen, people, traffic)
  Outcome { households: people, traffic, crowded, reports: told }
}

fn blank_report(borough: BoroughId, night: Int) -> Report {
  Report {
    night,
    borough,
    revenue: Revenue { tax_on_residents: 0, tax_on_workers: 0, grant: 200, upkeep: 0, net: 0 },
    population: 0,
    jobless: 0,
    unhappy: 0,
    newcomers: 0,
    moved_in: 0,
    moved_within: 0,
    departures: [],
    traffic: [],
  }
}

fn note_departure(edit report: Report, reason: Reason, to_borough: BoroughId?) {
  match report.departures.find_where(it => it.reason == reason and it.to_borough == to_borough) {
    some(group) => report.departures[group].households += 1
    none => report.departures.push(Departures { reason, to_borough, households: 1 })
  }
}

fn report_metro(edit told: List<Report>, city: City, lines: [Ridership]) {
  for id, edit report in told {
    report.revenue.trains = 100 * trains_run_by(city, id).values().sum()
    for ridership in lines {
      Ridership { line, seats, riders, turned_away } = ridership
      if not ends_of(line).any(end => grid.borough_of(end) == id) { continue }
      (from, to) = (grid.point_of(line.low), grid.point_of(line.high))
      report.lines.push(LineCount { from, to, seats, riders, turned_away })
    }
  }
}

fn finish_reports(edit told: List<Report>, seen: Survey, people: [Household], traffic: Traffic) {
  for person in people {
    edit report = told[grid.borough_of(person.place.home)]
    report.population += 1
    if person.place.job is none { report.jobless += 1 }
    if seen.is_unhappy(person) { report.unhappy += 1 }
  }

  for road, cars in traffic {
    (ends, seconds, capacity): (List<Lot>, Int, Int) = match road {
      :street(lot) => ([lot], 60, 40)
      :bridge(bridge) => ([bridge.low, bridge.high], 120, 30)
    }

    count = TrafficCount {
      at: grid.point_of(ends[0]),
      bridge_to: ends.get(1).map(lot => grid.point_of(lot)),
      cars,
      capacity,
      delay_seconds: seconds * cars.pow(2) / capacity.pow(2),
    }

    for end in ends { told[grid.borough_of(end)].traffic.push(count) }
  }

  for lot, use in seen.uses { told[grid.borough_of(lot)].revenue.upkeep += use.upkeep }
  for edit report in told {
    Revenue { tax_on_residents, tax_on_workers, grant, upkeep, trains, .. } = report.revenue
    report.revenue.net = tax_on_residents + tax_on_workers + grant - upkeep - trains
  }
}
