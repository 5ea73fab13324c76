import random
import ./grid { Point }
import ./model
import ./sketches { at, city_of, crossing_in_row, mayor }

test "a mayor pays only for the lots that change" {
  var city = city_of(2)
  expect city.rezone(0, [0, 1], :street) == 200
  expect city.rezone(0, [0, 1, 2], :street) == 100
  expect city.rezone(0, [0], :empty) == 0
  expect city.town.zones[..3] == [:empty, :street, :street]
  expect city.boroughs.map(borough => borough.treasury)
    == [starting_treasury - 300, starting_treasury]
}

test "a plan that crosses a border or costs too much changes nothing" {
  var city = city_of(2)
  expect city.rezone(0, [at(7, 0), at(8, 0)], :street) fails :not_your_land
  expect city.rezone(0, [at(0, 8)], :street) fails :not_your_land
  expect city.rezone(0, grid.lots_of(0), :factory) fails :cannot_afford
  expect city == city_of(2)
}

test "homes that people live in can't be rezoned" {
  var city = city_of(2)
  _ = city.rezone(0, [0, 1], :homes)
  city.town.admit(town.Household {
    id: 0,
    taste: :thrifty,
    place: outlook.Place { home: 1, job: none },
  })

  expect city.rezone(0, [0, 1], :park) fails :people_live_there
  expect city.rezone(0, [0, 1], :homes) == 0 and city.rezone(0, [0], :park) == 500
}

test "the last coin can be spent" {
  var city = city_of(2)
  expect city.rezone(0, grid.lots_of(0)[..10], :factory) == starting_treasury
  expect city.rezone(0, [10], :street) fails :cannot_afford
}

test "a bridge is open only with both sides' consent and a street at each end" {
  var city = city_of(2), count = 0
  crossing = crossing_in_row(3)
  for side, lot in [crossing.low, crossing.high] {
    (agrees, zone) = (each(true, false), each(Zone.street, Zone.park))
    city.set_consent(side, crossing, agrees)
    _ = city.rezone(side, [lot], zone)
    if agrees and zone == :street { count += 1 }
  }

  expect city.open_bridges() == if count == 2 { [crossing] } else { [] }
}

test "consent is only given at a borough's own border with a neighbor" {
  var city = city_of(2)
  to_the_south = Crossing { low: at(3, 7), high: at(3, 8) }
  expect city.set_consent(0, to_the_south, true) fails :no_neighbor
  _ = city.add_mayor(mayor("cy"), "Marsh")
  expect city.set_consent(1, to_the_south, true) fails :not_your_land
  expect city.proposed_bridges() == []
}

// Ann has the homes and Bo the factory, with one bridge between them. Eight households live there.
fn city_with_one_bridge() -> City {
  var city = city_of(2)
  for lot, zone in sketches.sketch(["......H##F"]) {
    _ = city.rezone(grid.borough_of(lot), [lot], zone)
  }

  for side in 0..2 { city.set_consent(side, crossing_in_row(0), true) }
  city.set_tax(1, 20)
  expect city.pass_night()[0].newcomers == 8
  city
}

test "each side taxes its half of a commuter's wage, and counts the cars on the bridge" {
  var city = city_with_one_bridge()
  treasury = city.boroughs[1].treasury
  [ann, bo] = city.pass_night() else panic("there are two boroughs")
  expect ann.revenue
    == reports.Revenue { tax_on_residents: 96, tax_on_workers: 0, grant: 200, upkeep: 30, net: 266 }
  expect bo.revenue == reports.Revenue {
    tax_on_residents: 0,
    tax_on_workers: 192,
    grant: 200,
    upkeep: 60,
    net: 332,
  }

  expect city.boroughs[1].treasury == treasury + 332
  expect ann.traffic.map(it => (it.at.x, it.bridge_to?.x, it.cars, it.delay_seconds))
    == [(7, some(8), 8, 8), (7, none, 8, 2)]
  expect bo.traffic.map(it => (it.at.x, it.bridge_to?.x)) == [(8, none), (7, some(8))]
}

test "a borough gets both halves of the tax on someone who lives and works in it" {
  var city = city_of(2)
  for lot, zone in [Zone.homes, :street, :shops] { _ = city.rezone(0, [lot], zone) }
  _ = city.pass_night()
  expect city.pass_night().map(it => (it.revenue.tax_on_residents, it.revenue.tax_on_workers))
    == [(80, 80), (0, 0)]
}

test "each zone has the price and the upkeep that README.md gives" {
  (zone, price, upkeep) = each(
    (Zone.street, 100, 10),
    (Zone.homes, 400, 20),
    (Zone.shops, 500, 20),
    (Zone.factory, 1000, 50),
    (Zone.park, 500, 30),
    (Zone.station, 2000, 50),
    (Zone.empty, 0, 0),
  )
  var city = city_of(2)
  expect city.rezone(1, [at(15, 7)], zone) == price
  expect city.pass_night().map(it => it.revenue.upkeep) == [0, upkeep]
  expect city.boroughs.map(it => it.treasury) == [10_200, 10_200 - price - upkeep]
}

test "closing the only bridge stops the traffic at once, and drives the commuters away" {
  var city = city_with_one_bridge()
  city.set_consent(1, crossing_in_row(0), false)
  first = city.pass_night()[0]
  expect first.traffic == [] and first.revenue.tax_on_residents == 0
  expect first.departures
    == [reports.Departures { reason: :no_job, to_borough: none, households: 1 }]
  expect (first.population, first.jobless, first.unhappy) == (7, 7, 7)

  for _ in 0..5 { _ = city.pass_night() }
  expect city.town.households == []
}

test "a household that's about to leave stays with another job, if no home is as good" {
  var city = city_of(2)
  for lot, zone in sketches.sketch(["HH..F", "#####", "S"]) { city.town.rezone(lot, zone) }
  city.set_tax(0, 22)
  city.set_newcomers(0)

  // It scores 64 here, and 70 elsewhere. With a factory job it would score 76 here, and 74 next
  // door. It's not its night to look for either.
  place = outlook.Place { home: at(1, 0), job: at(0, 2) }
  city.town.admit(town.Household { id: 0, taste: :thrifty, place, grievance: 50 })
  expect city.pass_night()[0].departures == []
  expect city.town.households[0].place == outlook.Place { home: at(1, 0), job: at(4, 0) }
}

test "a borough in debt can't build, but can clear land" {
  var city = city_of(2)
  _ = city.rezone(0, grid.lots_of(0)[..10], :factory)
  _ = city.pass_night()
  expect city.boroughs[0].treasury == -300
  expect city.rezone(0, [10], :street) fails :cannot_afford
  expect city.rezone(0, grid.lots_of(0), :empty) == 0
}

test "whichever boroughs are vacant or in debt, a joiner gets the first of their choices" {
  var city = city_of(each(2..=6))
  var vacant = List<Int>(), out_of_debt = List<Int>()
  for id in 0..city.boroughs.size {
    // The last borough keeps its mayor, since a city always has one.
    if id == city.boroughs.size - 1 or each(true, false) { continue }
    city.resign(id)
    city.boroughs[id].treasury = each(-1, 0)
    vacant.push(id)
    if city.boroughs[id].treasury == 0 { out_of_debt.push(id) }
  }

  accepts_debt = each(true, false)
  new: List<Int> = if city.boroughs.size < 6 { [city.boroughs.size] } else { [] }
  choices = if accepts_debt { vacant + new } else { out_of_debt + new + vacant }
  joiner = mayor("gus")
  match choices.first() {
    some(first) => expect city.add_mayor(joiner, "Marsh", accepts_debt) == first
    none => expect city.add_mayor(joiner, "Marsh", accepts_debt) fails :city_full
  }
}

// ## Paying for trains

// Ann has 3 trains to Bo's borough, 2 within her own, and 10 on a line that he hasn't agreed to. Bo
// has 1 train.
fn city_with_three_lines() -> City {
  var city = city_of(2)
  for lot in [0, 7, 64] { city.town.rezone(lot, :station) }
  for (low, high, trains) in [(0, 64, 3), (0, 7, 2), (7, 64, 10)] {
    city.set_order(0, Line { low, high }, trains)
  }

  city.set_order(1, Line { low: 0, high: 64 }, 1)
  city
}

test "a borough runs all of its trains on open lines, or none" {
  (treasury, bill, seats): (Int, Int, List<Int>) =
    each((500, 500, [20, 40]), (499, 0, [0, 10]), (0, 0, [0, 10]), (-1, 0, [0, 10]))
  var city = city_with_three_lines()
  city.boroughs[0].treasury = treasury
  [ann, bo] = city.pass_night() else panic("there are two boroughs")
  expect (ann.revenue.trains, bo.revenue.trains) == (bill, 100)
  expect ann.lines.map(it => it.seats) == seats and bo.lines == ann.lines[1..]
  expect city.boroughs[0].treasury == treasury + 200 - 100 - bill
}

test "a borough whose mayor has resigned still runs its trains" {
  var city = city_with_three_lines()
  city.resign(1)
  bo = city.pass_night()[1]
  expect bo.revenue.trains == 100 and bo.lines.map(it => it.seats) == [40]
}

test "in step 1, a worker counts on a line that runs tonight and wasn't crowded last night" {
  var city = city_of(2)
  for lot, zone in sketches.sketch(["H##############S", "T.........S....T"]) {
    city.town.rezone(lot, zone)
  }

  line = Line { low: at(0, 1), high: at(15, 1) }
  for side in 0..2 {
    city.set_consent(side, crossing_in_row(0), true)
    city.set_order(side, line, 1)
  }

  (was_crowded, can_pay) = (each(true, false), each(true, false))
  if was_crowded { city.crowded_lines = [line] }
  for edit borough in city.boroughs {
    borough.treasury = if can_pay { 100 } else { 99 }
  }

  // It's this household's night to look. It drives 11 minutes, and the other job is 15 by car and
  // 8 by train.
  (near, far) = (at(10, 1), at(15, 0))
  city.set_newcomers(0)
  city.town.admit(town.Household {
    id: 4,
    taste: :hurried,
    place: outlook.Place { home: 0, job: near },
  })

  _ = city.pass_night()
  expect city.town.households[0].place.job == if can_pay and not was_crowded { far } else { near }
  expect city.crowded_lines == []
}

// ## Whole games

// The boroughs have streets along every third row and at both edges, and the rest at random.
fn random_city(edit rng: random.Rng, boroughs: Int) -> City {
  var city = city_of(boroughs)
  for lot in 0..city.town.zones.size {
    Point { x, y } = grid.point_of(lot)
    is_street = y % 3 == 1 or x % 8 == 0 or x % 8 == 7
    city.town.rezone(lot, if is_street { :street } else { Zone.all[rng.below(Zone.all.size)] })
  }

  for edit borough in city.boroughs { borough.treasury = 1_000_000 }
  city
}

fn crossings_among(lots: Size) -> List<Crossing> {
  var crossings = List<Crossing>()
  for high in 0..lots {
    for low in 0..high {
      if grid.crossing_between(low, high) is some(crossing) { crossings.push(crossing) }
    }
  }

  crossings
}

const every_crossing = crossings_among(grid.max_lots)

fn govern_at_random(edit city: City, edit rng: random.Rng) {
  side = BoroughId(rng.below(city.boroughs.size))
  crossings = every_crossing.filter(it => it.touches(side) and it.high < city.town.zones.size)
  match rng.below(8) {
    0 => city.set_tax(side, rng.below(40))
    1 => city.set_newcomers(rng.below(80))
    2 | 3 => _ = city.rezone(side, [grid.lots_of(side)[rng.below(64)]], Zone.all[rng.below(7)])
    else => city.set_consent(side, rng.choice(crossings) else return, rng.chance(0.8))
  }
}

// Checks a night by comparing the city before and after it, and counting everything afresh.
fn check_night(was: City, now: City, morning: [Report]) {
  for lot, zone in now.town.zones {
    expect now.town.households.count(it => it.place.home == lot) <= zone.dwellings
    expect now.town.households.count(it => it.place.job == lot) <= zone.jobs
  }

  expect morning.sum(report => report.population) == now.town.households.size
  for id, report in morning {
    left = report.departures.sum(group => group.households)
    expect report.population
      == was.town.populations()[id] + report.newcomers + report.moved_in - left
    expect report.moved_in
      == morning
        .flat_map(other => other.departures)
        .filter(it => it.to_borough == id)
        .sum(it => it.households)
  }

  expect morning.sum(report => report.newcomers) <= was.newcomers_per_night
  for road, _ in now.traffic {
    :bridge(bridge) = road else continue
    expect was.boroughs.count(borough => borough.consents.has(bridge)) == 2
  }

  check_moves(was, now)
  check_closures(was, now)
  check_missed_homes(was, now)
  check_missed_jobs(was, now)
  check_against_model(was, now, morning)
}

// Whoever has a new home, or has gone, prefers that to their old one in tonight's traffic. The
// scores and the jobs that they moved from are the model's.
fn check_moves(was: City, now: City) {
  tonight = model.survey(was, now.traffic, now.crowded_lines)
  places = Map.of(now.town.households, it => (it.id, it.place))
  expect places.size == now.town.households.size
  for household in model.with_jobs_matched(was) {
    old_score = tonight.score(household.taste, household.place)
    match places.get(household.id) {
      some(place) =>
        expect place == household.place or tonight.score(household.taste, place) > old_score
      none => expect model.score_elsewhere(household.taste) > old_score
    }
  }
}

// A night closes and reopens nothing, and whoever ends it on a closed lot began it there.
fn check_closures(was: City, now: City) {
  expect now.town.closed == was.town.closed
  homes = Map.of(was.town.households, it => (it.id, it.place.home))
  for household in now.town.households.filter(it => was.town.closed.has(it.place.home)) {
    expect homes.get(household.id) == household.place.home
  }
}

// Whoever went looking, and then stayed put or left the city, had no home worth moving to. This
// only counts open lots that had room all night, so it doesn't depend on who chose first.
fn check_missed_homes(was: City, now: City) {
  (tonight, residents) =
    (model.survey(was, now.traffic, now.crowded_lines), model.with_jobs_matched(was))
  places = Map.of(now.town.households, it => (it.id, it.place))
  var visitors = List.filled(now.town.zones.size, Set<Int>())
  for household in residents + now.town.households.filter(it => it.id < was.next_household_id) {
    visitors[household.place.home].add(household.id)
    if household.place.job is some(job) { visitors[job].add(household.id) }
  }

  has_room = List.filled_by(
    visitors.size,
    lot => visitors[lot].size < now.town.zones[lot].capacity() and not was.town.closed.has(lot),
  )
  for household in residents {
    town.Household { id, taste, place, .. } = household
    (score, elsewhere) = (tonight.score(taste, place), model.score_elsewhere(taste))
    is_closed = was.town.closed.has(place.home)
    had_turn = is_closed or (score < elsewhere + 40 and (id + now.nights) % 5 == 0)
    needed = max(score + if is_closed { 1 } else { 10 }, elsewhere)
    found_nothing = not places.has(id) or (had_turn and places[id] == place)
    if not found_nothing { continue }
    for home, seen in tonight.homes {
      if home == place.home or not has_room[home] { continue }
      for job, _ in seen.trips {
        if job != place.job and not has_room[job] { continue }
        expect tonight.score(taste, outlook.Place { home, job }) < needed
      }
    }
  }
}

// Whoever was about to leave did at least as well as with any job worth taking that was free at
// their turn, and only moved house to beat every free job. This goes by what the others really
// chose.
fn check_missed_jobs(was: City, now: City) {
  (tonight, residents) =
    (model.survey(was, now.traffic, now.crowded_lines), model.with_jobs_matched(was))
  places = Map.of(now.town.households, it => (it.id, it.place))
  var jobs = residents.map(it => it.place.job)
  for turn, household in residents {
    town.Household { id, taste, place, .. } = household
    if tonight.is_leaving(household) {
      needed = max(tonight.score(taste, place) + 10, model.score_elsewhere(taste))
      for job, _ in tonight.homes[place.home].trips {
        staying = tonight.score(taste, outlook.Place { ..place, job })
        has_moved = places.get(id) is some(new) and new.home != place.home
        if staying < needed and not has_moved { continue }
        if jobs.count(it => it == job) == now.town.zones[job].jobs { continue }
        expect places.has(id)
        chosen = tonight.score(taste, places[id])
        expect if places[id].home == place.home { chosen >= staying } else { chosen > staying }
      }
    }

    // Those who leave keep their jobs until everyone has had a turn.
    jobs[turn] = (places.get(id) else place).job
  }
}

fn check_against_model(was: City, now: City, morning: [Report]) {
  expected = model.next_night(was, was.next_household_id)
  expect now.traffic == expected.traffic and now.crowded_lines == expected.crowded
  expect now.town.households == expected.households
  for id, wanted in expected.reports {
    report = morning[id]
    expect Report { ..copy report, departures: [], traffic: [] }
      == Report { ..copy wanted, departures: [], traffic: [] }
    expect now.boroughs[id].treasury == was.boroughs[id].treasury + wanted.revenue.net

    // The model doesn't order these, and any order will do for a tie.
    expect report.departures.size == wanted.departures.size
      and wanted.departures.all(group => report.departures.has(group))
      and report.departures.map(group => -group.households).is_sorted()
    expect report.traffic.size == wanted.traffic.size
      and wanted.traffic.all(count => report.traffic.has(count))
      and report.traffic.map(count => -count.cars).is_sorted()
  }
}

// Lets the mayors act at random, and then passes a night and checks it.
fn play_a_day(edit city: City, edit rng: random.Rng) -> List<Report> {
  // Some are refused.
  for _ in 0..8 {
    govern_at_random(edit city, edit rng) catch _ {}
  }

  was = copy city
  morning = city.pass_night()
  check_night(was, city, morning)
  morning
}

test "a city of any size plays as the model does" (seed: u32) {
  set_time_limit(120s)
  var rng = random.new(seed), city = random_city(edit rng, boroughs: 1 + rng.below(6))
  for _ in 0..40 {
    govern_at_random(edit city, edit rng) catch _ {}
  }

  for _ in 0..6 { _ = play_a_day(edit city, edit rng) }
}

test "every night of a random game keeps the rules, and its reports add up" {
  set_time_limit(120s)
  var moved = 0, gone = 0, crossed = 0
  for seed in 0..20 {
    var rng = random.new(seed), city = random_city(edit rng, boroughs: 3)
    for _ in 0..25 {
      morning = play_a_day(edit city, edit rng)
      moved += morning.sum(report => report.moved_in)
      gone += morning.flat_map(it => it.departures).count(it => it.to_borough is none)
      crossed += city.traffic.count((road, _) => road is :bridge(_))
    }
  }

  expect min(moved, min(gone, crossed)) > 100  // The games were busy enough to test something.
}

// This sends many households on their last look at once, to compete for the same few jobs.
test "a city plays as the model does when one borough's tax jumps" (seed: u32) {
  set_time_limit(120s)
  var rng = random.new(seed), city = random_city(edit rng, boroughs: 2 + rng.below(2))
  for crossing in every_crossing.filter(it => it.high < city.town.zones.size) {
    for end in [crossing.low, crossing.high] {
      city.set_consent(grid.borough_of(end), crossing, true)
    }
  }

  // Borough 0 has no jobs of its own until its people have settled.
  workplaces = grid.lots_of(0).filter(lot => city.town.zones[lot].jobs > 0)
  for lot in workplaces { city.town.rezone(lot, :empty) }
  city.set_newcomers(rng.below(300))
  _ = city.pass_night()

  for lot in workplaces {
    city.town.rezone(lot, [Zone.empty, :shops, :factory][rng.below(3)])
  }

  city.set_tax(1, 40 + rng.below(61))
  for _ in 0..3 { _ = play_a_day(edit city, edit rng) }
}

// A mayor orders trains between two stations, and the other end's mayor usually does too. A
// treasury may also drop to about what its trains cost.
fn plan_metro_at_random(edit city: City, edit rng: random.Rng) {
  lots = List.filled_by(city.town.zones.size, lot => Lot(lot))
  stations = lots.filter(lot => city.town.zones[lot] == :station)
  (a, b) = (rng.choice(stations) else return, rng.choice(stations) else return)
  fresh = metro.line_between(a, b) else return
  line = if rng.chance(0.2) { rng.choice(city.ordered_lines()) else fresh } else { fresh }
  for end in [line.low, line.high] {
    side = grid.borough_of(end)
    city.set_order(side, line, [0, 1, 1, 1, 1, 2, 10][rng.below(7)]) catch :too_many_lines {}
    if rng.chance(0.1) {
      city.boroughs[side].treasury = 100 * rng.below(12) - rng.below(2)
    }
  }
}

// Plays a game with a metro and a few bridges to jam, and returns each line of each report.
fn play_with_metro(seed: u32, nights: Int) -> List<reports.LineCount> {
  var rng = random.new(seed), city = random_city(edit rng, boroughs: 1 + rng.below(6))
  for crossing in every_crossing.filter(it => it.high < city.town.zones.size) {
    if not rng.chance(0.3) { continue }
    for end in [crossing.low, crossing.high] {
      city.set_consent(grid.borough_of(end), crossing, true)
    }
  }

  // Homes and jobs are in different boroughs, or halves of the only one, so commutes are long.
  dormitories = rng.below(2)
  for lot in 0..city.town.zones.size {
    if city.town.zones[lot].capacity() == 0 { continue }
    is_home = (if city.boroughs.size == 1 { lot / 32 } else { lot / 64 % 2 }) == dormitories
    city.town.rezone(lot, if is_home { :homes } else { [Zone.shops, :factory][rng.below(2)] })
  }

  city.set_newcomers(50 + rng.below(300))
  _ = city.pass_night()
  var lines = List<reports.LineCount>()
  for _ in 0..nights {
    for _ in 0..2 * city.boroughs.size { plan_metro_at_random(edit city, edit rng) }
    lines.append(play_a_day(edit city, edit rng).flat_map(report => report.lines))
  }

  lines
}

test "a city with a metro plays as the model does" (seed: u32) {
  set_time_limit(120s)
  _ = play_with_metro(seed, nights: 4)
}

test "the games with a metro have lines with room, full ones, and ones with no trains" {
  set_time_limit(120s)
  lines = List.filled_by(12, seed => play_with_metro(u32(seed), nights: 10)).flat_map(it => it)
  expect lines.count(it => 0 < it.riders < it.seats) > 50
  expect lines.count(it => it.riders > 0 and it.turned_away > 0) > 50
  expect lines.count(it => it.seats == 0 and it.turned_away > 0) > 5
}

// A mayor closes or reopens one of their homes, or clears it if it's empty. A tax may also rise to
// where some households are about to leave.
fn close_at_random(edit city: City, edit rng: random.Rng) {
  side = BoroughId(rng.below(city.boroughs.size))
  lot = rng.choice(grid.lots_of(side).filter(it => city.town.zones[it] == :homes)) else return
  match rng.below(10) {
    0 => city.set_tax(side, 15 + rng.below(25))
    1 => if city.town.tenants[lot] == 0 { _ = city.rezone(side, [lot], :empty) }
    else => city.set_closed(side, lot, rng.chance(0.6))
  }
}

// Plays a game with closures, and counts the households that were rehoused in other boroughs, and
// the nights that households spent waiting on closed lots.
fn play_with_closures(seed: u32, nights: Int) -> (Int, Int) {
  var rng = random.new(seed), city = random_city(edit rng, boroughs: 1 + rng.below(4))
  for crossing in every_crossing.filter(it => it.high < city.town.zones.size) {
    for end in [crossing.low, crossing.high] {
      city.set_consent(grid.borough_of(end), crossing, true)
    }
  }

  city.set_newcomers(rng.below(150))
  _ = city.pass_night()
  var rehoused = 0, waiting = 0
  for _ in 0..nights {
    for _ in 0..2 * city.boroughs.size { close_at_random(edit city, edit rng) }
    departures = play_a_day(edit city, edit rng).flat_map(report => report.departures)
    rehoused += departures.filter(it => it.reason == :home_closed).sum(it => it.households)
    waiting += city.town.households.count(it => city.town.closed.has(it.place.home))
  }

  (rehoused, waiting)
}

test "a city with closed lots plays as the model does" (seed: u32) {
  set_time_limit(120s)
  _ = play_with_closures(seed, nights: 6)
}

test "the games with closed lots have tenants who are rehoused, and tenants who wait" {
  set_time_limit(120s)
  games = List.filled_by(20, seed => play_with_closures(u32(seed), nights: 12))
  expect games.sum(it => it.0) > 100 and games.sum(it => it.1) > 100
}
