// Plays whole games with mayors who act at random, and checks each night against the rules and the
// model.
import random
import ./city { City, set_treasury, zone_for_free }
import ./grid { BoroughId, Crossing, Lot, Point }
import ./metro
import ./night_checks { check_night }
import ./reports { LineCount, Report }
import ./sketches { city_of }
import ./zones { Zone }

// The boroughs have streets along every third row and at both edges, and the rest at random.
fn random_city(edit rng: random.Rng, boroughs: Int) -> City {
  var city = city_of(boroughs)
  for lot in 0..city.town.zones.size {
    Point { x, y } = grid.point_of(lot)
    is_street = y % 3 == 1 or x % 8 == 0 or x % 8 == 7
    zone_for_free(
      edit city,
      lot,
      if is_street { :street } else { Zone.all[rng.below(Zone.all.size)] },
    )
  }

  for id in 0..boroughs { set_treasury(edit city, id, 1_000_000) }
  city
}

fn crossings_among(lots: Size) -> List<Crossing> {
  var crossings = List<Crossing>()
  for high in 0..lots {
    for low in 0..high {
      if grid.crossing_between(low, high) is some(crossing) { crossings.push(crossing) }
    }
  }

  crossings
}

const every_crossing = crossings_among(grid.max_lots)

// Both sides consent to a bridge at each of the city's crossings for which `is_wanted` says so.
fn agree_to_bridges(edit city: City, is_wanted: fn() -> Bool) {
  for crossing in every_crossing.filter(it => it.high < city.town.zones.size) {
    if not is_wanted() { continue }
    for end in [crossing.low, crossing.high] {
      city.set_consent(grid.borough_of(end), crossing, true)
    }
  }
}

fn govern_at_random(edit city: City, edit rng: random.Rng) {
  side = BoroughId(rng.below(city.boroughs.size))
  crossings = every_crossing.filter(it => it.touches(side) and it.high < city.town.zones.size)
  match rng.below(8) {
    0 => city.set_tax(side, rng.below(40))
    1 => city.set_newcomers(rng.below(80))
    2 | 3 => _ = city.rezone(side, [grid.lots_of(side)[rng.below(64)]], Zone.all[rng.below(7)])
    else => city.set_consent(side, rng.choice(crossings) else return, rng.chance(0.8))
  }
}

// Lets the mayors act at random, and then passes a night and checks it.
fn play_a_day(edit city: City, edit rng: random.Rng) -> List<Report> {
  // Some are refused.
  for _ in 0..8 {
    govern_at_random(edit city, edit rng) catch _ {}
  }

  was = copy city
  morning = city.pass_night()
  check_night(was, city, morning)
  morning
}

// ## Zoning, taxes and bridges

// Only the games in the last section close any lots. So the others also check that the rules for
// closed lots change nothing in a city that has none.
test "a city of any size plays as the model does" (seed: u32) {
  set_time_limit(120s)
  var rng = random.new(seed), city = random_city(edit rng, boroughs: 1 + rng.below(6))
  for _ in 0..40 {
    govern_at_random(edit city, edit rng) catch _ {}
  }

  for _ in 0..6 { _ = play_a_day(edit city, edit rng) }
}

test "every night of a random game keeps the rules, and its reports add up" {
  set_time_limit(120s)
  var moved = 0, gone = 0, crossed = 0
  for seed in 0..20 {
    var rng = random.new(seed), city = random_city(edit rng, boroughs: 3)
    for _ in 0..25 {
      morning = play_a_day(edit city, edit rng)
      moved += morning.sum(report => report.moved_in)
      gone += morning.flat_map(it => it.departures).count(it => it.to_borough is none)
      crossed += city.traffic.count((road, _) => road is :bridge(_))
    }
  }

  expect min(moved, min(gone, crossed)) > 100  // The games were busy enough to test something.
}

// ## A jump in tax

// This sends many households on their last look at once, to compete for the same few jobs.
test "a city plays as the model does when one borough's tax jumps" (seed: u32) {
  set_time_limit(120s)
  var rng = random.new(seed), city = random_city(edit rng, boroughs: 2 + rng.below(2))
  agree_to_bridges(edit city, () => true)

  // Borough 0 has no jobs of its own until its people have settled.
  workplaces = grid.lots_of(0).filter(lot => city.town.zones[lot].jobs > 0)
  for lot in workplaces { zone_for_free(edit city, lot, :empty) }
  city.set_newcomers(rng.below(300))
  _ = city.pass_night()

  for lot in workplaces {
    zone_for_free(edit city, lot, [Zone.empty, :shops, :factory][rng.below(3)])
  }

  city.set_tax(1, 40 + rng.below(61))
  for _ in 0..3 { _ = play_a_day(edit city, edit rng) }
}

// ## The metro

// A mayor orders trains between two stations, and the other end's mayor usually does too. A
// treasury may also drop to about what its trains cost.
fn plan_metro_at_random(edit city: City, edit rng: random.Rng) {
  lots = List.filled_by(city.town.zones.size, lot => Lot(lot))
  stations = lots.filter(lot => city.town.zones[lot] == :station)
  (a, b) = (rng.choice(stations) else return, rng.choice(stations) else return)
  fresh = metro.line_between(a, b) else return
  line = if rng.chance(0.2) { rng.choice(city.ordered_lines()) else fresh } else { fresh }
  for end in [line.low, line.high] {
    side = grid.borough_of(end)
    city.set_order(side, line, [0, 1, 1, 1, 1, 2, 10][rng.below(7)]) catch :too_many_lines {}
    if rng.chance(0.1) {
      set_treasury(edit city, side, 100 * rng.below(12) - rng.below(2))
    }
  }
}

// Plays a game with a metro and a few bridges to jam, and returns each line of each report.
fn play_with_metro(seed: u32, nights: Int) -> List<LineCount> {
  var rng = random.new(seed), city = random_city(edit rng, boroughs: 1 + rng.below(6))
  agree_to_bridges(edit city, () => rng.chance(0.3))

  // Homes and jobs are in different boroughs, or halves of the only one, so commutes are long.
  dormitories = rng.below(2)
  for lot in 0..city.town.zones.size {
    if city.town.zones[lot].capacity() == 0 { continue }
    is_home = (if city.boroughs.size == 1 { lot / 32 } else { lot / 64 % 2 }) == dormitories
    zone_for_free(
      edit city,
      lot,
      if is_home { :homes } else { [Zone.shops, :factory][rng.below(2)] },
    )
  }

  city.set_newcomers(50 + rng.below(300))
  _ = city.pass_night()
  var lines = List<LineCount>()
  for _ in 0..nights {
    for _ in 0..2 * city.boroughs.size { plan_metro_at_random(edit city, edit rng) }
    lines.append(play_a_day(edit city, edit rng).flat_map(report => report.lines))
  }

  lines
}

test "a city with a metro plays as the model does" (seed: u32) {
  set_time_limit(120s)
  _ = play_with_metro(seed, nights: 4)
}

test "the games with a metro have lines with room, full ones, and ones with no trains" {
  set_time_limit(120s)
  lines = List.filled_by(12, seed => play_with_metro(u32(seed), nights: 10)).flat_map(it => it)
  expect lines.count(it => 0 < it.riders < it.seats) > 50
  expect lines.count(it => it.riders > 0 and it.turned_away > 0) > 50
  expect lines.count(it => it.seats == 0 and it.turned_away > 0) > 5
}

// ## Closed lots

// A mayor closes or reopens one of their homes, or clears it if it's empty. A tax may also rise to
// where some households are about to leave.
fn close_at_random(edit city: City, edit rng: random.Rng) {
  side = BoroughId(rng.below(city.boroughs.size))
  lot = rng.choice(grid.lots_of(side).filter(it => city.town.zones[it] == :homes)) else return
  match rng.below(10) {
    0 => city.set_tax(side, 15 + rng.below(25))
    1 => if city.town.tenants[lot] == 0 { _ = city.rezone(side, [lot], :empty) }
    else => city.set_closed(side, lot, rng.chance(0.6))
  }
}

// Plays a game with closures, and counts the households that were rehoused in other boroughs, and
// the nights that households spent waiting on closed lots.
fn play_with_closures(seed: u32, nights: Int) -> (Int, Int) {
  var rng = random.new(seed), city = random_city(edit rng, boroughs: 1 + rng.below(4))
  agree_to_bridges(edit city, () => true)

  city.set_newcomers(rng.below(150))
  _ = city.pass_night()
  var rehoused = 0, waiting = 0
  for _ in 0..nights {
    for _ in 0..2 * city.boroughs.size { close_at_random(edit city, edit rng) }
    departures = play_a_day(edit city, edit rng).flat_map(report => report.departures)
    rehoused += departures.filter(it => it.reason == :home_closed).sum(it => it.households)
    waiting += city.town.households.count(it => city.town.closed.has(it.place.home))
  }

  (rehoused, waiting)
}

test "a city with closed lots plays as the model does" (seed: u32) {
  set_time_limit(120s)
  _ = play_with_closures(seed, nights: 6)
}

test "the games with closed lots have tenants who are rehoused, and tenants who wait" {
  set_time_limit(120s)
  games = List.filled_by(20, seed => play_with_closures(u32(seed), nights: 12))
  expect games.sum(it => it.0) > 100 and games.sum(it => it.1) > 100
}
