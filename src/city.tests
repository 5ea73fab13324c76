import ./sketches { at, city_of, crossing_in_row, mayor }

// These three let other modules' tests reach what only a city may change or see.
pub fn zone_for_free(edit city: City, lot: Lot, zone: Zone) { city.town.rezone(lot, zone) }

pub fn set_treasury(edit city: City, id: BoroughId, coins: Int) {
  city.boroughs[id].treasury = coins
}

pub fn next_household_id(city: City) -> Int { city.next_household_id }

test "a mayor pays only for the lots that change" {
  var city = city_of(2)
  expect city.rezone(0, [0, 1], :street) == 200
  expect city.rezone(0, [0, 1, 2], :street) == 100
  expect city.rezone(0, [0], :empty) == 0
  expect city.town.zones[..3] == [:empty, :street, :street]
  expect city.boroughs.map(borough => borough.treasury)
    == [starting_treasury - 300, starting_treasury]
}

test "a plan that crosses a border or costs too much changes nothing" {
  var city = city_of(2)
  expect city.rezone(0, [at(7, 0), at(8, 0)], :street) fails :not_your_land
  expect city.rezone(0, [at(0, 8)], :street) fails :not_your_land
  expect city.rezone(0, grid.lots_of(0), :factory) fails :cannot_afford
  expect city == city_of(2)
}

test "homes that people live in can't be rezoned" {
  var city = city_of(2)
  _ = city.rezone(0, [0, 1], :homes)
  city.town.admit(town.Household {
    id: 0,
    taste: :thrifty,
    place: outlook.Place { home: 1, job: none },
  })

  expect city.rezone(0, [0, 1], :park) fails :people_live_there
  expect city.rezone(0, [0, 1], :homes) == 0 and city.rezone(0, [0], :park) == 500
}

test "the last coin can be spent" {
  var city = city_of(2)
  expect city.rezone(0, grid.lots_of(0)[..10], :factory) == starting_treasury
  expect city.rezone(0, [10], :street) fails :cannot_afford
}

test "a bridge is open only with both sides' consent and a street at each end" {
  var city = city_of(2), count = 0
  crossing = crossing_in_row(3)
  for side, lot in [crossing.low, crossing.high] {
    (agrees, zone) = (each(true, false), each(Zone.street, Zone.park))
    city.set_consent(side, crossing, agrees)
    _ = city.rezone(side, [lot], zone)
    if agrees and zone == :street { count += 1 }
  }

  expect city.open_bridges() == if count == 2 { [crossing] } else { [] }
}

test "consent is only given at a borough's own border with a neighbor" {
  var city = city_of(2)
  to_the_south = Crossing { low: at(3, 7), high: at(3, 8) }
  expect city.set_consent(0, to_the_south, true) fails :no_neighbor
  _ = city.add_mayor(mayor("cy"), "Marsh")
  expect city.set_consent(1, to_the_south, true) fails :not_your_land
  expect city.proposed_bridges() == []
}

// Ann has the homes and Bo the factory, with one bridge between them. Eight households live there.
fn city_with_one_bridge() -> City {
  var city = city_of(2)
  for lot, zone in sketches.sketch(["......H##F"]) {
    _ = city.rezone(grid.borough_of(lot), [lot], zone)
  }

  for side in 0..2 { city.set_consent(side, crossing_in_row(0), true) }
  city.set_tax(1, 20)
  expect city.pass_night()[0].newcomers == 8
  city
}

test "each side taxes its half of a commuter's wage, and counts the cars on the bridge" {
  var city = city_with_one_bridge()
  treasury = city.boroughs[1].treasury
  [ann, bo] = city.pass_night() else panic("there are two boroughs")
  expect ann.revenue
    == reports.Revenue { tax_on_residents: 96, tax_on_workers: 0, grant: 200, upkeep: 30, net: 266 }
  expect bo.revenue == reports.Revenue {
    tax_on_residents: 0,
    tax_on_workers: 192,
    grant: 200,
    upkeep: 60,
    net: 332,
  }

  expect city.boroughs[1].treasury == treasury + 332
  expect ann.traffic.map(it => (it.at.x, it.bridge_to?.x, it.cars, it.delay_seconds))
    == [(7, some(8), 8, 8), (7, none, 8, 2)]
  expect bo.traffic.map(it => (it.at.x, it.bridge_to?.x)) == [(8, none), (7, some(8))]
}

test "a borough gets both halves of the tax on someone who lives and works in it" {
  var city = city_of(2)
  for lot, zone in [Zone.homes, :street, :shops] { _ = city.rezone(0, [lot], zone) }
  _ = city.pass_night()
  expect city.pass_night().map(it => (it.revenue.tax_on_residents, it.revenue.tax_on_workers))
    == [(80, 80), (0, 0)]
}

test "each zone has the price and the upkeep that README.md gives" {
  (zone, price, upkeep) = each(
    (Zone.street, 100, 10),
    (Zone.homes, 400, 20),
    (Zone.shops, 500, 20),
    (Zone.factory, 1000, 50),
    (Zone.park, 500, 30),
    (Zone.station, 2000, 50),
    (Zone.empty, 0, 0),
  )
  var city = city_of(2)
  expect city.rezone(1, [at(15, 7)], zone) == price
  expect city.pass_night().map(it => it.revenue.upkeep) == [0, upkeep]
  expect city.boroughs.map(it => it.treasury) == [10_200, 10_200 - price - upkeep]
}

test "closing the only bridge stops the traffic at once, and drives the commuters away" {
  var city = city_with_one_bridge()
  city.set_consent(1, crossing_in_row(0), false)
  first = city.pass_night()[0]
  expect first.traffic == [] and first.revenue.tax_on_residents == 0
  expect first.departures
    == [reports.Departures { reason: :no_job, to_borough: none, households: 1 }]
  expect (first.population, first.jobless, first.unhappy) == (7, 7, 7)

  for _ in 0..5 { _ = city.pass_night() }
  expect city.town.households == []
}

test "a household that's about to leave stays with another job, if no home is as good" {
  var city = city_of(2)
  for lot, zone in sketches.sketch(["HH..F", "#####", "S"]) { city.town.rezone(lot, zone) }
  city.set_tax(0, 22)
  city.set_newcomers(0)

  // It scores 64 here, and 70 elsewhere. With a factory job it would score 76 here, and 74 next
  // door. It's not its night to look for either.
  place = outlook.Place { home: at(1, 0), job: at(0, 2) }
  city.town.admit(town.Household { id: 0, taste: :thrifty, place, grievance: 50 })
  expect city.pass_night()[0].departures == []
  expect city.town.households[0].place == outlook.Place { home: at(1, 0), job: at(4, 0) }
}

test "a borough in debt can't build, but can clear land" {
  var city = city_of(2)
  _ = city.rezone(0, grid.lots_of(0)[..10], :factory)
  _ = city.pass_night()
  expect city.boroughs[0].treasury == -300
  expect city.rezone(0, [10], :street) fails :cannot_afford
  expect city.rezone(0, grid.lots_of(0), :empty) == 0
}

test "whichever boroughs are vacant or in debt, a joiner gets the first of their choices" {
  var city = city_of(each(2..=6))
  var vacant = List<Int>(), out_of_debt = List<Int>()
  for id in 0..city.boroughs.size {
    // The last borough keeps its mayor, since a city always has one.
    if id == city.boroughs.size - 1 or each(true, false) { continue }
    city.resign(id)
    city.boroughs[id].treasury = each(-1, 0)
    vacant.push(id)
    if city.boroughs[id].treasury == 0 { out_of_debt.push(id) }
  }

  accepts_debt = each(true, false)
  new: List<Int> = if city.boroughs.size < 6 { [city.boroughs.size] } else { [] }
  choices = if accepts_debt { vacant + new } else { out_of_debt + new + vacant }
  joiner = mayor("gus")
  match choices.first() {
    some(first) => expect city.add_mayor(joiner, "Marsh", accepts_debt) == first
    none => expect city.add_mayor(joiner, "Marsh", accepts_debt) fails :city_full
  }
}

// ## Paying for trains

// Ann has 3 trains to Bo's borough, 2 within her own, and 10 on a line that he hasn't agreed to. Bo
// has 1 train.
fn city_with_three_lines() -> City {
  var city = city_of(2)
  for lot in [0, 7, 64] { city.town.rezone(lot, :station) }
  for (low, high, trains) in [(0, 64, 3), (0, 7, 2), (7, 64, 10)] {
    city.set_order(0, Line { low, high }, trains)
  }

  city.set_order(1, Line { low: 0, high: 64 }, 1)
  city
}

test "a borough runs all of its trains on open lines, or none" {
  (treasury, bill, seats): (Int, Int, List<Int>) =
    each((500, 500, [20, 40]), (499, 0, [0, 10]), (0, 0, [0, 10]), (-1, 0, [0, 10]))
  var city = city_with_three_lines()
  city.boroughs[0].treasury = treasury
  [ann, bo] = city.pass_night() else panic("there are two boroughs")
  expect (ann.revenue.trains, bo.revenue.trains) == (bill, 100)
  expect ann.lines.map(it => it.seats) == seats and bo.lines == ann.lines[1..]
  expect city.boroughs[0].treasury == treasury + 200 - 100 - bill
}

test "a borough whose mayor has resigned still runs its trains" {
  var city = city_with_three_lines()
  city.resign(1)
  bo = city.pass_night()[1]
  expect bo.revenue.trains == 100 and bo.lines.map(it => it.seats) == [40]
}

test "in step 1, a worker counts on a line that runs tonight and wasn't crowded last night" {
  var city = city_of(2)
  for lot, zone in sketches.sketch(["H##############S", "T.........S....T"]) {
    city.town.rezone(lot, zone)
  }

  line = Line { low: at(0, 1), high: at(15, 1) }
  for side in 0..2 {
    city.set_consent(side, crossing_in_row(0), true)
    city.set_order(side, line, 1)
  }

  (was_crowded, can_pay) = (each(true, false), each(true, false))
  if was_crowded { city.crowded_lines = [line] }
  for edit borough in city.boroughs {
    borough.treasury = if can_pay { 100 } else { 99 }
  }

  // It's this household's night to look. It drives 11 minutes, and the other job is 15 by car and
  // 8 by train.
  (near, far) = (at(10, 1), at(15, 0))
  city.set_newcomers(0)
  city.town.admit(town.Household {
    id: 4,
    taste: :hurried,
    place: outlook.Place { home: 0, job: near },
  })

  _ = city.pass_night()
  expect city.town.households[0].place.job == if can_pay and not was_crowded { far } else { near }
  expect city.crowded_lines == []
}
