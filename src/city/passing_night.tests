import ../sketches { at, city_of, crossing_in_row }

// Ann has the homes and Bo the factory, with one bridge between them. Eight households live there.
fn city_with_one_bridge() -> City {
  var city = city_of(2)
  for lot, zone in sketches.sketch(["......H##F"]) {
    _ = city.rezone(grid.borough_of(lot), [lot], zone)
  }

  for side in 0..2 { city.set_consent(side, crossing_in_row(0), true) }
  city.set_tax(1, 20)
  expect city.pass_night()[0].newcomers == 8
  city
}

test "each side taxes its half of a commuter's wage, and counts the cars on the bridge" {
  var city = city_with_one_bridge()
  treasury = city.boroughs[1].treasury
  [ann, bo] = city.pass_night() else panic("there are two boroughs")
  expect ann.revenue
    == reports.Revenue { tax_on_residents: 96, tax_on_workers: 0, grant: 200, upkeep: 30, net: 266 }
  expect bo.revenue == reports.Revenue {
    tax_on_residents: 0,
    tax_on_workers: 192,
    grant: 200,
    upkeep: 60,
    net: 332,
  }

  expect city.boroughs[1].treasury == treasury + 332
  expect ann.traffic.map(it => (it.at.x, it.bridge_to?.x, it.cars, it.delay_seconds))
    == [(7, some(8), 8, 8), (7, none, 8, 2)]
  expect bo.traffic.map(it => (it.at.x, it.bridge_to?.x)) == [(8, none), (7, some(8))]
}

test "a borough gets both halves of the tax on someone who lives and works in it" {
  var city = city_of(2)
  for lot, zone in [Zone.homes, :street, :shops] { _ = city.rezone(0, [lot], zone) }
  _ = city.pass_night()
  expect city.pass_night().map(it => (it.revenue.tax_on_residents, it.revenue.tax_on_workers))
    == [(80, 80), (0, 0)]
}

test "closing the only bridge stops the traffic at once, and drives the commuters away" {
  var city = city_with_one_bridge()
  city.set_consent(1, crossing_in_row(0), false)
  first = city.pass_night()[0]
  expect first.traffic == [] and first.revenue.tax_on_residents == 0
  expect first.departures
    == [reports.Departures { reason: :no_job, to_borough: none, households: 1 }]
  expect (first.population, first.jobless, first.unhappy) == (7, 7, 7)

  for _ in 0..5 { _ = city.pass_night() }
  expect city.town.households == []
}

test "a household that's about to leave stays with another job, if no home is as good" {
  var city = city_of(2)
  for lot, zone in sketches.sketch(["HH..F", "#####", "S"]) { city.town.rezone(lot, zone) }
  city.set_tax(0, 22)
  city.set_newcomers(0)

  // It scores 64 here, and 70 elsewhere. With a factory job it would score 76 here, and 74 next
  // door. It's not its night to look for either.
  place = outlook.Place { home: at(1, 0), job: at(0, 2) }
  city.town.admit(town.Household { id: 0, taste: :thrifty, place, grievance: 50 })
  expect city.pass_night()[0].departures == []
  expect city.town.households[0].place == outlook.Place { home: at(1, 0), job: at(4, 0) }
}
