import ../sketches { at, city_of }

test "a mayor pays only for the lots that change" {
  var city = city_of(2)
  expect city.rezone(0, [0, 1], :street) == 200
  expect city.rezone(0, [0, 1, 2], :street) == 100
  expect city.rezone(0, [0], :empty) == 0
  expect city.town.zones[..3] == [:empty, :street, :street]
  expect city.boroughs.map(borough => borough.treasury)
    == [starting_treasury - 300, starting_treasury]
}

test "a plan that crosses a border or costs too much changes nothing" {
  var city = city_of(2)
  expect city.rezone(0, [at(7, 0), at(8, 0)], :street) fails :not_your_land
  expect city.rezone(0, [at(0, 8)], :street) fails :not_your_land
  expect city.rezone(0, grid.lots_of(0), :factory) fails :cannot_afford
  expect city == city_of(2)
}

test "homes that people live in can't be rezoned" {
  var city = city_of(2)
  _ = city.rezone(0, [0, 1], :homes)
  city.town.admit(town.Household {
    id: 0,
    taste: :thrifty,
    place: outlook.Place { home: 1, job: none },
  })

  expect city.rezone(0, [0, 1], :park) fails :people_live_there
  expect city.rezone(0, [0, 1], :homes) == 0 and city.rezone(0, [0], :park) == 500
}

test "the last coin can be spent" {
  var city = city_of(2)
  expect city.rezone(0, grid.lots_of(0)[..10], :factory) == starting_treasury
  expect city.rezone(0, [10], :street) fails :cannot_afford
}

test "each zone has the price and the upkeep that README.md gives" {
  (zone, price, upkeep) = each(
    (Zone.street, 100, 10),
    (Zone.homes, 400, 20),
    (Zone.shops, 500, 20),
    (Zone.factory, 1000, 50),
    (Zone.park, 500, 30),
    (Zone.station, 2000, 50),
    (Zone.empty, 0, 0),
  )
  var city = city_of(2)
  expect city.rezone(1, [at(15, 7)], zone) == price
  expect city.pass_night().map(it => it.revenue.upkeep) == [0, upkeep]
  expect city.boroughs.map(it => it.treasury) == [10_200, 10_200 - price - upkeep]
}

test "a borough in debt can't build, but can clear land" {
  var city = city_of(2)
  _ = city.rezone(0, grid.lots_of(0)[..10], :factory)
  _ = city.pass_night()
  expect city.boroughs[0].treasury == -300
  expect city.rezone(0, [10], :street) fails :cannot_afford
  expect city.rezone(0, grid.lots_of(0), :empty) == 0
}
