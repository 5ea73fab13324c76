import ./grid { Point }

// Ann governs borough 0, and Bo borough 1, to the east.
fn two_boroughs() -> City {
  var city = City("Eastwick", "Docks", Mayor { id: "ann", name: "ann" })
  _ = city.add_mayor(Mayor { id: "bo", name: "bo" }, "Hill")
  city
}

fn lot_at(x: grid.Column, y: grid.Row) -> Lot { Point { x, y }.lot() }

test "a mayor pays only for the lots that change" {
  var city = two_boroughs()
  expect city.rezone(0, [0, 1], :street) == 200
  expect city.rezone(0, [0, 1, 2], :street) == 100
  expect city.rezone(0, [0], :empty) == 0
  expect city.town.zones[..3] == [:empty, :street, :street]
  expect city.boroughs.map(borough => borough.treasury)
    == [starting_treasury - 300, starting_treasury]
}

test "a plan that crosses a border or costs too much changes nothing" {
  var city = two_boroughs()
  expect city.rezone(0, [lot_at(7, 0), lot_at(8, 0)], :street) fails :not_your_land
  expect city.rezone(0, [lot_at(0, 8)], :street) fails :not_your_land
  expect city.rezone(0, grid.lots_of(0), :factory) fails :cannot_afford
  expect city == two_boroughs()
}

test "the last coin can be spent" {
  var city = two_boroughs()
  expect city.rezone(0, grid.lots_of(0)[..10], :factory) == starting_treasury
  expect city.rezone(0, [10], :street) fails :cannot_afford
}
