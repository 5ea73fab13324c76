import ../sketches { at, city_of, crossing_in_row, mayor }

test "a bridge is open only with both sides' consent and a street at each end" {
  var city = city_of(2), count = 0
  crossing = crossing_in_row(3)
  for side, lot in [crossing.low, crossing.high] {
    (agrees, zone) = (each(true, false), each(Zone.street, Zone.park))
    city.set_consent(side, crossing, agrees)
    _ = city.rezone(side, [lot], zone)
    if agrees and zone == :street { count += 1 }
  }

  expect city.open_bridges() == if count == 2 { [crossing] } else { [] }
}

test "consent is only given at a borough's own border with a neighbor" {
  var city = city_of(2)
  to_the_south = Crossing { low: at(3, 7), high: at(3, 8) }
  expect city.set_consent(0, to_the_south, true) fails :no_neighbor
  _ = city.add_mayor(mayor("cy"), "Marsh")
  expect city.set_consent(1, to_the_south, true) fails :not_your_land
  expect city.proposed_bridges() == []
}
