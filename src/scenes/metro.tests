// Ordering trains, paying for them and riding them.
import tasks
import server/scenarios { TestClient, kill, start }
import ../main { with_server }
import ./readings { cars_on_bridge, counts, refusal }
import ./requests {
  At, build, build_station, call_night, consent, invite, join, lay_street, one_mayor, order, point,
  resign, set_newcomers, set_tax, sign_up, try_build, try_order, two_mayors,
}

test "a station needs no street, and is on the map and in the picture" with scenarios {
  with_server(() => {
    (ann, bo, city) = two_mayors()
    build_station(ann, city, (1, 2))
    expect bo.get(city).text_at("map.2") == ".T.............."
    expect bo.get("{city}/map.svg").body.contains(">T<")
  })
}

test "a line opens once both boroughs have ordered trains and both ends are stations"
    with scenarios {
  with_server(() => {
    (ann, bo, city) = two_mayors()
    expect try_order(bo, city, (15, 2), (1, 2), 1).text_at("status") == "needs_consent"
    expect try_order(ann, city, (1, 2), (15, 2), 2).text_at("status") == "needs_stations"
    build_station(ann, city, (1, 2))
    expect ann.get(city).text_at("lines.0.status") == "needs_stations"
    build_station(bo, city, (15, 2))

    told = try_order(bo, city, (15, 2), (1, 2), 1).body
    expect told
      == `{"from":{"x":1,"y":2},"to":{"x":15,"y":2},`
        + `"orders":[{"borough":0,"trains":2},{"borough":1,"trains":1}],"status":"open"}`

    // Orders outlast a resignation and a restart, and pass to whoever takes the borough over.
    resign(bo, city)
    kill()
    start([])
    expect ann.get(city).json_at("lines") == "[{told}]"
    cy = sign_up("cy")
    join(cy, city, invite(ann, city))
    withdrawn = try_order(cy, city, (1, 2), (15, 2), 0)
    expect withdrawn.json_at("orders") == `[{"borough":0,"trains":2}]`
    expect withdrawn.text_at("status") == "needs_consent"
    expect ann.get(city).int_at("boroughs.0.treasury") == 8000  // Ordering is free.
  })
}

test "lines and their ends are in order of borough, then north, then west" with scenarios {
  with_server(() => {
    (ann, bo, city) = two_mayors()
    order(bo, city, (8, 0), (7, 7), 1)
    for to in [(8, 0), (0, 7), (6, 1), (5, 1)] { order(ann, city, to, (7, 0), 1) }
    seen = ann.get(city)
    listed = List.filled_by(seen.int_at("lines.size"), i => {
      ["from.x", "from.y", "to.x", "to.y"].map(field => seen.int_at("lines.{i}.{field}"))
    })

    expect listed == [[7, 0, 5, 1], [7, 0, 6, 1], [7, 0, 0, 7], [7, 0, 8, 0], [7, 7, 8, 0]]
  })
}

test "an order is refused for its ends, its size or a ninth line" with scenarios {
  with_server(() => {
    (ann, bo, city) = two_mayors()
    for trains in [11, -1] {
      expect try_order(ann, city, (0, 0), (0, 1), trains).status() == 400
    }

    expect try_order(sign_up("eve"), city, (0, 0), (0, 1), 1).status() == 404
    for x in 0..8 {
      expect try_order(ann, city, (0, 0), (x, 1), 1).text_at("status") == "needs_stations"
    }

    // Each of these would also be a ninth line.
    expect refusal(try_order(ann, city, (9, 1), (9, 1), 1)) == "400 not_a_line"
    expect refusal(try_order(ann, city, (9, 1), (16, 1), 1)) == "403 not_your_land"
    expect refusal(try_order(ann, city, (1, 1), (16, 1), 1)) == "409 no_neighbor"
    expect refusal(try_order(ann, city, (0, 0), (0, 2), 1)) == "409 too_many_lines"

    // A neighbor's order doesn't use up a line, and agreeing to it would.
    expect try_order(bo, city, (7, 7), (8, 7), 1).status() == 200
    expect refusal(try_order(ann, city, (7, 7), (8, 7), 1)) == "409 too_many_lines"
    expect try_order(bo, city, (7, 7), (8, 7), 0).status() == 200

    expect try_order(ann, city, (0, 0), (0, 2), 0).status() == 200
    expect try_order(ann, city, (0, 0), (0, 1), 5).int_at("orders.0.trains") == 5
    withdrawn = try_order(ann, city, (0, 0), (0, 1), 0)
    expect withdrawn.json_at("orders") == "[]" and withdrawn.text_at("status") == "needs_consent"
    seen = ann.get(city)
    expect seen.int_at("lines.size") == 7 and seen.json_at("lines.0.to") == point((1, 1))
    expect try_order(ann, city, (0, 0), (0, 2), 1).status() == 200
  })
}

test "of orders at once, both neighbors' are kept, and only one gets the eighth line"
    with scenarios {
  with_server(() => {
    (ann, bo, city) = two_mayors()
    for x in 0..7 { order(ann, city, (x, 0), (8, 0), 1) }
    statuses = simulate(only: [], () => tasks.map_index(4, i => match i {
      0 => try_order(ann, city, (0, 0), (8, 0), 3).status()
      1 => try_order(bo, city, (0, 0), (8, 0), 4).status()
      else => try_order(ann, city, (i, 1), (8, 0), 1).status()
    }))

    expect statuses.sorted() == [200, 200, 200, 409]
    seen = bo.get(city)
    expect seen.int_at("lines.size") == 8
    expect counts(seen, ["lines.0.orders.0.trains", "lines.0.orders.1.trains"]) == [3, 4]
  })
}

// The two ends of the line in `city_with_two_stations`.
const west_end = (1, 2)
const east_end = (15, 2)

// Ann's 48 households drive to Bo's factories, and no more will come. Each mayor has a station, and
// 24 of the households can walk to Ann's.
fn city_with_two_stations() -> (TestClient, TestClient, Text) {
  (ann, bo, city) = two_mayors()
  lay_street(ann, city, [(0, 1), (7, 1)])
  build(ann, city, "homes", (0, 0), (5, 0))
  lay_street(bo, city, [(8, 1), (15, 1)])
  build(bo, city, "factory", (12, 2), (14, 2))
  for mayor in [ann, bo] { consent(mayor, city, true) }
  set_newcomers(ann, city, 48)
  expect call_night(ann, city).int_at("newcomers") == 48
  set_newcomers(ann, city, 0)
  build_station(ann, city, west_end)
  build_station(bo, city, east_end)
  (ann, bo, city)
}

// Each mayor orders their number of trains from `west_end` to `to`.
fn order_together(mayors: [TestClient], city: Str, to: At, trains: [Int]) {
  for side, mayor in mayors { order(mayor, city, west_end, to, trains[side]) }
}

test "a line that isn't open costs nothing, and changes nothing" with scenarios {
  (trains, status) =
    each(([0, 0], none), ([10, 0], some("needs_consent")), ([2, 1], some("needs_stations")))
  with_server(() => {
    (ann, bo, city) = city_with_two_stations()
    order_together([ann, bo], city, east_end, trains)
    if status == "needs_stations" { build(bo, city, "empty", east_end) }
    if status is some(expected) {
      seen = ann.get(city)
      expect seen.text_at("lines.0.status") == expected
      expect seen.int_at("lines.0.orders.size") == trains.count(it => it > 0)
    }

    report = call_night(ann, city)
    expect cars_on_bridge(report) == 48 and report.int_at("unhappy") == 42
    for mayor in [ann, bo] {
      told = mayor.get("{city}/reports")
      expect told.int_at("reports.0.revenue.trains") == 0
        and told.json_at("reports.0.lines") == "[]"
    }
  })
}

test "each borough pays for its own trains" with scenarios {
  with_server(() => {
    (ann, bo, city) = city_with_two_stations()
    order_together([ann, bo], city, east_end, [2, 1])
    report = call_night(ann, city)
    expect counts(report, ["revenue.tax_on_residents", "revenue.upkeep"]) == [576, 250]
    expect counts(report, ["revenue.trains", "revenue.net", "lines.0.seats"]) == [200, 326, 30]
    expect ann.get(city).int_at("boroughs.0.treasury") == 5126
    told = bo.get("{city}/reports")
    expect counts(told, ["reports.0.revenue.trains", "reports.0.revenue.net"]) == [100, 396]
  })
}

// Returns the seats, the riders and the number turned away on each line of a mayor's last report.
fn line_counts(mayor: TestClient, city: Str) -> List<List<Int>> {
  told = mayor.get("{city}/reports")
  List.filled_by(told.int_at("reports.0.lines.size"), i => {
    ["seats", "riders", "turned_away"].map(field => told.int_at("reports.0.lines.{i}.{field}"))
  })
}

test "riders leave their cars at home, until the seats run out" with scenarios {
  (anns_trains, seats, riders, turned_away, cars) = each((2, 30, 24, 0, 24), (1, 20, 20, 4, 28))
  with_server(() => {
    (ann, bo, city) = city_with_two_stations()
    order_together([ann, bo], city, east_end, [anns_trains, 1])
    report = call_night(ann, city)
    expect cars_on_bridge(report) == cars
    expect report.json_at("lines.0.from") == point(west_end)
      and report.json_at("lines.0.to") == point(east_end)
    for mayor in [ann, bo] {
      expect line_counts(mayor, city) == [[seats, riders, turned_away]]
    }
  })
}

test "households count on a line, unless it turns people away" with scenarios {
  (anns_trains, bos_tax, unhappy) = each((2, 10, 0), (2, 20, 15), (1, 10, 0), (1, 20, 43))
  with_server(() => {
    (ann, bo, city) = city_with_two_stations()
    order_together([ann, bo], city, east_end, [anns_trains, 1])
    set_tax(bo, city, bos_tax)
    expect call_night(ann, city).int_at("unhappy") == unhappy
  })
}

test "a line is no way to a job that the roads don't reach" with scenarios {
  with_server(() => {
    (ann, bo, city) = city_with_two_stations()
    order_together([ann, bo], city, east_end, [2, 1])
    consent(bo, city, false)
    report = call_night(ann, city)
    expect counts(report, ["revenue.trains", "population", "jobless"]) == [200, 41, 41]
    expect line_counts(ann, city) == [[30, 0, 0]]
  })
}

test "a borough that can't pay for all of its trains is left with its partner's" with scenarios {
  (trains, on_line, cars, unhappy, bill, treasury) =
    each((8, [90, 24, 0], 24, 0, 800, 286), (9, [10, 10, 14], 38, 17, 0, 1086))
  with_server(() => {
    (ann, bo, city) = city_with_two_stations()
    expect try_build(ann, city, "park", (0, 7), (7, 7)).int_at("treasury") == 800
    order_together([ann, bo], city, east_end, [trains, 1])
    report = call_night(ann, city)
    expect line_counts(ann, city) == [on_line] and cars_on_bridge(report) == cars
    expect counts(report, ["unhappy", "revenue.trains"]) == [unhappy, bill]
    expect bo.get("{city}/reports").int_at("reports.0.revenue.trains") == 100
    seen = ann.get(city)
    expect seen.int_at("boroughs.0.treasury") == treasury
      and seen.text_at("lines.0.status") == "open"
  })
}

test "a second line takes the rest, and the first only turns them away if it's quicker"
    with scenarios {
  (second_end, listed_first, on_lines) = each(
    ((14, 3), east_end, [[20, 20, 0], [20, 4, 0]]),
    ((14, 0), (14, 0), [[20, 4, 0], [20, 20, 4]]),
  )
  with_server(() => {
    (ann, bo, city) = city_with_two_stations()
    build_station(bo, city, second_end)
    for to in [east_end, second_end] { order_together([ann, bo], city, to, [1, 1]) }
    report = call_night(ann, city)
    expect report.json_at("lines.0.to") == point(listed_first)
    expect line_counts(ann, city) == on_lines.map(it => copy it[..])
      and cars_on_bridge(report) == 24
    for mayor in [ann, bo] {
      expect mayor.get("{city}/reports").int_at("reports.0.revenue.trains") == 200
    }
  })
}

test "nobody walks to a station across a border" with scenarios {
  with_server(() => {
    (ann, bo, city) = city_with_two_stations()
    build_station(bo, city, (8, 0))
    expect try_order(bo, city, (8, 0), east_end, 1).text_at("status") == "open"
    expect cars_on_bridge(call_night(ann, city)) == 48
    expect line_counts(ann, city) == [] and line_counts(bo, city) == [[10, 0, 0]]
    expect bo.get("{city}/reports").int_at("reports.0.revenue.trains") == 100
  })
}

test "a tie goes to the car" with scenarios {
  with_server(() => {
    (ann, city) = one_mayor()
    lay_street(ann, city, [(0, 1), (7, 1)])
    build(ann, city, "homes", (0, 0))
    build(ann, city, "shops", (7, 2))
    for at in [(1, 2), (6, 2)] { build_station(ann, city, at) }
    order(ann, city, (1, 2), (6, 2), 1)
    first = call_night(ann, city)
    expect counts(first, ["newcomers", "lines.0.riders", "revenue.trains"]) == [8, 0, 100]

    // Both take 8 minutes, until 6 cars add a second to each street.
    second = call_night(ann, city)
    expect counts(second, ["lines.0.riders", "revenue.net", "traffic.size"]) == [2, 40, 8]
    for i in 0..8 { expect second.int_at("traffic.{i}.cars") == 6 }
  })
}
