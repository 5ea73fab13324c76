// Closing homes, and rehousing their tenants.
import json
import tasks
import server/scenarios { TestClient, kill, start }
import ../main { with_server }
import ./readings { counts, lot_at, occupants, refusal }
import ./requests {
  At, build, build_station, call_night, close, consent, invite, join, lay_street, reopen, resign,
  set_newcomers, set_tax, sign_up, try_build, try_night, try_set_closed, two_mayors,
}

// Returns the points of the buildings that the mayor sees as closed. The others have to say false.
fn closed_lots(mayor: TestClient, city: Str) -> List<At> {
  seen = mayor.get(city)
  List
    .filled_by(seen.int_at("buildings.size"), i => "buildings.{i}")
    .filter(building => json.decode<Bool>(seen.json_at("{building}.closed")))
    .map(building => lot_at(seen, "{building}.at"))
}

// Eight households live at (0, 0) and work at the far end of Ann's street, and no more will come.
fn one_street_city() -> (TestClient, TestClient, Text) {
  (ann, bo, city) = two_mayors()
  lay_street(ann, city, [(0, 1), (7, 1)])
  build(ann, city, "homes", (0, 0))
  build(ann, city, "shops", (7, 2))
  expect call_night(ann, city).int_at("newcomers") == 8
  set_newcomers(ann, city, 0)
  (ann, bo, city)
}

test "a mayor can only close or reopen their own homes" with scenarios {
  is_closed = each(true, false)
  with_server(() => {
    (ann, bo, city) = one_street_city()
    expect try_set_closed(ann, city, (0, 0), not is_closed).status() == 204
    before = ann.get(city).body
    for at in [(8, 0), (23, 15)] {
      expect refusal(try_set_closed(ann, city, at, is_closed)) == "403 not_your_land"
    }

    expect refusal(try_set_closed(bo, city, (0, 0), is_closed)) == "403 not_your_land"
    for at in [(0, 1), (7, 2), (5, 5)] {
      expect refusal(try_set_closed(ann, city, at, is_closed)) == "409 not_homes"
    }

    expect try_set_closed(sign_up("eve"), city, (0, 0), is_closed).status() == 404
    expect ann.put("{city}/closures", `{"at":{"x":0,"y":0}}`).status() == 400
    expect ann.get(city).body == before
  })
}

test "closing is free, and lasts until the lot is reopened or given another zone" with scenarios {
  with_server(() => {
    (ann, bo, city) = one_street_city()
    build(ann, city, "homes", (1, 0))
    open = ann.get(city).body
    for _ in 0..2 { close(ann, city, (1, 0)) }
    expect closed_lots(ann, city) == [(1, 0)]
    for _ in 0..2 {
      reopen(ann, city, (1, 0))
      expect ann.get(city).body == open
    }

    close(ann, city, (1, 0))
    kill()
    start([])
    expect try_build(ann, city, "homes", (1, 0)).int_at("cost") == 0
    expect refusal(try_build(ann, city, "park", (1, 0), (0, 0))) == "409 people_live_there"
    expect closed_lots(ann, city) == [(1, 0)]

    for use in ["park", "homes"] { build(ann, city, use, (1, 0)) }
    expect closed_lots(ann, city) == []

    close(ann, city, (1, 0))
    resign(ann, city)
    expect closed_lots(bo, city) == [(1, 0)]
    cy = sign_up("cy")
    join(cy, city, invite(bo, city))
    expect closed_lots(cy, city) == [(1, 0)]
    reopen(cy, city, (1, 0))
    expect closed_lots(bo, city) == []
  })
}

test "no newcomer moves into a closed lot, until it's reopened" with scenarios {
  with_server(() => {
    (ann, _, city) = one_street_city()
    build(ann, city, "homes", (1, 0))
    build(ann, city, "shops", (6, 2))
    close(ann, city, (1, 0))
    set_newcomers(ann, city, 20)
    expect call_night(ann, city).int_at("newcomers") == 0

    reopen(ann, city, (1, 0))
    expect counts(call_night(ann, city), ["newcomers", "population"]) == [8, 16]
  })
}

test "no unhappy resident moves into a closed lot" with scenarios {
  is_closed = each(true, false)
  with_server(() => {
    (ann, _, city) = one_street_city()
    build(ann, city, "homes", (7, 0))
    if is_closed { close(ann, city, (7, 0)) }
    set_tax(ann, city, 20)
    for movers_if_open in [1, 2, 2, 2, 1] {
      report = call_night(ann, city)
      if is_closed {
        expect counts(report, ["population", "unhappy", "moved_within"]) == [8, 8, 0]
      } else {
        expect report.int_at("moved_within") == movers_if_open
      }
    }
  })
}

test "of a night and a closure at the same time, one comes wholly before the other" with scenarios {
  with_server(() => {
    (ann, bo, city) = two_mayors()
    for i, use in ["homes", "street", "shops"] { build(bo, city, use, (8 + i, 0)) }
    statuses = simulate(only: [], () => tasks.map_index(3, i => match i {
      0 => try_night(ann, city).status()
      1 => try_set_closed(bo, city, (8, 0), true).status()
      else => try_set_closed(ann, city, (8, 0), false).status()
    }))

    expect statuses == [201, 204, 403] and closed_lots(ann, city) == [(8, 0)]
    newcomers = bo.get("{city}/reports").int_at("reports.0.newcomers")
    expect newcomers is 0 | 8 and occupants(bo, city, [(8, 0)]) == [newcomers]
  })
}

test "closing a lot rehouses its happy tenants, and makes room for a station" with scenarios {
  is_closed = each(true, false)
  with_server(() => {
    (ann, _, city) = one_street_city()
    build(ann, city, "homes", (1, 0))
    if not is_closed {
      expect call_night(ann, city).int_at("moved_within") == 0
      return
    }

    close(ann, city, (0, 0))
    expect closed_lots(ann, city) == [(0, 0)] and ann.get("{city}/map.svg").contains(">closed<")
    expect refusal(try_build(ann, city, "station", (0, 0))) == "409 people_live_there"

    report = call_night(ann, city)
    expect counts(report, ["moved_within", "population", "unhappy", "revenue.upkeep"])
      == [8, 8, 0, 140]
    expect report.json_at("departures") == "[]" and occupants(ann, city, [(1, 0)]) == [8]
    build_station(ann, city, (0, 0))
  })
}

test "tenants with nowhere to go stay, and look again every night" with scenarios {
  with_server(() => {
    (ann, _, city) = one_street_city()
    close(ann, city, (0, 0))
    for _ in 0..2 {
      report = call_night(ann, city)
      expect counts(report, ["population", "unhappy", "moved_within", "revenue.net"])
        == [8, 0, 0, 240]
    }

    build(ann, city, "homes", (3, 0), (4, 0))
    expect call_night(ann, city).int_at("moved_within") == 8
    expect occupants(ann, city, [(4, 0)]) == [8]
  })
}

test "tenants who are rehoused over the border left because their home was closed" with scenarios {
  with_server(() => {
    (ann, bo, city) = one_street_city()
    build(bo, city, "street", (8, 1))
    build(bo, city, "homes", (8, 0))
    for mayor in [ann, bo] { consent(mayor, city, true) }
    close(ann, city, (0, 0))

    report = call_night(ann, city)
    expect counts(report, ["population", "revenue.tax_on_residents"]) == [0, 80]
    expect report.json_at("departures")
      == `[{"reason":"home_closed","to_borough":1,"households":8}]`
    expect bo.get("{city}/reports").int_at("reports.0.moved_in") == 8
    expect occupants(ann, city, [(7, 2)]) == [8]
  })
}

test "when there are too few homes, the earlier arrivals are rehoused" with scenarios {
  with_server(() => {
    (ann, _, city) = one_street_city()
    build(ann, city, "homes", (1, 0))
    build(ann, city, "shops", (6, 2))
    set_newcomers(ann, city, 20)
    expect call_night(ann, city).int_at("newcomers") == 8
    expect occupants(ann, city, [(1, 0)]) == [8]

    build(ann, city, "homes", (4, 0))
    for at in [(0, 0), (1, 0)] { close(ann, city, at) }
    report = call_night(ann, city)
    expect counts(report, ["moved_within", "population", "newcomers"]) == [8, 16, 0]
    expect occupants(ann, city, [(0, 0), (1, 0), (4, 0)]) == [0, 8, 8]
  })
}
