// These tests run the real server on a simulated network, disk and clock.
import json
import random
import sim
import tasks
import server/access_test { Customer }
import server/request_search
import server/scenarios { Reply, TestClient, anonymous, as_user, day, kill, start, wait }
import server/two_worlds
import ./scenes/readings { cars_on_bridge, counts, gone_over_tax, occupants, refusal }
import ./scenes/requests {
  delete_account, found_city, invite, join, log_in, one_mayor, resign, sign_up, try_join,
  try_log_in, two_mayors, At, build, build_station, call_night, call_nights, close, consent,
  lay_street, order, point, reopen, set_newcomers, set_tax, try_build, try_consent, try_night,
  try_order, try_set_closed, try_set_newcomers, try_set_tax,
}

fn with_server(scenario: fn()) { scenarios.run(main, scenario) }

// ## Mayors

test "founding a city takes an account and two names" with scenarios {
  with_server(() => {
    body = `{"name":"Eastwick","borough_name":"Docks"}`
    expect anonymous().post("/cities", body).status() == 401
    ann = sign_up("ann")
    expect ann.post("/cities", `{"name":" ","borough_name":"Docks"}`).status() == 400
    expect ann.post("/cities", `{"name":"a\u0001","borough_name":"Docks"}`).status() == 400
    expect ann.post("/cities", body).int_at("your_borough") == 0
  })
}

test "only the host's latest code lets someone in" with scenarios {
  with_server(() => {
    (ann, bo, city) = two_mayors()
    cy = sign_up("cy")
    expect bo.post("{city}/invitation", "").status() == 403
    (replaced, latest) = (invite(ann, city), invite(ann, city))
    expect try_join(cy, city, replaced).status() == 404 and cy.get(city).status() == 404
    expect try_join(bo, city, latest).text_at("error") == "already_a_mayor"

    expect ann.delete("{city}/invitation").status() == 204
    expect try_join(cy, city, latest).status() == 404
    expect try_join(cy, city, invite(ann, city)).status() == 201
    expect cy.get(city).text_at("boroughs.2.mayor") == "cy"
    expect cy.get("/cities").text_at("cities.0.name") == "ann city"
  })
}

test "another mayor can't end the host's invitation" with scenarios {
  with_server(() => {
    (ann, bo, city) = two_mayors()
    code = invite(ann, city)
    expect bo.delete("{city}/invitation").text_at("error") == "not_host"
    expect try_join(sign_up("cy"), city, code).status() == 201
  })
}

test "when two friends race for the last borough, one gets it" with scenarios {
  with_server(() => {
    (ann, _, city) = two_mayors()
    code = invite(ann, city)
    for name in ["cy", "di", "ed"] { join(sign_up(name), city, code) }
    late = [sign_up("flo"), sign_up("gus")]
    statuses =
      simulate(only: [], () => tasks.map_index(2, i => try_join(late[i], city, code).status()))
    expect statuses.sorted() == [201, 409]
    expect ann.get(city).int_at("boroughs.size") == 6
  })
}

test "a host who leaves hands the city on, and the next to join takes their borough"
    with scenarios {
  with_server(() => {
    (ann, bo, city) = two_mayors()
    old_code = invite(ann, city)
    resign(ann, city)
    expect ann.get(city).status() == 404 and try_join(ann, city, old_code).status() == 404
    expect bo.get(city).int_at("host_borough") == 1
    expect try_join(sign_up("cy"), city, invite(bo, city)).int_at("your_borough") == 0

    delete_account(bo)
    wait(1m)
    seen = log_in("cy").get(city)
    expect seen.json_at("boroughs.1.mayor") == "null" and seen.int_at("host_borough") == 0
  })
}

test "nobody can take over a city as its last mayor's account is deleted" with scenarios {
  with_server(() => {
    (ann, eve) = (sign_up("ann"), sign_up("eve"))
    city = found_city(ann)
    code = invite(ann, city)
    status = simulate(only: [], () => {
      delete_account(ann)
      try_join(eve, city, code).status()
    })

    expect status == 404
  })
}

test "however a mayor leaves, the code stops working at once, and a new one works" with scenarios {
  (side, deletes_account) = (each(0, 1), each(true, false))
  with_server(() => {
    (ann, bo, city) = two_mayors()
    (leaver, stayer) = if side == 0 { (ann, bo) } else { (bo, ann) }
    (cy, code) = (sign_up("cy"), invite(ann, city))
    status = simulate(only: [], () => {
      if deletes_account { delete_account(leaver) } else { resign(leaver, city) }
      try_join(cy, city, code).status()
    })

    expect status == 404
    wait(1m)
    expect try_join(cy, city, invite(stayer, city)).int_at("your_borough") == side
  })
}

test "deleting an account takes its password, in a session that's a day old" with scenarios {
  with_server(() => {
    ann = sign_up("ann")
    wait(day)
    expect ann.delete("/me").status() == 403
    delete_account(ann)
  })
}

test "deleting an account takes its password, just after signing up or logging in" with scenarios {
  with_server(() => {
    (ann, city) = one_mayor()
    wrong = `{"password":"not my password"}`
    for body in [wrong, ""] {
      expect refusal(ann.call("DELETE", "/me", body)) == "403 bad_password"
      expect ann.get(city).status() == 200
    }

    again = log_in("ann")
    expect refusal(again.call("DELETE", "/me", wrong)) == "403 bad_password"
    delete_account(again)
    expect try_log_in("ann").status() == 401
  })
}

type SessionEvent = log_in | pass_seconds(u16) | set_clock_back(u8) | restart

test "whatever its session has been through, only an account's own password deletes it" (
  events: [SessionEvent; 3],
  guess: Text,
) with scenarios {
  right = "ann password"
  with_server(() => {
    var (ann, bo, city) = two_mayors()
    for event in events {
      match event {
        :log_in => ann = log_in("ann")
        :pass_seconds(seconds) => wait(1s * seconds)
        :set_clock_back(seconds) => scenarios.move_clock(-1s * seconds)
        :restart => {
          kill()
          start([])
        }
      }
    }

    wrong = [guess, "bo password", right.upper_ascii(), right + guess].filter(it => it != right)
    bodies = ["", `{}`] + wrong.map(it => json.object().put("password", it).finish())
    expect refusal(ann.call("DELETE", "/me", sim.one_of(bodies))) == "403 bad_password"
    wait(1m)
    expect ann.get(city).status() == 200 and bo.get(city).text_at("boroughs.0.mayor") == "ann"

    delete_account(ann)
    expect ann.get(city).status() == 401
  })
}

// ## Governing

test "each mayor zones their own land, and all of them see it" with scenarios {
  with_server(() => {
    (ann, bo, city) = two_mayors()
    expect try_build(ann, city, "street", (0, 1), (7, 1)).body == `{"cost":800,"treasury":9200}`
    expect bo.post("{city}/zoning", `{"zone":"park","from":{"x":9,"y":1}}`).status() == 200
    expect try_build(bo, city, "homes", (7, 1), (8, 1)).status() == 403
    expect try_build(bo, city, "homes", (8, 1), (24, 1)).status() == 400
    expect try_build(bo, city, "castle", (8, 1)).status() == 400

    kill()
    start([])
    expect bo.get(city).text_at("map.1") == "########.P......"
  })
}

test "two plans at once can't spend the same money" with scenarios {
  with_server(() => {
    (ann, _, city) = two_mayors()
    statuses = simulate(only: [], () => {
      tasks.map_index(2, y => try_build(ann, city, "factory", (0, y), (7, y)).status())
    })

    expect statuses.sorted() == [200, 409]
    expect ann.get(city).int_at("boroughs.0.treasury") == 2000
  })
}

test "each mayor sets their own tax, and only the host sets the pace" with scenarios {
  with_server(() => {
    (ann, bo, city) = two_mayors()
    expect try_set_tax(bo, city, 25).status() == 204
    expect try_set_tax(bo, city, -1).status() == 400
    expect try_set_newcomers(ann, city, 7).status() == 204
    expect try_set_newcomers(bo, city, 500).status() == 403

    seen = ann.get(city)
    expect seen.int_at("boroughs.0.tax_percent") == 10
      and seen.int_at("boroughs.1.tax_percent") == 25
    expect seen.int_at("newcomers_per_night") == 7
  })
}

test "a bridge opens when both sides agree, and either can close it" with scenarios {
  with_server(() => {
    (ann, bo, city) = two_mayors()
    build(ann, city, "street", (7, 1))
    for _ in 0..2 {
      expect try_consent(ann, city, true).text_at("status") == "needs_consent"
    }

    expect bo.get(city).json_at("bridges.0.agreed_by") == "[0]"
    expect try_consent(bo, city, true).text_at("status") == "needs_streets"
    build(bo, city, "street", (8, 1))
    expect ann.get(city).text_at("bridges.0.status") == "open"
    expect try_consent(ann, city, false).text_at("status") == "needs_consent"

    inland = ((1, 1), (2, 1))
    expect try_consent(ann, city, true, inland).text_at("error") == "not_a_crossing"
  })
}

// ## Nights

// Gives each of the two mayors 16 homes and 20 jobs on a street, and bridges the two streets.
fn build_both_boroughs(ann: TestClient, bo: TestClient, city: Str) {
  for side, mayor in [ann, bo] {
    x = 8 * side
    lay_street(mayor, city, [(x, 1), (x + 7, 1)])
    build(mayor, city, "homes", (x, 0), (x + 1, 0))
    build(mayor, city, "factory", (x + 4, 0))
    consent(mayor, city, true)
  }
}

test "a mayor who raises the tax is told that people left over it, and only they are"
    with scenarios {
  with_server(() => {
    (ann, bo, city) = two_mayors()
    build_both_boroughs(ann, bo, city)
    set_newcomers(ann, city, 9)
    expect try_night(bo, city).status() == 403

    // Eight fill Ann's best lot, and the ninth takes its twin in Bo's borough.
    expect call_night(ann, city).int_at("population") == 8

    set_newcomers(ann, city, 0)
    set_tax(ann, city, 90)
    expect call_night(ann, city).json_at("departures")
      == `[{"reason":"high_tax","to_borough":1,"households":8}]`

    told = bo.get("{city}/reports?limit=5")
    expect told.int_at("reports.size") == 2 and told.int_at("reports.0.moved_in") == 8
    expect not told.contains("high_tax")
    expect sign_up("eve").get("{city}/reports").status() == 404
    expect bo.get(city).int_at("population") == 9
      and bo.get(city).int_at("boroughs.1.population") == 9
  })
}

test "the city and its picture show how full each building is" with scenarios {
  with_server(() => {
    (ann, bo, city) = two_mayors()
    build_both_boroughs(ann, bo, city)
    set_newcomers(ann, city, 5)
    call_nights(ann, city, 1)
    expect bo.get(city).json_at("buildings.1")
      == `{"at":{"x":1,"y":0},"zone":"homes","occupants":5,"capacity":8,"closed":false}`

    join(sign_up("<cy>"), city, invite(ann, city))
    svg = bo.get("{city}/map.svg").body
    expect svg.contains(">5/8<") and svg.contains(">5/20<") and svg.contains("&lt;cy&gt; hill")
  })
}

test "no name can make the picture unreadable as XML" with scenarios {
  with_server(() => {
    ann = sign_up("ann")
    founded = ann.post("/cities", `{"name":"East\uffff","borough_name":"Docks\ufffe"}`)
    svg = ann.get("/cities/{founded.text_at("id")}/map.svg").body
    expect not svg.chars.any(char => char is '\u{fffe}' | '\u{ffff}')
    expect svg.contains(">East\u{fffd}, night 0<") and svg.contains(">Docks\u{fffd}: 0 households")
  })
}

test "a night passes at each midnight, and those that the server missed catch up" with scenarios {
  with_server(() => {
    (ann, _, city) = two_mayors()
    expect ann.get(city).text_at("next_midnight") == "2027-03-02T00:00:00.000Z"
    wait(14h)
    expect ann.get(city).int_at("nights") == 0
    wait(1h + 1m)
    expect ann.get(city).int_at("nights") == 1

    kill()
    wait(day * 3)
    start([])
    wait(1m)
    expect ann.get(city).int_at("nights") == 4
      and ann.get("{city}/reports").int_at("reports.0.night") == 4
  })
}

test "a full disk only delays a midnight, and a clock that's set back doesn't repeat it"
    with scenarios {
  with_server(() => {
    (ann, _, city) = two_mayors()
    wait(15h - 1m)
    scenarios.set_disk_fault(:full)
    wait(5m)
    expect ann.get(city).int_at("nights") == 0
    scenarios.set_disk_fault(:ok)
    wait(5m)
    expect ann.get(city).int_at("nights") == 1

    scenarios.move_clock(-1h)
    wait(2h)
    expect ann.get(city).int_at("nights") == 1
    wait(day)
    expect ann.get(city).int_at("nights") == 2
  })
}

test "whatever fails, a midnight and a retried extra night each happen once" with scenarios {
  set_time_limit(5m)
  with_server(() => {
    (ann, _, city) = two_mayors()
    retrying = ann.with_header("idempotency-key", "k")
    wait(15h - 1m)
    simulate(() => {
      _ = try_night(retrying, city)
      wait(2m)
    })

    wait(5m)
    expect try_night(retrying, city).status() == 201
    seen = ann.get(city)
    expect seen.int_at("nights") == 2 and seen.int_at("boroughs.0.treasury") == 10_400
    expect ann.get("{city}/reports?limit=30").int_at("reports.size") == 2
  })
}

test "a night and a mayor's plan at the same time are both kept" with scenarios {
  with_server(() => {
    (ann, bo, city) = two_mayors()
    simulate(only: [], () => {
      _ = tasks.map_index(2, i => if i == 0 {
        try_night(ann, city)
      } else {
        try_build(bo, city, "park", (8, 0))
      })
    })

    net = bo.get("{city}/reports").int_at("reports.0.revenue.net")
    expect bo.get(city).int_at("boroughs.1.treasury") == 10_000 - 500 + net
  })
}

test "a host can call 60 nights a minute, and the last 30 reports are kept" with scenarios {
  with_server(() => {
    (ann, _, city) = two_mayors()
    call_nights(ann, city, 60)
    expect try_night(ann, city).status() == 429
    expect ann.get("{city}/reports?limit=30").int_at("reports.29.night") == 31
  })
}

test "retrying one night doesn't use up the host's 60" with scenarios {
  with_server(() => {
    (ann, _, city) = two_mayors()
    retrying = ann.with_header("idempotency-key", "k")
    for _ in 0..60 { expect call_night(retrying, city).int_at("night") == 1 }

    expect try_night(ann, city).status() == 201
  })
}

test "calls that are refused for a blank key don't use up the host's 60" with scenarios {
  with_server(() => {
    (ann, _, city) = two_mayors()
    blank_key = ann.with_header("idempotency-key", " ")
    for _ in 0..60 {
      expect try_night(blank_key, city).text_at("error") == "odd_key"
    }

    expect try_night(ann, city).status() == 201
  })
}

test "whatever else a host sends, they get 60 nights, and a retry gets its night" with scenarios {
  var rng = random.new(each(0..3))
  with_server(() => {
    (ann, bo, anns_city) = two_mayors()
    city = found_city(bo)
    var passed = 0, refused = 0
    while refused < 5 {
      first_try = try_night(bo.with_header("idempotency-key", "{passed + 1}"), city)
      if passed < 60 {
        passed += 1
        expect first_try.int_at("night") == passed
      } else {
        refused += 1
        expect first_try.text_at("error") == "too_many_nights"
      }

      night = 1 + rng.below(passed)
      retrying = bo.with_header("idempotency-key", "{night}")
      match rng.below(4) {
        0 => expect call_night(retrying, city).int_at("night") == night
        1 => expect try_night(retrying, anns_city).text_at("error") == "key_reused"
        2 => expect try_night(bo, anns_city).status() == if passed < 60 { 403 } else { 429 }
        else => expect try_night(bo, "/cities/none").status() == if passed < 60 { 404 } else { 429 }
      }
    }

    expect call_night(bo.with_header("idempotency-key", "60"), city).int_at("night") == 60
    expect try_night(ann, anns_city).status() == 201
    wait(1m)
    expect call_night(bo, city).int_at("night") == 61
  })
}

test "a call takes one of the host's 60 exactly when it passes a night" with scenarios {
  // An empty key sends no header.
  (key, target, body) = (each("", " ", "k"), each(0..3), each("", "\{"))
  with_server(() => {
    (ann, bo, anns_city) = two_mayors()
    city = found_city(bo)
    path = [city, anns_city, "/cities/none"][target]
    for _ in 0..2 {
      _ = bo.with_header("idempotency-key", key).post("{path}/nights", body)
    }

    for _ in 0..61 { _ = try_night(bo, city) }
    expect bo.get(city).int_at("nights") == 60 and ann.get(anns_city).int_at("nights") == 0
  })
}

test "nights that are called at once can't pass the limit" with scenarios {
  with_server(() => {
    (ann, _, city) = two_mayors()
    call_nights(ann, city, 57)
    statuses = tasks.map_index(6, _ => try_night(ann, city).status())
    expect statuses.sorted() == [201, 201, 201, 429, 429, 429]
  })
}

test "a borough's reports begin when it's founded, and pass to whoever takes it over"
    with scenarios {
  with_server(() => {
    (ann, city) = one_mayor()
    expect ann.get("{city}/reports").json_at("reports") == "[]"
    call_nights(ann, city, 1)
    (bo, cy) = (sign_up("bo"), sign_up("cy"))
    join(bo, city, invite(ann, city))
    call_nights(ann, city, 3)
    expect reported(bo, city, 30) == [(1, 4), (1, 3), (1, 2)]
    expect reported(ann, city, 2) == [(0, 4), (0, 3)]

    resign(bo, city)
    join(cy, city, invite(ann, city))
    expect reported(cy, city, 30) == [(1, 4), (1, 3), (1, 2)]
    expect bo.get("{city}/reports").status() == 404
  })
}

// Returns the borough and the night of each report that the mayor is sent.
fn reported(mayor: TestClient, city: Str, limit: Int) -> List<(Int, Int)> {
  told = mayor.get("{city}/reports?limit={limit}")
  List.filled_by(
    told.int_at("reports.size"),
    i => (told.int_at("reports.{i}.borough"), told.int_at("reports.{i}.night")),
  )
}

// ## A household's last look

// Sixteen households live in Ann's borough and work at Bo's factory, and no more will come.
fn commuter_city() -> (TestClient, TestClient, Text) {
  (ann, bo, city) = two_mayors()
  lay_street(ann, city, [(0, 1), (7, 1)])
  build(ann, city, "homes", (6, 0), (7, 0))
  lay_street(bo, city, [(8, 1), (10, 1)])
  build(bo, city, "factory", (10, 2))
  for mayor in [ann, bo] { consent(mayor, city, true) }
  expect call_night(ann, city).int_at("newcomers") == 16
  set_newcomers(ann, city, 0)
  (ann, bo, city)
}

test "free jobs keep the households that a neighbor's tax would drive out" with scenarios {
  with_server(() => {
    (ann, bo, city) = commuter_city()
    build(ann, city, "shops", (4, 2), (5, 2))
    set_tax(bo, city, 100)
    second = call_night(ann, city)
    expect counts(second, ["population", "unhappy", "moved_within", "moved_in"]) == [16, 5, 0, 0]
    expect second.json_at("departures") == "[]"
    expect occupants(ann, city, [(4, 2), (5, 2), (10, 2)]) == [3, 8, 5]

    // They first pay and drive for their new jobs on the next night.
    taxes = ["revenue.tax_on_residents", "revenue.tax_on_workers"]
    expect counts(second, taxes) == [186, 30] and cars_on_bridge(second) == 13
    expect bo.get("{city}/reports").int_at("reports.0.revenue.tax_on_workers") == 1560

    third = call_night(ann, city)
    expect counts(third, ["population", "unhappy", "moved_within"]) == [16, 0, 0]
    expect counts(third, taxes) == [168, 120] and cars_on_bridge(third) == 4
    expect occupants(ann, city, [(10, 2)]) == [0]
  })
}

test "when there are too few free jobs, the earlier arrivals get them" with scenarios {
  with_server(() => {
    (ann, bo, city) = commuter_city()
    build(ann, city, "shops", (5, 2))
    set_tax(bo, city, 100)
    report = call_night(ann, city)
    expect counts(report, ["population", "moved_within"]) == [13, 0]
    expect report.json_at("departures") == gone_over_tax(3)
    expect occupants(ann, city, [(5, 2), (10, 2), (7, 0), (6, 0)]) == [8, 5, 8, 5]
  })
}

test "a free job that's worse than elsewhere keeps nobody" with scenarios {
  with_server(() => {
    (ann, bo, city) = commuter_city()
    build(ann, city, "shops", (4, 2), (5, 2))
    set_tax(ann, city, 40)
    set_tax(bo, city, 100)
    report = call_night(ann, city)
    expect report.int_at("population") == 4 and report.json_at("departures") == gone_over_tax(12)
    expect occupants(ann, city, [(4, 2), (5, 2), (10, 2)]) == [0, 3, 1]
  })
}

test "a household that isn't about to leave waits for its night to change jobs" with scenarios {
  with_server(() => {
    (ann, bo, city) = commuter_city()
    build(ann, city, "shops", (4, 2), (5, 2))
    set_tax(bo, city, 40)
    report = call_night(ann, city)
    expect counts(report, ["population", "unhappy"]) == [16, 13]
    expect report.json_at("departures") == "[]"
    expect occupants(ann, city, [(5, 2), (10, 2)]) == [3, 13]
  })
}

test "a better home wins over staying with another job" with scenarios {
  with_server(() => {
    (ann, bo, city) = commuter_city()
    build(ann, city, "shops", (4, 2), (5, 2))
    build(ann, city, "homes", (5, 0))
    set_tax(bo, city, 100)
    report = call_night(ann, city)
    expect counts(report, ["population", "moved_within"]) == [16, 8]
    expect report.json_at("departures") == "[]"
    expect occupants(ann, city, [(5, 0), (6, 0), (7, 0)]) == [8, 4, 4]
  })
}

test "nobody moves house just to change jobs in their last look" with scenarios {
  with_server(() => {
    (ann, bo, city) = commuter_city()
    build(ann, city, "shops", (5, 2), (7, 2))
    build(ann, city, "homes", (5, 0))
    set_tax(bo, city, 100)
    report = call_night(ann, city)
    expect counts(report, ["population", "moved_within"]) == [16, 0]
    expect report.json_at("departures") == "[]"
    expect occupants(ann, city, [(5, 0), (5, 2), (6, 2), (7, 2), (10, 2)]) == [0, 0, 6, 5, 5]
  })
}

// ## The metro

test "a station needs no street, and is on the map and in the picture" with scenarios {
  with_server(() => {
    (ann, bo, city) = two_mayors()
    build_station(ann, city, (1, 2))
    expect bo.get(city).text_at("map.2") == ".T.............."
    expect bo.get("{city}/map.svg").body.contains(">T<")
  })
}

test "a line opens once both boroughs have ordered trains and both ends are stations"
    with scenarios {
  with_server(() => {
    (ann, bo, city) = two_mayors()
    expect try_order(bo, city, (15, 2), (1, 2), 1).text_at("status") == "needs_consent"
    expect try_order(ann, city, (1, 2), (15, 2), 2).text_at("status") == "needs_stations"
    build_station(ann, city, (1, 2))
    expect ann.get(city).text_at("lines.0.status") == "needs_stations"
    build_station(bo, city, (15, 2))

    told = try_order(bo, city, (15, 2), (1, 2), 1).body
    expect told
      == `{"from":{"x":1,"y":2},"to":{"x":15,"y":2},`
        + `"orders":[{"borough":0,"trains":2},{"borough":1,"trains":1}],"status":"open"}`

    // Orders outlast a resignation and a restart, and pass to whoever takes the borough over.
    resign(bo, city)
    kill()
    start([])
    expect ann.get(city).json_at("lines") == "[{told}]"
    cy = sign_up("cy")
    join(cy, city, invite(ann, city))
    withdrawn = try_order(cy, city, (1, 2), (15, 2), 0)
    expect withdrawn.json_at("orders") == `[{"borough":0,"trains":2}]`
    expect withdrawn.text_at("status") == "needs_consent"
    expect ann.get(city).int_at("boroughs.0.treasury") == 8000  // Ordering is free.
  })
}

test "lines and their ends are in order of borough, then north, then west" with scenarios {
  with_server(() => {
    (ann, bo, city) = two_mayors()
    order(bo, city, (8, 0), (7, 7), 1)
    for to in [(8, 0), (0, 7), (6, 1), (5, 1)] { order(ann, city, to, (7, 0), 1) }
    seen = ann.get(city)
    listed = List.filled_by(seen.int_at("lines.size"), i => {
      ["from.x", "from.y", "to.x", "to.y"].map(field => seen.int_at("lines.{i}.{field}"))
    })

    expect listed == [[7, 0, 5, 1], [7, 0, 6, 1], [7, 0, 0, 7], [7, 0, 8, 0], [7, 7, 8, 0]]
  })
}

test "an order is refused for its ends, its size or a ninth line" with scenarios {
  with_server(() => {
    (ann, bo, city) = two_mayors()
    for trains in [11, -1] {
      expect try_order(ann, city, (0, 0), (0, 1), trains).status() == 400
    }

    expect try_order(sign_up("eve"), city, (0, 0), (0, 1), 1).status() == 404
    for x in 0..8 {
      expect try_order(ann, city, (0, 0), (x, 1), 1).text_at("status") == "needs_stations"
    }

    // Each of these would also be a ninth line.
    expect refusal(try_order(ann, city, (9, 1), (9, 1), 1)) == "400 not_a_line"
    expect refusal(try_order(ann, city, (9, 1), (16, 1), 1)) == "403 not_your_land"
    expect refusal(try_order(ann, city, (1, 1), (16, 1), 1)) == "409 no_neighbor"
    expect refusal(try_order(ann, city, (0, 0), (0, 2), 1)) == "409 too_many_lines"

    // A neighbor's order doesn't use up a line, and agreeing to it would.
    expect try_order(bo, city, (7, 7), (8, 7), 1).status() == 200
    expect refusal(try_order(ann, city, (7, 7), (8, 7), 1)) == "409 too_many_lines"
    expect try_order(bo, city, (7, 7), (8, 7), 0).status() == 200

    expect try_order(ann, city, (0, 0), (0, 2), 0).status() == 200
    expect try_order(ann, city, (0, 0), (0, 1), 5).int_at("orders.0.trains") == 5
    withdrawn = try_order(ann, city, (0, 0), (0, 1), 0)
    expect withdrawn.json_at("orders") == "[]" and withdrawn.text_at("status") == "needs_consent"
    seen = ann.get(city)
    expect seen.int_at("lines.size") == 7 and seen.json_at("lines.0.to") == point((1, 1))
    expect try_order(ann, city, (0, 0), (0, 2), 1).status() == 200
  })
}

test "of orders at once, both neighbors' are kept, and only one gets the eighth line"
    with scenarios {
  with_server(() => {
    (ann, bo, city) = two_mayors()
    for x in 0..7 { order(ann, city, (x, 0), (8, 0), 1) }
    statuses = simulate(only: [], () => tasks.map_index(4, i => match i {
      0 => try_order(ann, city, (0, 0), (8, 0), 3).status()
      1 => try_order(bo, city, (0, 0), (8, 0), 4).status()
      else => try_order(ann, city, (i, 1), (8, 0), 1).status()
    }))

    expect statuses.sorted() == [200, 200, 200, 409]
    seen = bo.get(city)
    expect seen.int_at("lines.size") == 8
    expect counts(seen, ["lines.0.orders.0.trains", "lines.0.orders.1.trains"]) == [3, 4]
  })
}

// The two ends of the line in `metro_city`.
const west_end = (1, 2)
const east_end = (15, 2)

// Ann's 48 households drive to Bo's factories, and no more will come. Each mayor has a station, and
// 24 of the households can walk to Ann's.
fn metro_city() -> (TestClient, TestClient, Text) {
  (ann, bo, city) = two_mayors()
  lay_street(ann, city, [(0, 1), (7, 1)])
  build(ann, city, "homes", (0, 0), (5, 0))
  lay_street(bo, city, [(8, 1), (15, 1)])
  build(bo, city, "factory", (12, 2), (14, 2))
  for mayor in [ann, bo] { consent(mayor, city, true) }
  set_newcomers(ann, city, 48)
  expect call_night(ann, city).int_at("newcomers") == 48
  set_newcomers(ann, city, 0)
  build_station(ann, city, west_end)
  build_station(bo, city, east_end)
  (ann, bo, city)
}

// Each mayor orders their number of trains from `west_end` to `to`.
fn order_together(mayors: [TestClient], city: Str, to: At, trains: [Int]) {
  for side, mayor in mayors { order(mayor, city, west_end, to, trains[side]) }
}

test "a line that isn't open costs nothing, and changes nothing" with scenarios {
  (trains, status) =
    each(([0, 0], none), ([10, 0], some("needs_consent")), ([2, 1], some("needs_stations")))
  with_server(() => {
    (ann, bo, city) = metro_city()
    order_together([ann, bo], city, east_end, trains)
    if status == "needs_stations" { build(bo, city, "empty", east_end) }
    if status is some(expected) {
      seen = ann.get(city)
      expect seen.text_at("lines.0.status") == expected
      expect seen.int_at("lines.0.orders.size") == trains.count(it => it > 0)
    }

    report = call_night(ann, city)
    expect cars_on_bridge(report) == 48 and report.int_at("unhappy") == 42
    for mayor in [ann, bo] {
      told = mayor.get("{city}/reports")
      expect told.int_at("reports.0.revenue.trains") == 0
        and told.json_at("reports.0.lines") == "[]"
    }
  })
}

test "each borough pays for its own trains" with scenarios {
  with_server(() => {
    (ann, bo, city) = metro_city()
    order_together([ann, bo], city, east_end, [2, 1])
    report = call_night(ann, city)
    expect counts(report, ["revenue.tax_on_residents", "revenue.upkeep"]) == [576, 250]
    expect counts(report, ["revenue.trains", "revenue.net", "lines.0.seats"]) == [200, 326, 30]
    expect ann.get(city).int_at("boroughs.0.treasury") == 5126
    told = bo.get("{city}/reports")
    expect counts(told, ["reports.0.revenue.trains", "reports.0.revenue.net"]) == [100, 396]
  })
}

// Returns the seats, the riders and the number turned away on each line of a mayor's last report.
fn line_counts(mayor: TestClient, city: Str) -> List<List<Int>> {
  told = mayor.get("{city}/reports")
  List.filled_by(told.int_at("reports.0.lines.size"), i => {
    ["seats", "riders", "turned_away"].map(field => told.int_at("reports.0.lines.{i}.{field}"))
  })
}

test "riders leave their cars at home, until the seats run out" with scenarios {
  (anns_trains, seats, riders, turned_away, cars) = each((2, 30, 24, 0, 24), (1, 20, 20, 4, 28))
  with_server(() => {
    (ann, bo, city) = metro_city()
    order_together([ann, bo], city, east_end, [anns_trains, 1])
    report = call_night(ann, city)
    expect cars_on_bridge(report) == cars
    expect report.json_at("lines.0.from") == point(west_end)
      and report.json_at("lines.0.to") == point(east_end)
    for mayor in [ann, bo] {
      expect line_counts(mayor, city) == [[seats, riders, turned_away]]
    }
  })
}

test "households count on a line, unless it turns people away" with scenarios {
  (anns_trains, bos_tax, unhappy) = each((2, 10, 0), (2, 20, 15), (1, 10, 0), (1, 20, 43))
  with_server(() => {
    (ann, bo, city) = metro_city()
    order_together([ann, bo], city, east_end, [anns_trains, 1])
    set_tax(bo, city, bos_tax)
    expect call_night(ann, city).int_at("unhappy") == unhappy
  })
}

test "a line is no way to a job that the roads don't reach" with scenarios {
  with_server(() => {
    (ann, bo, city) = metro_city()
    order_together([ann, bo], city, east_end, [2, 1])
    consent(bo, city, false)
    report = call_night(ann, city)
    expect counts(report, ["revenue.trains", "population", "jobless"]) == [200, 41, 41]
    expect line_counts(ann, city) == [[30, 0, 0]]
  })
}

test "a borough that can't pay for all of its trains is left with its partner's" with scenarios {
  (trains, on_line, cars, unhappy, bill, treasury) =
    each((8, [90, 24, 0], 24, 0, 800, 286), (9, [10, 10, 14], 38, 17, 0, 1086))
  with_server(() => {
    (ann, bo, city) = metro_city()
    expect try_build(ann, city, "park", (0, 7), (7, 7)).int_at("treasury") == 800
    order_together([ann, bo], city, east_end, [trains, 1])
    report = call_night(ann, city)
    expect line_counts(ann, city) == [on_line] and cars_on_bridge(report) == cars
    expect counts(report, ["unhappy", "revenue.trains"]) == [unhappy, bill]
    expect bo.get("{city}/reports").int_at("reports.0.revenue.trains") == 100
    seen = ann.get(city)
    expect seen.int_at("boroughs.0.treasury") == treasury
      and seen.text_at("lines.0.status") == "open"
  })
}

test "a second line takes the rest, and the first only turns them away if it's quicker"
    with scenarios {
  (second_end, listed_first, on_lines) = each(
    ((14, 3), east_end, [[20, 20, 0], [20, 4, 0]]),
    ((14, 0), (14, 0), [[20, 4, 0], [20, 20, 4]]),
  )
  with_server(() => {
    (ann, bo, city) = metro_city()
    build_station(bo, city, second_end)
    for to in [east_end, second_end] { order_together([ann, bo], city, to, [1, 1]) }
    report = call_night(ann, city)
    expect report.json_at("lines.0.to") == point(listed_first)
    expect line_counts(ann, city) == on_lines.map(it => copy it[..])
      and cars_on_bridge(report) == 24
    for mayor in [ann, bo] {
      expect mayor.get("{city}/reports").int_at("reports.0.revenue.trains") == 200
    }
  })
}

test "nobody walks to a station across a border" with scenarios {
  with_server(() => {
    (ann, bo, city) = metro_city()
    build_station(bo, city, (8, 0))
    expect try_order(bo, city, (8, 0), east_end, 1).text_at("status") == "open"
    expect cars_on_bridge(call_night(ann, city)) == 48
    expect line_counts(ann, city) == [] and line_counts(bo, city) == [[10, 0, 0]]
    expect bo.get("{city}/reports").int_at("reports.0.revenue.trains") == 100
  })
}

test "a tie goes to the car" with scenarios {
  with_server(() => {
    (ann, city) = one_mayor()
    lay_street(ann, city, [(0, 1), (7, 1)])
    build(ann, city, "homes", (0, 0))
    build(ann, city, "shops", (7, 2))
    for at in [(1, 2), (6, 2)] { build_station(ann, city, at) }
    order(ann, city, (1, 2), (6, 2), 1)
    first = call_night(ann, city)
    expect counts(first, ["newcomers", "lines.0.riders", "revenue.trains"]) == [8, 0, 100]

    // Both take 8 minutes, until 6 cars add a second to each street.
    second = call_night(ann, city)
    expect counts(second, ["lines.0.riders", "revenue.net", "traffic.size"]) == [2, 40, 8]
    for i in 0..8 { expect second.int_at("traffic.{i}.cars") == 6 }
  })
}

// ## Closed homes

// Returns the points of the buildings that the mayor sees as closed. The others have to say false.
fn closed_lots(mayor: TestClient, city: Str) -> List<At> {
  seen = mayor.get(city)
  List
    .filled_by(seen.int_at("buildings.size"), i => "buildings.{i}")
    .filter(building => json.decode<Bool>(seen.json_at("{building}.closed")))
    .map(building => (seen.int_at("{building}.at.x"), seen.int_at("{building}.at.y")))
}

// Eight households live at (0, 0) and work at the far end of Ann's street, and no more will come.
fn one_street_city() -> (TestClient, TestClient, Text) {
  (ann, bo, city) = two_mayors()
  lay_street(ann, city, [(0, 1), (7, 1)])
  build(ann, city, "homes", (0, 0))
  build(ann, city, "shops", (7, 2))
  expect call_night(ann, city).int_at("newcomers") == 8
  set_newcomers(ann, city, 0)
  (ann, bo, city)
}

test "a mayor can only close or reopen their own homes" with scenarios {
  is_closed = each(true, false)
  with_server(() => {
    (ann, bo, city) = one_street_city()
    expect try_set_closed(ann, city, (0, 0), not is_closed).status() == 204
    before = ann.get(city).body
    for at in [(8, 0), (23, 15)] {
      expect refusal(try_set_closed(ann, city, at, is_closed)) == "403 not_your_land"
    }

    expect refusal(try_set_closed(bo, city, (0, 0), is_closed)) == "403 not_your_land"
    for at in [(0, 1), (7, 2), (5, 5)] {
      expect refusal(try_set_closed(ann, city, at, is_closed)) == "409 not_homes"
    }

    expect try_set_closed(sign_up("eve"), city, (0, 0), is_closed).status() == 404
    expect ann.put("{city}/closures", `{"at":{"x":0,"y":0}}`).status() == 400
    expect ann.get(city).body == before
  })
}

test "closing is free, and lasts until the lot is reopened or given another zone" with scenarios {
  with_server(() => {
    (ann, bo, city) = one_street_city()
    build(ann, city, "homes", (1, 0))
    open = ann.get(city).body
    for _ in 0..2 { close(ann, city, (1, 0)) }
    expect closed_lots(ann, city) == [(1, 0)]
    for _ in 0..2 {
      reopen(ann, city, (1, 0))
      expect ann.get(city).body == open
    }

    close(ann, city, (1, 0))
    kill()
    start([])
    expect try_build(ann, city, "homes", (1, 0)).int_at("cost") == 0
    expect refusal(try_build(ann, city, "park", (1, 0), (0, 0))) == "409 people_live_there"
    expect closed_lots(ann, city) == [(1, 0)]

    for use in ["park", "homes"] { build(ann, city, use, (1, 0)) }
    expect closed_lots(ann, city) == []

    close(ann, city, (1, 0))
    resign(ann, city)
    expect closed_lots(bo, city) == [(1, 0)]
    cy = sign_up("cy")
    join(cy, city, invite(bo, city))
    expect closed_lots(cy, city) == [(1, 0)]
    reopen(cy, city, (1, 0))
    expect closed_lots(bo, city) == []
  })
}

test "no newcomer moves into a closed lot, until it's reopened" with scenarios {
  with_server(() => {
    (ann, _, city) = one_street_city()
    build(ann, city, "homes", (1, 0))
    build(ann, city, "shops", (6, 2))
    close(ann, city, (1, 0))
    set_newcomers(ann, city, 20)
    expect call_night(ann, city).int_at("newcomers") == 0

    reopen(ann, city, (1, 0))
    expect counts(call_night(ann, city), ["newcomers", "population"]) == [8, 16]
  })
}

test "no unhappy resident moves into a closed lot" with scenarios {
  is_closed = each(true, false)
  with_server(() => {
    (ann, _, city) = one_street_city()
    build(ann, city, "homes", (7, 0))
    if is_closed { close(ann, city, (7, 0)) }
    set_tax(ann, city, 20)
    for movers_if_open in [1, 2, 2, 2, 1] {
      report = call_night(ann, city)
      if is_closed {
        expect counts(report, ["population", "unhappy", "moved_within"]) == [8, 8, 0]
      } else {
        expect report.int_at("moved_within") == movers_if_open
      }
    }
  })
}

test "of a night and a closure at the same time, one comes wholly before the other" with scenarios {
  with_server(() => {
    (ann, bo, city) = two_mayors()
    for i, use in ["homes", "street", "shops"] { build(bo, city, use, (8 + i, 0)) }
    statuses = simulate(only: [], () => tasks.map_index(3, i => match i {
      0 => try_night(ann, city).status()
      1 => try_set_closed(bo, city, (8, 0), true).status()
      else => try_set_closed(ann, city, (8, 0), false).status()
    }))

    expect statuses == [201, 204, 403] and closed_lots(ann, city) == [(8, 0)]
    newcomers = bo.get("{city}/reports").int_at("reports.0.newcomers")
    expect newcomers is 0 | 8 and occupants(bo, city, [(8, 0)]) == [newcomers]
  })
}

test "closing a lot rehouses its happy tenants, and makes room for a station" with scenarios {
  is_closed = each(true, false)
  with_server(() => {
    (ann, _, city) = one_street_city()
    build(ann, city, "homes", (1, 0))
    if not is_closed {
      expect call_night(ann, city).int_at("moved_within") == 0
      return
    }

    close(ann, city, (0, 0))
    expect closed_lots(ann, city) == [(0, 0)] and ann.get("{city}/map.svg").contains(">closed<")
    expect refusal(try_build(ann, city, "station", (0, 0))) == "409 people_live_there"

    report = call_night(ann, city)
    expect counts(report, ["moved_within", "population", "unhappy", "revenue.upkeep"])
      == [8, 8, 0, 140]
    expect report.json_at("departures") == "[]" and occupants(ann, city, [(1, 0)]) == [8]
    build_station(ann, city, (0, 0))
  })
}

test "tenants with nowhere to go stay, and look again every night" with scenarios {
  with_server(() => {
    (ann, _, city) = one_street_city()
    close(ann, city, (0, 0))
    for _ in 0..2 {
      report = call_night(ann, city)
      expect counts(report, ["population", "unhappy", "moved_within", "revenue.net"])
        == [8, 0, 0, 240]
    }

    build(ann, city, "homes", (3, 0), (4, 0))
    expect call_night(ann, city).int_at("moved_within") == 8
    expect occupants(ann, city, [(4, 0)]) == [8]
  })
}

test "tenants who are rehoused over the border left because their home was closed" with scenarios {
  with_server(() => {
    (ann, bo, city) = one_street_city()
    build(bo, city, "street", (8, 1))
    build(bo, city, "homes", (8, 0))
    for mayor in [ann, bo] { consent(mayor, city, true) }
    close(ann, city, (0, 0))

    report = call_night(ann, city)
    expect counts(report, ["population", "revenue.tax_on_residents"]) == [0, 80]
    expect report.json_at("departures")
      == `[{"reason":"home_closed","to_borough":1,"households":8}]`
    expect bo.get("{city}/reports").int_at("reports.0.moved_in") == 8
    expect occupants(ann, city, [(7, 2)]) == [8]
  })
}

test "when there are too few homes, the earlier arrivals are rehoused" with scenarios {
  with_server(() => {
    (ann, _, city) = one_street_city()
    build(ann, city, "homes", (1, 0))
    build(ann, city, "shops", (6, 2))
    set_newcomers(ann, city, 20)
    expect call_night(ann, city).int_at("newcomers") == 8
    expect occupants(ann, city, [(1, 0)]) == [8]

    build(ann, city, "homes", (4, 0))
    for at in [(0, 0), (1, 0)] { close(ann, city, at) }
    report = call_night(ann, city)
    expect counts(report, ["moved_within", "population", "newcomers"]) == [8, 16, 0]
    expect occupants(ann, city, [(0, 0), (1, 0), (4, 0)]) == [0, 8, 8]
  })
}

// ## Reasons for leaving

// Ann's only homes are at the start of a street that takes 19 minutes to reach (0, 5).
fn winding_city() -> (TestClient, Text) {
  (ann, city) = one_mayor()
  lay_street(ann, city, [(0, 1), (7, 1), (7, 4), (0, 4), (0, 5)])
  build(ann, city, "homes", (0, 0))
  (ann, city)
}

// Returns the reason of each household that the report says went to `to_borough`, which is JSON.
fn reasons(report: Reply, to_borough: Str) -> List<Text> {
  List.filled_by(report.int_at("departures.size"), i => "departures.{i}").flat_map(group => {
    expect report.json_at("{group}.to_borough") == to_borough
    List.filled(report.int_at("{group}.households"), report.text_at("{group}.reason"))
  })
}

test "households whose commute beats elsewhere's leave over the tax" with scenarios {
  with_server(() => {
    (ann, city) = winding_city()
    build(ann, city, "shops", (0, 6))
    expect call_night(ann, city).int_at("newcomers") == 8
    set_newcomers(ann, city, 0)
    set_tax(ann, city, 18)
    for night in 2..=28 {
      expect call_night(ann, city).json_at("departures") == match night {
        4 | 9 | 10 | 11 | 14 | 28 => gone_over_tax(1)
        19 => gone_over_tax(2)
        else => "[]"
      }
    }
  })
}

test "households leave over a 27-minute commute, unless the tax costs them more" with scenarios {
  (tax, last_night, over_tax) = each((15, 16, 0), (18, 8, 3))
  with_server(() => {
    (ann, city) = winding_city()
    lay_street(ann, city, [(0, 6), (0, 7), (6, 7)])
    build(ann, city, "shops", (7, 7))
    set_tax(ann, city, 0)
    expect call_night(ann, city).int_at("newcomers") == 8
    set_newcomers(ann, city, 0)
    set_tax(ann, city, tax)
    var given = List<Text>()
    for _ in 2..=last_night { given.append(reasons(call_night(ann, city), "null")) }
    expect given.size == 8 and given.count(it => it == "high_tax") == over_tax
    expect given.count(it => it == "long_commute") == 8 - over_tax
  })
}

test "those who move next door weigh their whole commute against the tax" with scenarios {
  (is_long_way_round, over_tax) = each((true, 7), (false, 3))
  with_server(() => {
    (ann, bo, city) = two_mayors()
    lay_street(ann, city, [(0, 1), (7, 1)])
    build(ann, city, "homes", (0, 0), (7, 0))
    lay_street(bo, city, [(8, 1), (15, 1)])
    build(bo, city, "factory", (8, 2), (10, 2))
    for mayor in [ann, bo] { consent(mayor, city, true) }
    set_newcomers(ann, city, 60)
    expect call_night(ann, city).int_at("newcomers") == 60
    set_newcomers(ann, city, 0)
    set_tax(ann, city, 20)
    if is_long_way_round { lay_street(bo, city, [(15, 2), (15, 4), (8, 4)]) }
    build(bo, city, "homes", if is_long_way_round { (8, 5) } else { (15, 0) })

    report = call_night(ann, city)
    expect counts(report, ["population", "moved_within"]) == [52, 4]
    given = reasons(report, "1")
    expect given.size == 8 and given.count(it => it == "high_tax") == over_tax
    expect given.count(it => it == "traffic") == 8 - over_tax
  })
}

// ## Vacant boroughs

// Returns the borough that a new member was given, and its treasury.
fn seat_of(joined: Reply, host: TestClient, city: Str) -> (Int, Int) {
  borough = joined.int_at("your_borough")
  (borough, host.get(city).int_at("boroughs.{borough}.treasury"))
}

// Bo spends his last coin on factories and resigns, and then Ann calls this many nights.
fn abandoned_city(nights: Int) -> (TestClient, Text) {
  (ann, bo, city) = two_mayors()
  expect try_build(bo, city, "factory", (8, 0), (12, 1)).int_at("treasury") == 0
  resign(bo, city)
  call_nights(ann, city, nights)
  (ann, city)
}

test "a new friend founds a borough, and one that's in debt is left for a rescuer" with scenarios {
  accept_debt = each(none, some(false))
  with_server(() => {
    (ann, city) = abandoned_city(nights: 60)
    code = invite(ann, city)
    before = ann.get(city)
    expect seat_of(try_join(sign_up("cy"), city, code, accept_debt), ann, city) == (2, 10_000)

    seen = ann.get(city)
    expect seen.json_at("boroughs.1") == before.json_at("boroughs.1")
    expect seen.json_at("boroughs.1.mayor") == "null"
      and seen.text_at("boroughs.1.name") == "bo hill"
    expect seen.int_at("boroughs.1.treasury") == -18_000 and seen.int_at("buildings.size") == 10
    expect seat_of(try_join(sign_up("di"), city, code, accept_debt: true), ann, city)
      == (1, -18_000)
  })
}

test "a treasury of 0 isn't debt" with scenarios {
  with_server(() => {
    (ann, city) = abandoned_city(nights: 0)
    code = invite(ann, city)
    expect seat_of(try_join(sign_up("cy"), city, code), ann, city) == (1, 0)
    expect seat_of(try_join(sign_up("di"), city, code, accept_debt: true), ann, city) == (2, 10_000)
  })
}

// Of Ann's six boroughs, 1 and 3 are vacant and in debt, and 4 is vacant with money.
fn city_with_no_room() -> (TestClient, Text) {
  (ann, bo, city) = two_mayors()
  code = invite(ann, city)
  (cy, di, ed, flo) = (sign_up("cy"), sign_up("di"), sign_up("ed"), sign_up("flo"))
  for friend in [cy, di, ed, flo] { join(friend, city, code) }
  build(bo, city, "factory", (8, 0), (12, 1))
  build(di, city, "factory", (8, 8), (12, 9))
  for mayor in [bo, di, ed] { resign(mayor, city) }
  call_nights(ann, city, 1)
  (ann, city)
}

test "with no room for a new borough, those in debt are taken over last" with scenarios {
  with_server(() => {
    (ann, city) = city_with_no_room()
    code = invite(ann, city)
    expect ["gus", "hal", "ivy"].map(
      name => seat_of(try_join(sign_up(name), city, code), ann, city)
    ) == [(4, 10_200), (1, -300), (3, -300)]
    expect refusal(try_join(sign_up("jo"), city, code)) == "409 city_full"
  })
}

test "someone who accepts a debt gets the first vacant borough, though another has money"
    with scenarios {
  with_server(() => {
    (ann, city) = city_with_no_room()
    joined = try_join(sign_up("gus"), city, invite(ann, city), accept_debt: true)
    expect seat_of(joined, ann, city) == (1, -300)
  })
}

test "friends who join at once each get their own borough, and only the last gets a debt"
    with scenarios {
  with_server(() => {
    (ann, city) = abandoned_city(nights: 1)
    code = invite(ann, city)
    friends = ["cy", "di", "ed", "flo", "gus"].map(name => sign_up(name))
    joined = simulate(only: [], () => tasks.map_index(4, i => try_join(friends[i], city, code)))
    expect joined.map(it => seat_of(it, ann, city)).sorted()
      == [(2, 10_000), (3, 10_000), (4, 10_000), (5, 10_000)]
    expect seat_of(try_join(friends[4], city, code), ann, city) == (1, -300)
  })
}

// ## What's hidden

// Plays ten nights in which the mayor's residents lose the way to work, and all leave. With no tax,
// and one street at all times, only the reports show afterward when that happened.
fn cut_off_residents(
  host: TestClient,
  mayor: TestClient,
  city: Str,
  x: Int,
  on_night: Int,
) -> Reply {
  for night in 0..10 {
    if night == on_night {
      build(mayor, city, "empty", (x + 1, 0))
      build(mayor, city, "street", (x + 5, 5))
    }

    call_nights(host, city, 1)
  }

  mayor.get("{city}/reports?limit=30")
}

test "no route tells a mayor what's in their neighbor's reports" with scenarios {
  set_time_limit(5m)
  side = each(0, 1)
  two_worlds.run(with_server, worlds => {
    (ann, bo, city) = two_mayors()
    (owner, neighbor) = if side == 0 { (ann, bo) } else { (bo, ann) }
    x = 8 * side
    for i, use in ["homes", "street", "shops"] { build(owner, city, use, (x + i, 0)) }

    set_tax(owner, city, 0)
    _ = worlds.secretly_either(
      owner,
      outsiders: [neighbor],
      () => cut_off_residents(ann, owner, city, x, on_night: 1),
      () => cut_off_residents(ann, owner, city, x, on_night: 3),
    )
    _ = try_consent(neighbor, city, true)  // two_worlds can't make up a crossing, or a line.
    _ = try_order(neighbor, city, (0, 0), (8, 0), 1)
    _ = try_set_closed(neighbor, city, (x, 0), true)
    worlds.also_get(["{city}/reports?limit=30"])
  })
}

test "a mayor who has resigned can't get a report or a treasury by repeating a write"
    with scenarios {
  (route, body) = each(("nights", ""), ("zoning", `{"zone":"park","from":{"x":0,"y":0}}`))
  with_server(() => {
    (ann, bo, city) = two_mayors()
    repeating = ann.with_header("idempotency-key", "k")
    expect repeating.post("{city}/{route}", body).status() < 300
    resigning = ann.with_header("idempotency-key", "bye")
    for _ in 0..2 { resign(resigning, city) }

    before = bo.get(city).body
    expect repeating.post("{city}/{route}", body).text_at("error") == "already_done"
    expect bo.get(city).body == before
  })
}

test "no route tells an outsider that a city exists" with scenarios {
  set_time_limit(5m)
  two_worlds.run(with_server, worlds => {
    (ann, eve) = (sign_up("ann"), sign_up("eve"))
    _ = found_city(eve)
    founded = worlds.secretly(owner: ann, outsiders: [eve, anonymous()], () => {
      ann.post("/cities", `{"name":"Eastwick","borough_name":"Docks"}`)
    })

    city = "/cities/{founded.text_at("id")}"
    for outsider in [eve, anonymous()] {
      _ = try_consent(outsider, city, true)
      _ = try_order(outsider, city, (0, 0), (1, 0), 1)
      _ = try_set_closed(outsider, city, (0, 0), true)
    }
  })
}

// ## Every route

// A customer is one city's mayors. The next two tests find each route by themselves.
fn set_up_customer(name: Str) -> Customer {
  (host, neighbor, leaver) = (sign_up(name), sign_up("{name}-neighbor"), sign_up("{name}-leaver"))
  city = found_city(host)
  code = invite(host, city)
  for friend in [leaver, neighbor] { join(friend, city, code) }
  lay_street(host, city, [(0, 1), (7, 1)])
  for x, use in ["homes", "shops", "factory", "park", "station"] { build(host, city, use, (x, 0)) }

  consent(host, city, true)
  order(host, city, (4, 0), (8, 0), 1)
  call_nights(host, city, 1)
  close(host, city, (0, 0))

  // The tests can't guess a password, so this shows them a deletion that would work for the host.
  password = json.object().put("password", "{name} password")
  spare = as_user("{name}-spare")
    .with_login(anonymous().post("/join", password.put("name", "{name}-spare").finish()))
  expect spare.call("DELETE", "/me", password.finish()).status() == 204
  Customer {
    people: [host, neighbor, leaver],
    leavers: [(leaver, leaver.new_request("DELETE", "{city}/mayors/me", ""))],
  }
}

test "each route keeps cities apart" with scenarios {
  set_time_limit(5m)

  // An invitation works for whoever has its code.
  access_test.run(with_server, set_up_customer, [
    :shared_input("POST /cities/:city_id/mayors", "code"),
  ])
}

test "no sequence of requests breaks a rule" (seed: request_search.Seed) with scenarios {
  request_search.run(with_server, seed, set_up_customer)
}
