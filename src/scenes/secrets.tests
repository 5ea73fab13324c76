// What's hidden from a neighbor, an outsider and a mayor who has resigned.
import server/scenarios { Reply, TestClient, anonymous }
import server/two_worlds
import ../main { with_server }
import ./requests {
  build, call_nights, found_city, resign, set_tax, sign_up, try_consent, try_order, try_set_closed,
  two_mayors,
}

// Plays ten nights in which the mayor's residents lose the way to work, and all leave. With no tax,
// and one street at all times, only the reports show afterward when that happened.
fn cut_off_residents(
  host: TestClient,
  mayor: TestClient,
  city: Str,
  x: Int,
  on_night: Int,
) -> Reply {
  for night in 0..10 {
    if night == on_night {
      build(mayor, city, "empty", (x + 1, 0))
      build(mayor, city, "street", (x + 5, 5))
    }

    call_nights(host, city, 1)
  }

  mayor.get("{city}/reports?limit=30")
}

test "no route tells a mayor what's in their neighbor's reports" with scenarios {
  set_time_limit(5m)
  side = each(0, 1)
  two_worlds.run(with_server, worlds => {
    (ann, bo, city) = two_mayors()
    (owner, neighbor) = if side == 0 { (ann, bo) } else { (bo, ann) }
    x = 8 * side
    for i, use in ["homes", "street", "shops"] { build(owner, city, use, (x + i, 0)) }

    set_tax(owner, city, 0)
    _ = worlds.secretly_either(
      owner,
      outsiders: [neighbor],
      () => cut_off_residents(ann, owner, city, x, on_night: 1),
      () => cut_off_residents(ann, owner, city, x, on_night: 3),
    )
    _ = try_consent(neighbor, city, true)  // two_worlds can't make up a crossing, or a line.
    _ = try_order(neighbor, city, (0, 0), (8, 0), 1)
    _ = try_set_closed(neighbor, city, (x, 0), true)
    worlds.also_get(["{city}/reports?limit=30"])
  })
}

test "a mayor who has resigned can't get a report or a treasury by repeating a write"
    with scenarios {
  (route, body) = each(("nights", ""), ("zoning", `{"zone":"park","from":{"x":0,"y":0}}`))
  with_server(() => {
    (ann, bo, city) = two_mayors()
    repeating = ann.with_header("idempotency-key", "k")
    expect repeating.post("{city}/{route}", body).status() < 300
    resigning = ann.with_header("idempotency-key", "bye")
    for _ in 0..2 { resign(resigning, city) }

    before = bo.get(city).body
    expect repeating.post("{city}/{route}", body).text_at("error") == "already_done"
    expect bo.get(city).body == before
  })
}

test "no route tells an outsider that a city exists" with scenarios {
  set_time_limit(5m)
  two_worlds.run(with_server, worlds => {
    (ann, eve) = (sign_up("ann"), sign_up("eve"))
    _ = found_city(eve)
    founded = worlds.secretly(owner: ann, outsiders: [eve, anonymous()], () => {
      ann.post("/cities", `{"name":"Eastwick","borough_name":"Docks"}`)
    })

    city = "/cities/{founded.text_at("id")}"
    for outsider in [eve, anonymous()] {
      _ = try_consent(outsider, city, true)
      _ = try_order(outsider, city, (0, 0), (1, 0), 1)
      _ = try_set_closed(outsider, city, (0, 0), true)
    }
  })
}
