// Zoning, taxes, bridges and the pace of newcomers.
import tasks
import server/scenarios { kill, start }
import ../main { with_server }
import ./readings { refusal }
import ./requests {
  build, one_mayor, try_build, try_consent, try_set_newcomers, try_set_tax, two_mayors,
}

test "each mayor zones their own land, and all of them see it" with scenarios {
  with_server(() => {
    (ann, bo, city) = two_mayors()
    expect try_build(ann, city, "street", (0, 1), (7, 1)).body == `{"cost":800,"treasury":9200}`
    expect bo.post("{city}/zoning", `{"zone":"park","from":{"x":9,"y":1}}`).status() == 200
    expect try_build(bo, city, "homes", (7, 1), (8, 1)).status() == 403
    expect try_build(bo, city, "homes", (8, 1), (24, 1)).status() == 400
    expect try_build(bo, city, "castle", (8, 1)).status() == 400

    kill()
    start([])
    expect bo.get(city).text_at("map.1") == "########.P......"
  })
}

test "a plan with a misspelled field is refused, and costs nothing" with scenarios {
  with_server(() => {
    (ann, city) = one_mayor()
    plan = `{"zone":"street","from":{"x":0,"y":1},"too":{"x":7,"y":1}}`
    expect refusal(ann.post("{city}/zoning", plan)) == "400 unknown_name"
    expect ann.get(city).int_at("boroughs.0.treasury") == 10_000
  })
}

test "two plans at once can't spend the same money" with scenarios {
  with_server(() => {
    (ann, _, city) = two_mayors()
    statuses = simulate(only: [], () => {
      tasks.map_index(2, y => try_build(ann, city, "factory", (0, y), (7, y)).status())
    })

    expect statuses.sorted() == [200, 409]
    expect ann.get(city).int_at("boroughs.0.treasury") == 2000
  })
}

test "each mayor sets their own tax, and only the host sets the pace" with scenarios {
  with_server(() => {
    (ann, bo, city) = two_mayors()
    expect try_set_tax(bo, city, 25).status() == 204
    expect try_set_tax(bo, city, -1).status() == 400
    expect try_set_newcomers(ann, city, 7).status() == 204
    expect try_set_newcomers(bo, city, 500).status() == 403

    seen = ann.get(city)
    expect seen.int_at("boroughs.0.tax_percent") == 10
      and seen.int_at("boroughs.1.tax_percent") == 25
    expect seen.int_at("newcomers_per_night") == 7
  })
}

test "a bridge opens when both sides agree, and either can close it" with scenarios {
  with_server(() => {
    (ann, bo, city) = two_mayors()
    build(ann, city, "street", (7, 1))
    for _ in 0..2 {
      expect try_consent(ann, city, true).text_at("status") == "needs_consent"
    }

    expect bo.get(city).json_at("bridges.0.agreed_by") == "[0]"
    expect try_consent(bo, city, true).text_at("status") == "needs_streets"
    build(bo, city, "street", (8, 1))
    expect ann.get(city).text_at("bridges.0.status") == "open"
    expect try_consent(ann, city, false).text_at("status") == "needs_consent"

    inland = ((1, 1), (2, 1))
    expect try_consent(ann, city, true, inland).text_at("error") == "not_a_crossing"
  })
}
