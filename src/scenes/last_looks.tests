// The last look of a household that's about to leave the city.
import server/scenarios { TestClient }
import ../main { with_server }
import ./readings { cars_on_bridge, counts, gone_over_tax, occupants }
import ./requests { build, call_night, consent, lay_street, set_newcomers, set_tax, two_mayors }

// Sixteen households live in Ann's borough and work at Bo's factory, and no more will come.
fn sixteen_commuters() -> (TestClient, TestClient, Text) {
  (ann, bo, city) = two_mayors()
  lay_street(ann, city, [(0, 1), (7, 1)])
  build(ann, city, "homes", (6, 0), (7, 0))
  lay_street(bo, city, [(8, 1), (10, 1)])
  build(bo, city, "factory", (10, 2))
  for mayor in [ann, bo] { consent(mayor, city, true) }
  expect call_night(ann, city).int_at("newcomers") == 16
  set_newcomers(ann, city, 0)
  (ann, bo, city)
}

test "free jobs keep the households that a neighbor's tax would drive out" with scenarios {
  with_server(() => {
    (ann, bo, city) = sixteen_commuters()
    build(ann, city, "shops", (4, 2), (5, 2))
    set_tax(bo, city, 100)
    second = call_night(ann, city)
    expect counts(second, ["population", "unhappy", "moved_within", "moved_in"]) == [16, 5, 0, 0]
    expect second.json_at("departures") == "[]"
    expect occupants(ann, city, [(4, 2), (5, 2), (10, 2)]) == [3, 8, 5]

    // They first pay and drive for their new jobs on the next night.
    taxes = ["revenue.tax_on_residents", "revenue.tax_on_workers"]
    expect counts(second, taxes) == [186, 30] and cars_on_bridge(second) == 13
    expect bo.get("{city}/reports").int_at("reports.0.revenue.tax_on_workers") == 1560

    third = call_night(ann, city)
    expect counts(third, ["population", "unhappy", "moved_within"]) == [16, 0, 0]
    expect counts(third, taxes) == [168, 120] and cars_on_bridge(third) == 4
    expect occupants(ann, city, [(10, 2)]) == [0]
  })
}

test "when there are too few free jobs, the earlier arrivals get them" with scenarios {
  with_server(() => {
    (ann, bo, city) = sixteen_commuters()
    build(ann, city, "shops", (5, 2))
    set_tax(bo, city, 100)
    report = call_night(ann, city)
    expect counts(report, ["population", "moved_within"]) == [13, 0]
    expect report.json_at("departures") == gone_over_tax(3)
    expect occupants(ann, city, [(5, 2), (10, 2), (7, 0), (6, 0)]) == [8, 5, 8, 5]
  })
}

test "a free job that's worse than elsewhere keeps nobody" with scenarios {
  with_server(() => {
    (ann, bo, city) = sixteen_commuters()
    build(ann, city, "shops", (4, 2), (5, 2))
    set_tax(ann, city, 40)
    set_tax(bo, city, 100)
    report = call_night(ann, city)
    expect report.int_at("population") == 4 and report.json_at("departures") == gone_over_tax(12)
    expect occupants(ann, city, [(4, 2), (5, 2), (10, 2)]) == [0, 3, 1]
  })
}

test "a household that isn't about to leave waits for its night to change jobs" with scenarios {
  with_server(() => {
    (ann, bo, city) = sixteen_commuters()
    build(ann, city, "shops", (4, 2), (5, 2))
    set_tax(bo, city, 40)
    report = call_night(ann, city)
    expect counts(report, ["population", "unhappy"]) == [16, 13]
    expect report.json_at("departures") == "[]"
    expect occupants(ann, city, [(5, 2), (10, 2)]) == [3, 13]
  })
}

test "a better home wins over staying with another job" with scenarios {
  with_server(() => {
    (ann, bo, city) = sixteen_commuters()
    build(ann, city, "shops", (4, 2), (5, 2))
    build(ann, city, "homes", (5, 0))
    set_tax(bo, city, 100)
    report = call_night(ann, city)
    expect counts(report, ["population", "moved_within"]) == [16, 8]
    expect report.json_at("departures") == "[]"
    expect occupants(ann, city, [(5, 0), (6, 0), (7, 0)]) == [8, 4, 4]
  })
}

test "nobody moves house just to change jobs in their last look" with scenarios {
  with_server(() => {
    (ann, bo, city) = sixteen_commuters()
    build(ann, city, "shops", (5, 2), (7, 2))
    build(ann, city, "homes", (5, 0))
    set_tax(bo, city, 100)
    report = call_night(ann, city)
    expect counts(report, ["population", "moved_within"]) == [16, 0]
    expect report.json_at("departures") == "[]"
    expect occupants(ann, city, [(5, 0), (5, 2), (6, 2), (7, 2), (10, 2)]) == [0, 0, 6, 5, 5]
  })
}
