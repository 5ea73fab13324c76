// The reasons that households give for leaving.
import server/scenarios { Reply, TestClient }
import ../main { with_server }
import ./readings { counts, gone_over_tax }
import ./requests {
  build, call_night, consent, lay_street, one_mayor, set_newcomers, set_tax, two_mayors,
}

// Ann's only homes are at the start of a street that takes 19 minutes to reach (0, 5).
fn winding_city() -> (TestClient, Text) {
  (ann, city) = one_mayor()
  lay_street(ann, city, [(0, 1), (7, 1), (7, 4), (0, 4), (0, 5)])
  build(ann, city, "homes", (0, 0))
  (ann, city)
}

// Returns the reason of each household that the report says went to `to_borough`, which is JSON.
fn reasons(report: Reply, to_borough: Str) -> List<Text> {
  List.filled_by(report.int_at("departures.size"), i => "departures.{i}").flat_map(group => {
    expect report.json_at("{group}.to_borough") == to_borough
    List.filled(report.int_at("{group}.households"), report.text_at("{group}.reason"))
  })
}

test "households whose commute beats elsewhere's leave over the tax" with scenarios {
  with_server(() => {
    (ann, city) = winding_city()
    build(ann, city, "shops", (0, 6))
    expect call_night(ann, city).int_at("newcomers") == 8
    set_newcomers(ann, city, 0)
    set_tax(ann, city, 18)
    for night in 2..=28 {
      expect call_night(ann, city).json_at("departures") == match night {
        4 | 9 | 10 | 11 | 14 | 28 => gone_over_tax(1)
        19 => gone_over_tax(2)
        else => "[]"
      }
    }
  })
}

test "households leave over a 27-minute commute, unless the tax costs them more" with scenarios {
  (tax, last_night, over_tax) = each((15, 16, 0), (18, 8, 3))
  with_server(() => {
    (ann, city) = winding_city()
    lay_street(ann, city, [(0, 6), (0, 7), (6, 7)])
    build(ann, city, "shops", (7, 7))
    set_tax(ann, city, 0)
    expect call_night(ann, city).int_at("newcomers") == 8
    set_newcomers(ann, city, 0)
    set_tax(ann, city, tax)
    var given = List<Text>()
    for _ in 2..=last_night { given.append(reasons(call_night(ann, city), "null")) }
    expect given.size == 8 and given.count(it => it == "high_tax") == over_tax
    expect given.count(it => it == "long_commute") == 8 - over_tax
  })
}

test "those who move next door weigh their whole commute against the tax" with scenarios {
  (is_long_way_round, over_tax) = each((true, 7), (false, 3))
  with_server(() => {
    (ann, bo, city) = two_mayors()
    lay_street(ann, city, [(0, 1), (7, 1)])
    build(ann, city, "homes", (0, 0), (7, 0))
    lay_street(bo, city, [(8, 1), (15, 1)])
    build(bo, city, "factory", (8, 2), (10, 2))
    for mayor in [ann, bo] { consent(mayor, city, true) }
    set_newcomers(ann, city, 60)
    expect call_night(ann, city).int_at("newcomers") == 60
    set_newcomers(ann, city, 0)
    set_tax(ann, city, 20)
    if is_long_way_round { lay_street(bo, city, [(15, 2), (15, 4), (8, 4)]) }
    build(bo, city, "homes", if is_long_way_round { (8, 5) } else { (15, 0) })

    report = call_night(ann, city)
    expect counts(report, ["population", "moved_within"]) == [52, 4]
    given = reasons(report, "1")
    expect given.size == 8 and given.count(it => it == "high_tax") == over_tax
    expect given.count(it => it == "traffic") == 8 - over_tax
  })
}

test "factories that no street reaches still smoke households out" with scenarios {
  with_server(() => {
    (ann, city) = one_mayor()
    lay_street(ann, city, [(0, 4), (7, 4)])
    build(ann, city, "homes", (0, 3))
    build(ann, city, "shops", (7, 5))
    expect call_night(ann, city).int_at("newcomers") == 8
    set_newcomers(ann, city, 0)
    for at in [(0, 1), (0, 2), (1, 2)] { build(ann, city, "factory", at) }
    for night in 2..=10 {
      report = call_night(ann, city)
      expect reasons(report, "null") == if night is 4 | 5 { ["smoke"] } else { [] }
      if night == 10 { expect counts(report, ["population", "unhappy"]) == [6, 6] }
    }
  })
}

test "households move next door for its parks, or for its pay" with scenarios {
  reason = each("few_parks", "low_pay")
  with_server(() => {
    (ann, bo, city) = two_mayors()
    for x, use in ["homes", "street", "shops"] { build(ann, city, use, (x, 0)) }
    expect call_night(ann, city).int_at("newcomers") == 8
    set_newcomers(ann, city, 0)
    for mayor in [ann, bo] { set_tax(mayor, city, 22) }
    build(bo, city, "homes", (8, 0))
    lay_street(bo, city, [(9, 0), (11, 0)])
    if reason == "few_parks" {
      build(bo, city, "shops", (9, 1))
      build(bo, city, "park", (8, 1), (8, 2))
    } else {
      build(bo, city, "factory", (12, 0))
    }

    for households in [1, 1, 1, 2, 0] {
      expect reasons(call_night(ann, city), "1") == List<Text>.filled(households, reason)
    }
  })
}
