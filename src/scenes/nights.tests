// Midnights, and the host's extra nights.
import random
import tasks
import server/scenarios { day, kill, start, wait }
import ../main { with_server }
import ./requests { call_night, call_nights, found_city, try_build, try_night, two_mayors }

test "a night passes at each midnight, and those that the server missed catch up" with scenarios {
  with_server(() => {
    (ann, _, city) = two_mayors()
    expect ann.get(city).text_at("next_midnight") == "2027-03-02T00:00:00.000Z"
    wait(14h)
    expect ann.get(city).int_at("nights") == 0
    wait(1h + 1m)
    expect ann.get(city).int_at("nights") == 1

    kill()
    wait(day * 3)
    start([])
    wait(1m)
    expect ann.get(city).int_at("nights") == 4
      and ann.get("{city}/reports").int_at("reports.0.night") == 4
  })
}

test "a full disk only delays a midnight, and a clock that's set back doesn't repeat it"
    with scenarios {
  with_server(() => {
    (ann, _, city) = two_mayors()
    wait(15h - 1m)
    scenarios.set_disk_fault(:full)
    wait(5m)
    expect ann.get(city).int_at("nights") == 0
    scenarios.set_disk_fault(:ok)
    wait(5m)
    expect ann.get(city).int_at("nights") == 1

    scenarios.move_clock(-1h)
    wait(2h)
    expect ann.get(city).int_at("nights") == 1
    wait(day)
    expect ann.get(city).int_at("nights") == 2
  })
}

test "whatever fails, a midnight and a retried extra night each happen once" with scenarios {
  set_time_limit(5m)
  with_server(() => {
    (ann, _, city) = two_mayors()
    retrying = ann.with_header("idempotency-key", "k")
    wait(15h - 1m)
    simulate(() => {
      _ = try_night(retrying, city)
      wait(2m)
    })

    wait(5m)
    expect try_night(retrying, city).status() == 201
    seen = ann.get(city)
    expect seen.int_at("nights") == 2 and seen.int_at("boroughs.0.treasury") == 10_400
    expect ann.get("{city}/reports?limit=30").int_at("reports.size") == 2
  })
}

test "a night and a mayor's plan at the same time are both kept" with scenarios {
  with_server(() => {
    (ann, bo, city) = two_mayors()
    simulate(only: [], () => {
      _ = tasks.map_index(2, i => if i == 0 {
        try_night(ann, city)
      } else {
        try_build(bo, city, "park", (8, 0))
      })
    })

    net = bo.get("{city}/reports").int_at("reports.0.revenue.net")
    expect bo.get(city).int_at("boroughs.1.treasury") == 10_000 - 500 + net
  })
}

test "a host can call 60 nights a minute, and the last 30 reports are kept" with scenarios {
  with_server(() => {
    (ann, _, city) = two_mayors()
    call_nights(ann, city, 60)
    expect try_night(ann, city).status() == 429
    expect ann.get("{city}/reports?limit=30").int_at("reports.29.night") == 31
  })
}

test "retrying one night doesn't use up the host's 60" with scenarios {
  with_server(() => {
    (ann, _, city) = two_mayors()
    retrying = ann.with_header("idempotency-key", "k")
    for _ in 0..60 { expect call_night(retrying, city).int_at("night") == 1 }

    expect try_night(ann, city).status() == 201
  })
}

test "calls that are refused for a blank key don't use up the host's 60" with scenarios {
  with_server(() => {
    (ann, _, city) = two_mayors()
    blank_key = ann.with_header("idempotency-key", " ")
    for _ in 0..60 {
      expect try_night(blank_key, city).text_at("error") == "odd_key"
    }

    expect try_night(ann, city).status() == 201
  })
}

test "whatever else a host sends, they get 60 nights, and a retry gets its night" with scenarios {
  var rng = random.new(each(0..3))
  with_server(() => {
    (ann, bo, anns_city) = two_mayors()
    city = found_city(bo)
    var passed = 0, refused = 0
    while refused < 5 {
      first_try = try_night(bo.with_header("idempotency-key", "{passed + 1}"), city)
      if passed < 60 {
        passed += 1
        expect first_try.int_at("night") == passed
      } else {
        refused += 1
        expect first_try.text_at("error") == "too_many_nights"
      }

      night = 1 + rng.below(passed)
      retrying = bo.with_header("idempotency-key", "{night}")
      match rng.below(4) {
        0 => expect call_night(retrying, city).int_at("night") == night
        1 => expect try_night(retrying, anns_city).text_at("error") == "key_reused"
        2 => expect try_night(bo, anns_city).status() == if passed < 60 { 403 } else { 429 }
        else => expect try_night(bo, "/cities/none").status() == if passed < 60 { 404 } else { 429 }
      }
    }

    expect call_night(bo.with_header("idempotency-key", "60"), city).int_at("night") == 60
    expect try_night(ann, anns_city).status() == 201
    wait(1m)
    expect call_night(bo, city).int_at("night") == 61
  })
}

test "a call takes one of the host's 60 exactly when it passes a night" with scenarios {
  // An empty key sends no header.
  (key, target, body) = (each("", " ", "k"), each(0..3), each("", "\{"))
  with_server(() => {
    (ann, bo, anns_city) = two_mayors()
    city = found_city(bo)
    path = [city, anns_city, "/cities/none"][target]
    for _ in 0..2 {
      _ = bo.with_header("idempotency-key", key).post("{path}/nights", body)
    }

    for _ in 0..61 { _ = try_night(bo, city) }
    expect bo.get(city).int_at("nights") == 60 and ann.get(anns_city).int_at("nights") == 0
  })
}

test "nights that are called at once can't pass the limit" with scenarios {
  with_server(() => {
    (ann, _, city) = two_mayors()
    call_nights(ann, city, 57)
    statuses = tasks.map_index(6, _ => try_night(ann, city).status())
    expect statuses.sorted() == [201, 201, 201, 429, 429, 429]
  })
}
