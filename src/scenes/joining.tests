// Founding a city, joining it and resigning from it.
import json
import tasks
import server/scenarios { Reply, TestClient, anonymous, wait }
import ../main { with_server }
import ./readings { refusal }
import ./requests {
  build, call_nights, delete_account, found_city, invite, join, log_in, one_mayor, resign, sign_up,
  try_build, try_found_city, try_join, two_mayors,
}

test "founding a city takes an account and two names" with scenarios {
  with_server(() => {
    body = `{"name":"Eastwick","borough_name":"Docks"}`
    expect anonymous().post("/cities", body).status() == 401
    ann = sign_up("ann")
    expect ann.post("/cities", `{"name":" ","borough_name":"Docks"}`).status() == 400
    expect ann.post("/cities", `{"name":"a\u0001","borough_name":"Docks"}`).status() == 400
    expect ann.post("/cities", body).int_at("your_borough") == 0
  })
}

test "only the host's latest code lets someone in" with scenarios {
  with_server(() => {
    (ann, bo, city) = two_mayors()
    cy = sign_up("cy")
    expect bo.post("{city}/invitation", "").status() == 403
    (replaced, latest) = (invite(ann, city), invite(ann, city))
    expect try_join(cy, city, replaced).status() == 404 and cy.get(city).status() == 404
    expect try_join(bo, city, latest).text_at("error") == "already_a_mayor"

    expect ann.delete("{city}/invitation").status() == 204
    expect try_join(cy, city, latest).status() == 404
    expect try_join(cy, city, invite(ann, city)).status() == 201
    expect cy.get(city).text_at("boroughs.2.mayor") == "cy"
    expect cy.get("/cities").text_at("cities.0.name") == "ann city"
  })
}

test "another mayor can't end the host's invitation" with scenarios {
  with_server(() => {
    (ann, bo, city) = two_mayors()
    code = invite(ann, city)
    expect bo.delete("{city}/invitation").text_at("error") == "not_host"
    expect try_join(sign_up("cy"), city, code).status() == 201
  })
}

test "when two friends race for the last borough, one gets it" with scenarios {
  with_server(() => {
    (ann, _, city) = two_mayors()
    code = invite(ann, city)
    for name in ["cy", "di", "ed"] { join(sign_up(name), city, code) }
    late = [sign_up("flo"), sign_up("gus")]
    statuses =
      simulate(only: [], () => tasks.map_index(2, i => try_join(late[i], city, code).status()))
    expect statuses.sorted() == [201, 409]
    expect ann.get(city).int_at("boroughs.size") == 6
  })
}

test "a host who leaves hands the city on, and the next to join takes their borough"
    with scenarios {
  with_server(() => {
    (ann, bo, city) = two_mayors()
    old_code = invite(ann, city)
    resign(ann, city)
    expect ann.get(city).status() == 404 and try_join(ann, city, old_code).status() == 404
    expect bo.get(city).int_at("host_borough") == 1
    expect try_join(sign_up("cy"), city, invite(bo, city)).int_at("your_borough") == 0

    delete_account(bo)
    wait(1m)
    seen = log_in("cy").get(city)
    expect seen.json_at("boroughs.1.mayor") == "null" and seen.int_at("host_borough") == 0
  })
}

test "nobody can take over a city as its last mayor's account is deleted" with scenarios {
  with_server(() => {
    (ann, eve) = (sign_up("ann"), sign_up("eve"))
    city = found_city(ann)
    code = invite(ann, city)
    status = simulate(only: [], () => {
      delete_account(ann)
      try_join(eve, city, code).status()
    })

    expect status == 404
  })
}

test "however a mayor leaves, the code stops working at once, and a new one works" with scenarios {
  (side, deletes_account) = (each(0, 1), each(true, false))
  with_server(() => {
    (ann, bo, city) = two_mayors()
    (leaver, stayer) = if side == 0 { (ann, bo) } else { (bo, ann) }
    (cy, code) = (sign_up("cy"), invite(ann, city))
    status = simulate(only: [], () => {
      if deletes_account { delete_account(leaver) } else { resign(leaver, city) }
      try_join(cy, city, code).status()
    })

    expect status == 404
    wait(1m)
    expect try_join(cy, city, invite(stayer, city)).int_at("your_borough") == side
  })
}

test "a mayor of 20 cities has to resign from one to found or join another" with scenarios {
  with_server(() => {
    (ann, city) = one_mayor()
    (bo, code) = (sign_up("bo"), invite(ann, city))
    bos_cities = List.filled_by(20, _ => found_city(bo))
    expect try_found_city(bo).status() == 409 and try_join(bo, city, code).status() == 409
    expect ann.get(city).int_at("boroughs.size") == 1

    resign(bo, bos_cities[0])
    expect bo.get(bos_cities[0]).status() == 404 and bo.get("/cities").int_at("cities.size") == 19
    expect try_join(bo, city, code).int_at("your_borough") == 1
  })
}

// ## Vacant boroughs

// Returns the borough that a new member was given, and its treasury.
fn seat_of(joined: Reply, host: TestClient, city: Str) -> (Int, Int) {
  borough = joined.int_at("your_borough")
  (borough, host.get(city).int_at("boroughs.{borough}.treasury"))
}

// Bo spends his last coin on factories and resigns, and then Ann calls this many nights.
fn abandoned_city(nights: Int) -> (TestClient, Text) {
  (ann, bo, city) = two_mayors()
  expect try_build(bo, city, "factory", (8, 0), (12, 1)).int_at("treasury") == 0
  resign(bo, city)
  call_nights(ann, city, nights)
  (ann, city)
}

test "a new friend founds a borough, and one that's in debt is left for a rescuer" with scenarios {
  accept_debt = each(none, some(false))
  with_server(() => {
    (ann, city) = abandoned_city(nights: 60)
    code = invite(ann, city)
    before = ann.get(city)
    expect seat_of(try_join(sign_up("cy"), city, code, accept_debt), ann, city) == (2, 10_000)

    seen = ann.get(city)
    expect seen.json_at("boroughs.1") == before.json_at("boroughs.1")
    expect seen.json_at("boroughs.1.mayor") == "null"
      and seen.text_at("boroughs.1.name") == "bo hill"
    expect seen.int_at("boroughs.1.treasury") == -18_000 and seen.int_at("buildings.size") == 10
    expect seat_of(try_join(sign_up("di"), city, code, accept_debt: true), ann, city)
      == (1, -18_000)
  })
}

test "a treasury of 0 isn't debt" with scenarios {
  with_server(() => {
    (ann, city) = abandoned_city(nights: 0)
    code = invite(ann, city)
    expect seat_of(try_join(sign_up("cy"), city, code), ann, city) == (1, 0)
    expect seat_of(try_join(sign_up("di"), city, code, accept_debt: true), ann, city) == (2, 10_000)
  })
}

test "a mayor who's invited back leaves their debt behind" with scenarios {
  with_server(() => {
    (ann, bo, city) = two_mayors()
    build(bo, city, "factory", (8, 0), (12, 1))
    call_nights(ann, city, 1)
    resign(bo, city)
    code = invite(ann, city)
    body = json.object().put("code", code).put("borough_name", "Hill").put("accept_debt", "yes")
    expect refusal(bo.post("{city}/mayors", body.finish())) == "400 bad_request"

    expect seat_of(try_join(bo, city, code), ann, city) == (2, 10_000)
    expect bo.get("{city}/reports").json_at("reports") == "[]"
    seen = ann.get(city)
    expect seen.json_at("boroughs.1.mayor") == "null" and seen.int_at("boroughs.1.treasury") == -300
  })
}

// Of Ann's six boroughs, 1 and 3 are vacant and in debt, and 4 is vacant with money.
fn city_with_no_room() -> (TestClient, Text) {
  (ann, bo, city) = two_mayors()
  code = invite(ann, city)
  (cy, di, ed, flo) = (sign_up("cy"), sign_up("di"), sign_up("ed"), sign_up("flo"))
  for friend in [cy, di, ed, flo] { join(friend, city, code) }
  build(bo, city, "factory", (8, 0), (12, 1))
  build(di, city, "factory", (8, 8), (12, 9))
  for mayor in [bo, di, ed] { resign(mayor, city) }
  call_nights(ann, city, 1)
  (ann, city)
}

test "with no room for a new borough, those in debt are taken over last" with scenarios {
  with_server(() => {
    (ann, city) = city_with_no_room()
    code = invite(ann, city)
    expect ["gus", "hal", "ivy"].map(
      name => seat_of(try_join(sign_up(name), city, code), ann, city)
    ) == [(4, 10_200), (1, -300), (3, -300)]
    expect refusal(try_join(sign_up("jo"), city, code)) == "409 city_full"
  })
}

test "someone who accepts a debt gets the first vacant borough, though another has money"
    with scenarios {
  with_server(() => {
    (ann, city) = city_with_no_room()
    joined = try_join(sign_up("gus"), city, invite(ann, city), accept_debt: true)
    expect seat_of(joined, ann, city) == (1, -300)
  })
}

test "friends who join at once each get their own borough, and only the last gets a debt"
    with scenarios {
  with_server(() => {
    (ann, city) = abandoned_city(nights: 1)
    code = invite(ann, city)
    friends = ["cy", "di", "ed", "flo", "gus"].map(name => sign_up(name))
    joined = simulate(only: [], () => tasks.map_index(4, i => try_join(friends[i], city, code)))
    expect joined.map(it => seat_of(it, ann, city)).sorted()
      == [(2, 10_000), (3, 10_000), (4, 10_000), (5, 10_000)]
    expect seat_of(try_join(friends[4], city, code), ann, city) == (1, -300)
  })
}
