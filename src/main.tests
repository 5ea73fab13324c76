// A scene runs the real server on a simulated network, disk and clock. The two here try every
// route, and the rest are in scenes/, by subject.
import json
import server/access_test { Customer }
import server/request_search
import server/scenarios { anonymous, as_user }
import ./scenes/requests {
  build, call_nights, close, consent, found_city, invite, join, lay_street, order, sign_up,
}

pub fn with_server(scene: fn()) { scenarios.run(main, scene) }

// A customer is one city's mayors. The next two tests find each route by themselves.
fn set_up_customer(name: Str) -> Customer {
  (host, neighbor, leaver) = (sign_up(name), sign_up("{name}-neighbor"), sign_up("{name}-leaver"))
  city = found_city(host)
  code = invite(host, city)
  for friend in [leaver, neighbor] { join(friend, city, code) }
  lay_street(host, city, [(0, 1), (7, 1)])
  for x, use in ["homes", "shops", "factory", "park", "station"] { build(host, city, use, (x, 0)) }

  consent(host, city, true)
  order(host, city, (4, 0), (8, 0), 1)
  call_nights(host, city, 1)
  close(host, city, (0, 0))

  // The tests can't guess a password, so this shows them a deletion that would work for the host.
  password = json.object().put("password", "{name} password")
  spare = as_user("{name}-spare")
    .with_login(anonymous().post("/join", password.put("name", "{name}-spare").finish()))
  expect spare.call("DELETE", "/me", password.finish()).status() == 204
  Customer {
    people: [host, neighbor, leaver],
    leavers: [(leaver, leaver.new_request("DELETE", "{city}/mayors/me", ""))],
  }
}

test "each route keeps cities apart" with scenarios {
  set_time_limit(5m)

  // An invitation works for whoever has its code.
  access_test.run(with_server, set_up_customer, [
    :shared_input("POST /cities/:city_id/mayors", "code"),
  ])
}

test "no sequence of requests breaks a rule" (seed: request_search.Seed) with scenarios {
  request_search.run(with_server, seed, set_up_customer)
}
