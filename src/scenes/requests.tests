// The requests that scenes send. Each helper fails its test if the server refuses, apart from those
// named `try_`, which leave the reply to the test.
import json
import server/scenarios { Reply, TestClient, anonymous, as_user }

// ## Accounts

fn credentials(name: Str) -> Text { "name={name}&password={name}+password" }

pub fn sign_up(name: Str) -> TestClient {
  as_user(name).with_login(anonymous().post("/join", credentials(name), :form))
}

pub fn try_log_in(name: Str) -> Reply { anonymous().post("/login", credentials(name), :form) }

pub fn log_in(name: Str) -> TestClient { as_user(name).with_login(try_log_in(name)) }

pub fn delete_account(member: TestClient) {
  body = json.object().put("password", "{member.name} password").finish()
  expect member.call("DELETE", "/me", body).status() == 204
}

// ## Founding, joining and resigning

pub fn try_found_city(host: TestClient) -> Reply {
  body = json.object().put("name", "{host.name} city").put("borough_name", "{host.name} docks")
  host.post("/cities", body.finish())
}

// Returns the new city's path, which the other helpers take as `city`.
pub fn found_city(host: TestClient) -> Text { "/cities/{try_found_city(host).text_at("id")}" }

// Returns the code.
pub fn invite(host: TestClient, city: Str) -> Text {
  host.post("{city}/invitation", "").text_at("code")
}

pub fn try_join(friend: TestClient, city: Str, code: Str, accept_debt: Bool? = none) -> Reply {
  var body = json.object().put("code", code).put("borough_name", "{friend.name} hill")
  if accept_debt is some(answer) { body = body.put("accept_debt", answer) }
  friend.post("{city}/mayors", body.finish())
}

pub fn join(friend: TestClient, city: Str, code: Str) {
  expect try_join(friend, city, code).status() == 201
}

pub fn resign(mayor: TestClient, city: Str) {
  expect mayor.delete("{city}/mayors/me").status() == 204
}

// Ann hosts a city of one borough.
pub fn one_mayor() -> (TestClient, Text) {
  ann = sign_up("ann")
  city = found_city(ann)
  (ann, city)
}

// Ann hosts the city, and Bo governs the borough to the east of hers.
pub fn two_mayors() -> (TestClient, TestClient, Text) {
  (ann, city) = one_mayor()
  bo = sign_up("bo")
  expect try_join(bo, city, invite(ann, city)).int_at("your_borough") == 1
  (ann, bo, city)
}

// ## Governing

// A lot's x and y.
pub type At = (Int, Int)

// Returns the lot as JSON.
pub fn point(at: At) -> Text { "\{\"x\":{at.0},\"y\":{at.1}}" }

fn ends(from: At, to: At) -> Text { "\"from\":{point(from)},\"to\":{point(to)}" }

// Zones one lot, or a rectangle.
pub fn try_build(mayor: TestClient, city: Str, zone: Str, from: At, to: At? = none) -> Reply {
  mayor.post("{city}/zoning", "\{\"zone\":\"{zone}\",{ends(from, to else from)}}")
}

pub fn build(mayor: TestClient, city: Str, zone: Str, from: At, to: At? = none) {
  expect try_build(mayor, city, zone, from, to).status() == 200
}

pub fn build_station(mayor: TestClient, city: Str, at: At) {
  expect try_build(mayor, city, "station", at).int_at("cost") == 2000
}

// Zones a street from each of these corners to the next.
pub fn lay_street(mayor: TestClient, city: Str, corners: [At]) {
  for i in 1..corners.size { build(mayor, city, "street", corners[i - 1], corners[i]) }
}

pub fn try_set_tax(mayor: TestClient, city: Str, percent: Int) -> Reply {
  mayor.put("{city}/tax", json.object().put("percent", percent).finish())
}

pub fn set_tax(mayor: TestClient, city: Str, percent: Int) {
  expect try_set_tax(mayor, city, percent).status() == 204
}

// Most scenes have just this bridge, between boroughs 0 and 1.
const usual_bridge: (At, At) = ((7, 1), (8, 1))

pub fn try_consent(
  mayor: TestClient,
  city: Str,
  is_given: Bool,
  bridge: (At, At) = usual_bridge,
) -> Reply {
  mayor.put("{city}/bridges", "\{{ends(bridge.0, bridge.1)},\"consent\":{is_given}}")
}

pub fn consent(mayor: TestClient, city: Str, is_given: Bool, bridge: (At, At) = usual_bridge) {
  expect try_consent(mayor, city, is_given, bridge).status() == 200
}

pub fn try_order(mayor: TestClient, city: Str, from: At, to: At, trains: Int) -> Reply {
  mayor.put("{city}/lines", "\{{ends(from, to)},\"trains\":{trains}}")
}

pub fn order(mayor: TestClient, city: Str, from: At, to: At, trains: Int) {
  expect try_order(mayor, city, from, to, trains).status() == 200
}

pub fn try_set_closed(mayor: TestClient, city: Str, at: At, is_closed: Bool) -> Reply {
  mayor.put("{city}/closures", "\{\"at\":{point(at)},\"closed\":{is_closed}}")
}

pub fn close(mayor: TestClient, city: Str, at: At) {
  expect try_set_closed(mayor, city, at, true).status() == 204
}

pub fn reopen(mayor: TestClient, city: Str, at: At) {
  expect try_set_closed(mayor, city, at, false).status() == 204
}

// ## Nights

pub fn try_set_newcomers(mayor: TestClient, city: Str, per_night: Int) -> Reply {
  mayor.put("{city}/newcomers", json.object().put("per_night", per_night).finish())
}

pub fn set_newcomers(host: TestClient, city: Str, per_night: Int) {
  expect try_set_newcomers(host, city, per_night).status() == 204
}

pub fn try_night(mayor: TestClient, city: Str) -> Reply { mayor.post("{city}/nights", "") }

// Returns the host's report.
pub fn call_night(host: TestClient, city: Str) -> Reply {
  report = try_night(host, city)
  expect report.status() == 201
  report
}

pub fn call_nights(host: TestClient, city: Str, count: Int) {
  for _ in 0..count { _ = call_night(host, city) }
}
