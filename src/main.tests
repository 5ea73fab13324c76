// These tests run the real server on a simulated network, disk and clock.
import json
import server/access_test { Customer }
import server/request_search
import server/scenarios { Reply, TestClient, anonymous, as_user, day, kill, start, wait }

fn with_server(scenario: fn()) { scenarios.run(main, scenario) }

fn sign_up(name: Str) -> TestClient {
  as_user(name).with_login(anonymous().post("/join", "name={name}&password={name}+password", :form))
}

fn log_in(name: Str) -> TestClient {
  as_user(name)
    .with_login(anonymous().post("/login", "name={name}&password={name}+password", :form))
}

// Returns the new city's path.
fn found_city(host: TestClient) -> Text {
  body = json.object().put("name", "{host.name} city").put("borough_name", "{host.name} docks")
  "/cities/{host.post("/cities", body.finish()).text_at("id")}"
}

test "founding a city takes an account and two names" with scenarios {
  with_server(() => {
    body = `{"name":"Eastwick","borough_name":"Docks"}`
    expect anonymous().post("/cities", body).status() == 401
    ann = sign_up("ann")
    expect ann.post("/cities", `{"name":" ","borough_name":"Docks"}`).status() == 400
    expect ann.post("/cities", body).int_at("your_borough") == 0
  })
}

test "an old session needs the password to delete the account" with scenarios {
  with_server(() => {
    ann = sign_up("ann")
    wait(day)
    expect ann.delete("/me").status() == 403
    expect ann.call("DELETE", "/me", `{"password":"ann password"}`).status() == 204
  })
}

// ## Every route

// A customer is one city's mayors. The next two tests find each route by themselves.
fn set_up_customer(name: Str) -> Customer {
  (host, spare) = (sign_up(name), log_in(name))
  _ = found_city(host)
  Customer { people: [host], leavers: [(spare, spare.new_request("POST", "/logout", ""))] }
}

test "each route keeps cities apart" with scenarios {
  set_time_limit(5m)
  access_test.run(with_server, set_up_customer)
}

test "no sequence of requests breaks a rule" (seed: request_search.Seed) with scenarios {
  request_search.run(with_server, seed, set_up_customer)
}
