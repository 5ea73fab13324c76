// The requests that scenes send. Each helper fails its test if the server refuses, apart from those
// named `try_`, which leave the reply to the test.
import server/scenarios { Reply, TestClient }

// ## Nights

pub fn try_night(mayor: TestClient, city: Str) -> Reply { mayor.post("{city}/nights", "") }

// Returns the host's report.
pub fn call_night(host: TestClient, city: Str) -> Reply {
  report = try_night(host, city)
  expect report.status() == 201
  report
}

pub fn call_nights(host: TestClient, city: Str, count: Int) {
  for _ in 0..count { _ = call_night(host, city) }
}
