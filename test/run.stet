// Plays the largest city through the built server, for what a simulation can't show: real sockets,
// files and speed. It runs in an empty folder, with the program's path in PROGRAM and its address
// in URL.
import exec
import json { Json }
import settings
import unix
import web

data Login is Json { name: Text, password: Text }
data Joined is Json { token: Text }
data Seated is Json { id: Text }
data Invitation is Json { code: Text }
data NewMayor is Json { code: Text, borough_name: Text }
data Point { x: Int, y: Int }
data Zoning is Json { zone: Text, from: Point }
data Consent is Json { from: Point, to: Point, consent: Bool = true }
data Borough { from: Point, to: Point, population: Int }
data Building { at: Point, zone: Text, occupants: Int, capacity: Int, closed: Bool }
data Closure is Json { at: Point, closed: Bool }
data Order is Json { from: Point, to: Point, trains: Int }
data Line { status: Text }

data City is Json {
  population: Int,
  boroughs: List<Borough>,
  buildings: List<Building>,
  lines: List<Line>,
}

// Every building touches a street. A borough has 184 homes and 192 jobs.
const plan: List<Text> = [
  "HSHH#HFH",
  "########",
  "FHHF#HHF",
  "FHHH#SHF",
  "########",
  "HSHH#HHS",
  "FHHH#HHF",
  "########",
]

table zone_of(symbol: u8) -> Str {
  'H'  => "homes"
  'S'  => "shops"
  'F'  => "factory"
  else => "street"
}

// Starts the server, and waits until it says that it's ready.
fn start() -> exec.Child {
  program = settings.program("PROGRAM") else panic("PROGRAM isn't set")
  options = exec.Start { output: :pipe, error: :inherit, overrides: exec.any_environment() }
  :started(server) = exec.start(program, options) else panic("the server didn't start")
  if Exec.stream(server, :output)?.next() is none { panic("the server didn't start") }
  server
}

fn sign_up(name: Str) -> web.Client {
  url = settings.url("URL") else panic("URL isn't set")
  var api = web.Client { site: web.site(url) }
  token =
    api.post_json<Joined>("/join", json.encode(Login { name, password: "a long password" })).token
  api.auth = web.bearer_from_secret(copy token, url)
  api
}

fn look_at(mayor: web.Client, id: Str) -> City { mayor.get_json<City>("/cities/{id}") }

fn put(api: web.Client, id: Str, setting: Str, body: json.Whole) {
  _ = api.request("/cities/{id}/{setting}", web.Request { method: "PUT", body: :json(body) })
}

fn set_taxes(mayors: [web.Client], id: Str, percent: Int) {
  for mayor in mayors {
    put(mayor, id, "tax", json.object().put("percent", percent).finish())
  }
}

// Returns how many of the plan's lots are built when the money runs out.
fn build(mayor: web.Client, id: Str, corner: Point, built: Int) -> Int {
  for lot in built..64 {
    (x, y) = (lot % 8, lot / 8)
    zoning = Zoning { zone: zone_of(plan[y][x]), from: Point { x: corner.x + x, y: corner.y + y } }
    sent = mayor.send("/cities/{id}/zoning", web.Request {
      method: "POST",
      body: :json(json.encode(zoning)),
    })

    if sent.status() == some(409) { return lot }
    if sent.status() != some(200) { panic("a lot wasn't zoned") }
  }

  64
}

fn Borough.has(self, point: Point) -> Bool {
  @from.x <= point.x <= @to.x and @from.y <= point.y <= @to.y
}

fn agree_to_every_bridge(mayors: [web.Client], id: Str, boroughs: [Borough]) {
  for side, borough in boroughs {
    for lot in 0..64 {
      from = Point { x: borough.from.x + lot % 8, y: borough.from.y + lot / 8 }
      for (east, south) in [(1, 0), (-1, 0), (0, 1), (0, -1)] {
        to = Point { x: from.x + east, y: from.y + south }
        if borough.has(to) or not boroughs.any(other => other.has(to)) { continue }
        put(mayors[side], id, "bridges", json.encode(Consent { from, to }))
      }
    }
  }
}

// Turns the plan's four shops and one of its homes into stations, with 10 trains on each of 8
// lines.
fn build_metro(mayor: web.Client, id: Str, corner: Point) {
  stations = [(1, 0), (7, 5), (1, 5), (5, 3), (7, 0)].map(((x, y)) => Point {
    x: corner.x + x,
    y: corner.y + y,
  })

  for from in stations {
    body = json.encode(Zoning { zone: "station", from })
    _ = mayor.request("/cities/{id}/zoning", web.Request { method: "POST", body: :json(body) })
  }

  for (from, to) in [(0, 1), (0, 2), (0, 3), (0, 4), (1, 2), (1, 4), (2, 3), (2, 4)] {
    put(mayor, id, "lines", json.encode(Order {
      from: stations[from],
      to: stations[to],
      trains: 10,
    }))
  }
}

// Closes the homes that `is_closed` picks, and reopens the others.
fn close_homes(mayors: [web.Client], id: Str, is_closed: fn(Point) -> Bool) {
  city = look_at(mayors[0], id)
  for home in city.buildings.filter(it => it.zone == "homes") {
    side = city.boroughs.find_where(it => it.has(home.at)) else panic("a home is in a borough")
    put(mayors[side], id, "closures", json.encode(Closure {
      at: home.at,
      closed: is_closed(home.at),
    }))
  }
}

fn City.tenants_of_closed_lots(self) -> Int {
  @buildings.filter(it => it.closed).sum(it => it.occupants)
}

fn pass_night(host: web.Client, id: Str) -> City {
  began = Clock.monotonic()
  _ = host.request("/cities/{id}/nights", web.Request { method: "POST" })
  took = Clock.monotonic() - began

  city = look_at(host, id)
  Console.print("{city.population} households, in {took}")
  if city.boroughs.sum(it => it.population) != city.population {
    panic("the boroughs don't add up")
  }

  if city.buildings.any(it => it.occupants > it.capacity) { panic("a building is overfull") }
  city
}

// ## The scenes, each of which starts where the last one left the city

// The first mayor is the host. Returns the city's id.
fn found_city(mayors: [web.Client]) -> Text {
  host = mayors[0]
  id = host.post_json<Seated>("/cities", `{"name":"Eastwick","borough_name":"Docks"}`).id
  code = host.post_json<Invitation>("/cities/{id}/invitation", `{}`).code
  body = json.encode(NewMayor { code, borough_name: "Hill" })
  for friend in mayors[1..] { _ = friend.post_json<Seated>("/cities/{id}/mayors", body) }
  id
}

// Each mayor builds the plan as their taxes come in. Returns the full city.
fn fill_city(mayors: [web.Client], id: Str) -> City {
  host = mayors[0]
  boroughs = look_at(host, id).boroughs
  agree_to_every_bridge(mayors, id, boroughs)
  put(host, id, "newcomers", `{"per_night":5000}`)
  set_taxes(mayors, id, 15)
  var built = List.filled(mayors.size, 0)
  for _ in 0..25 {
    for side, mayor in mayors {
      built[side] = build(mayor, id, boroughs[side].from, built[side])
    }

    _ = pass_night(host, id)
  }

  set_taxes(mayors, id, 0)
  full = pass_night(host, id)
  if built.any(lots => lots < 64) or full.population != 6 * 184 { panic("the city didn't fill up") }
  _ = host.get("/cities/{id}/map.svg")
  full
}

// The city is really on the disk.
fn kill_and_restart(edit server: exec.Child, host: web.Client, id: Str, city: City) {
  _ = exec.stop(server, :kill, 0s)
  server = start()
  if look_at(host, id) != city { panic("the city is lost") }
}

// This is the most work for a night, since every household searches before it leaves.
fn drive_everyone_out(mayors: [web.Client], id: Str) {
  set_taxes(mayors, id, 100)
  _ = pass_night(mayors[0], id)  // The most patient last one night.
  if pass_night(mayors[0], id).population != 0 { panic("someone put up with a tax of 100%") }
}

// Those taxes pay for the most lines that a city can have, and it fills up again.
fn refill_with_metro(mayors: [web.Client], id: Str) {
  host = mayors[0]
  boroughs = look_at(host, id).boroughs
  for side, mayor in mayors { build_metro(mayor, id, boroughs[side].from) }
  set_taxes(mayors, id, 0)
  for _ in 0..2 { _ = pass_night(host, id) }
  city = pass_night(host, id)
  if city.lines.count(it => it.status == "open") != 6 * 8 or city.population != 6 * 160 {
    panic("the city with a metro didn't fill up")
  }
}

// Every household searches, and none has anywhere to go.
fn close_every_home(mayors: [web.Client], id: Str) {
  close_homes(mayors, id, _ => true)
  if pass_night(mayors[0], id).tenants_of_closed_lots() != 6 * 160 {
    panic("a closure drove someone out")
  }

  _ = mayors[0].get("/cities/{id}/map.svg")
}

// Newcomers fill just the empty city's western homes. Those are then closed instead.
fn rehouse_the_west(mayors: [web.Client], id: Str) {
  host = mayors[0]
  set_taxes(mayors, id, 0)
  close_homes(mayors, id, at => at.x >= 12)
  west = pass_night(host, id)
  if west.population == 0 or west.tenants_of_closed_lots() > 0 {
    panic("newcomers took the wrong lots")
  }

  put(host, id, "newcomers", `{"per_night":0}`)
  close_homes(mayors, id, at => at.x < 12)
  rehoused = pass_night(host, id)
  if rehoused.population != west.population
      or rehoused.tenants_of_closed_lots() == west.population {
    panic("the tenants weren't rehoused")
  }
}

// On Windows, :term is a kill.
fn stop_cleanly(server: exec.Child) {
  stopped = exec.stop(server, :term, 10s)
  if stopped is not :exited(0) and Process.system() is not :windows {
    panic("the server didn't stop cleanly")
  }
}

fn main() {
  var server = start()
  mayors = ["ann", "bo", "cy", "di", "ed", "flo"].map(name => sign_up(name))
  id = found_city(mayors)
  full = fill_city(mayors, id)
  kill_and_restart(edit server, mayors[0], id, full)
  drive_everyone_out(mayors, id)
  refill_with_metro(mayors, id)
  close_every_home(mayors, id)
  drive_everyone_out(mayors, id)
  rehouse_the_west(mayors, id)
  stop_cleanly(server)
}
