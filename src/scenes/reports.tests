// What mayors are told of a night, in their reports and in the picture.
import server/scenarios { TestClient }
import ../main { with_server }
import ./requests {
  build, call_night, call_nights, consent, invite, join, lay_street, one_mayor, resign,
  set_newcomers, set_tax, sign_up, try_night, two_mayors,
}

// Gives each of the two mayors 16 homes and 20 jobs on a street, and bridges the two streets.
fn build_both_boroughs(ann: TestClient, bo: TestClient, city: Str) {
  for side, mayor in [ann, bo] {
    x = 8 * side
    lay_street(mayor, city, [(x, 1), (x + 7, 1)])
    build(mayor, city, "homes", (x, 0), (x + 1, 0))
    build(mayor, city, "factory", (x + 4, 0))
    consent(mayor, city, true)
  }
}

test "a mayor who raises the tax is told that people left over it, and only they are"
    with scenarios {
  with_server(() => {
    (ann, bo, city) = two_mayors()
    build_both_boroughs(ann, bo, city)
    set_newcomers(ann, city, 9)
    expect try_night(bo, city).status() == 403

    // Eight fill Ann's best lot, and the ninth takes its twin in Bo's borough.
    expect call_night(ann, city).int_at("population") == 8

    set_newcomers(ann, city, 0)
    set_tax(ann, city, 90)
    expect call_night(ann, city).json_at("departures")
      == `[{"reason":"high_tax","to_borough":1,"households":8}]`

    told = bo.get("{city}/reports?limit=5")
    expect told.int_at("reports.size") == 2 and told.int_at("reports.0.moved_in") == 8
    expect not told.contains("high_tax")
    expect sign_up("eve").get("{city}/reports").status() == 404
    expect bo.get(city).int_at("population") == 9
      and bo.get(city).int_at("boroughs.1.population") == 9
  })
}

// Returns the borough and the night of each report that the mayor is sent.
fn reported(mayor: TestClient, city: Str, limit: Int) -> List<(Int, Int)> {
  told = mayor.get("{city}/reports?limit={limit}")
  List.filled_by(
    told.int_at("reports.size"),
    i => (told.int_at("reports.{i}.borough"), told.int_at("reports.{i}.night")),
  )
}

test "a borough's reports begin when it's founded, and pass to whoever takes it over"
    with scenarios {
  with_server(() => {
    (ann, city) = one_mayor()
    expect ann.get("{city}/reports").json_at("reports") == "[]"
    call_nights(ann, city, 1)
    (bo, cy) = (sign_up("bo"), sign_up("cy"))
    join(bo, city, invite(ann, city))
    call_nights(ann, city, 3)
    expect reported(bo, city, 30) == [(1, 4), (1, 3), (1, 2)]
    expect reported(ann, city, 2) == [(0, 4), (0, 3)]

    resign(bo, city)
    join(cy, city, invite(ann, city))
    expect reported(cy, city, 30) == [(1, 4), (1, 3), (1, 2)]
    expect bo.get("{city}/reports").status() == 404
  })
}

// ## The picture

test "the city and its picture show how full each building is" with scenarios {
  with_server(() => {
    (ann, bo, city) = two_mayors()
    build_both_boroughs(ann, bo, city)
    set_newcomers(ann, city, 5)
    call_nights(ann, city, 1)
    expect bo.get(city).json_at("buildings.1")
      == `{"at":{"x":1,"y":0},"zone":"homes","occupants":5,"capacity":8,"closed":false}`

    join(sign_up("<cy>"), city, invite(ann, city))
    svg = bo.get("{city}/map.svg").body
    expect svg.contains(">5/8<") and svg.contains(">5/20<") and svg.contains("&lt;cy&gt; hill")
  })
}

test "no name can make the picture unreadable as XML" with scenarios {
  with_server(() => {
    ann = sign_up("ann")
    founded = ann.post("/cities", `{"name":"East\uffff","borough_name":"Docks\ufffe"}`)
    svg = ann.get("/cities/{founded.text_at("id")}/map.svg").body
    expect not svg.chars.any(char => char is '\u{fffe}' | '\u{ffff}')
    expect svg.contains(">East\u{fffd}, night 0<") and svg.contains(">Docks\u{fffd}: 0 households")
  })
}
