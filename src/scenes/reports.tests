// What mayors are told of a night, in their reports and in the picture.
import json
import server/scenarios { TestClient }
import ../main { with_server }
import ./readings { lot_at }
import ./requests {
  At, build, call_night, call_nights, consent, invite, join, lay_street, one_mayor, resign,
  set_newcomers, set_tax, sign_up, try_night, two_mayors,
}

// Gives each of the two mayors 16 homes and 20 jobs on a street, and bridges the two streets.
fn build_both_boroughs(ann: TestClient, bo: TestClient, city: Str) {
  for side, mayor in [ann, bo] {
    x = 8 * side
    lay_street(mayor, city, [(x, 1), (x + 7, 1)])
    build(mayor, city, "homes", (x, 0), (x + 1, 0))
    build(mayor, city, "factory", (x + 4, 0))
    consent(mayor, city, true)
  }
}

test "a mayor who raises the tax is told that people left over it, and only they are"
    with scenarios {
  with_server(() => {
    (ann, bo, city) = two_mayors()
    build_both_boroughs(ann, bo, city)
    set_newcomers(ann, city, 9)
    expect try_night(bo, city).status() == 403

    // Eight fill Ann's best lot, and the ninth takes its twin in Bo's borough.
    expect call_night(ann, city).int_at("population") == 8

    set_newcomers(ann, city, 0)
    set_tax(ann, city, 90)
    expect call_night(ann, city).json_at("departures")
      == `[{"reason":"high_tax","to_borough":1,"households":8}]`

    told = bo.get("{city}/reports?limit=5")
    expect told.int_at("reports.size") == 2 and told.int_at("reports.0.moved_in") == 8
    expect not told.contains("high_tax")
    expect sign_up("eve").get("{city}/reports").status() == 404
    expect bo.get(city).int_at("population") == 9
      and bo.get(city).int_at("boroughs.1.population") == 9
  })
}

// Returns the borough and the night of each report that the mayor is sent.
fn reported(mayor: TestClient, city: Str, limit: Int) -> List<(Int, Int)> {
  told = mayor.get("{city}/reports?limit={limit}")
  List.filled_by(
    told.int_at("reports.size"),
    i => (told.int_at("reports.{i}.borough"), told.int_at("reports.{i}.night")),
  )
}

test "a borough's reports begin when it's founded, and pass to whoever takes it over"
    with scenarios {
  with_server(() => {
    (ann, city) = one_mayor()
    expect ann.get("{city}/reports").json_at("reports") == "[]"
    call_nights(ann, city, 1)
    (bo, cy) = (sign_up("bo"), sign_up("cy"))
    join(bo, city, invite(ann, city))
    call_nights(ann, city, 3)
    expect reported(bo, city, 30) == [(1, 4), (1, 3), (1, 2)]
    expect reported(ann, city, 2) == [(0, 4), (0, 3)]

    resign(bo, city)
    join(cy, city, invite(ann, city))
    expect reported(cy, city, 30) == [(1, 4), (1, 3), (1, 2)]
    expect bo.get("{city}/reports").status() == 404
  })
}

test "a mayor may ask for 1 to 30 reports" with scenarios {
  with_server(() => {
    (ann, city) = one_mayor()
    expect [0, 1, 30, 31].map(limit => ann.get("{city}/reports?limit={limit}").status())
      == [400, 200, 200, 400]
  })
}

// Returns each road of a mayor's last report: its lot, the far end if it's a bridge, and its cars.
fn roads_reported(mayor: TestClient, city: Str) -> Set<(At, At?, Int)> {
  told = mayor.get("{city}/reports")
  var roads = Set<(At, At?, Int)>()
  for i in 0..told.int_at("reports.0.traffic.size") {
    road = "reports.0.traffic.{i}"
    is_bridge = told.json_at(road).contains("bridge_to")
    far_end = if is_bridge { some(lot_at(told, "{road}.bridge_to")) } else { none }
    expect roads.add((lot_at(told, "{road}.at"), far_end, told.int_at("{road}.cars")))
  }

  roads
}

test "a borough that commuters only pass through gets their cars, and none of their tax"
    with scenarios {
  with_server(() => {
    (ann, bo, city) = two_mayors()
    cy = sign_up("cy")
    join(cy, city, invite(ann, city))
    corner = (7, 7)
    east = (8, 7)
    south = (7, 8)
    build(ann, city, "street", corner)
    set_tax(ann, city, 100)
    build(bo, city, "street", east)
    build(bo, city, "homes", (9, 7))
    build(cy, city, "street", south)
    build(cy, city, "shops", (7, 9))
    for mayor in [ann, bo] { consent(mayor, city, true, (corner, east)) }
    for mayor in [ann, cy] { consent(mayor, city, true, (corner, south)) }
    call_nights(ann, city, 2)

    fields = ["population", "revenue.tax_on_residents", "revenue.tax_on_workers", "revenue.net"]
    told = [ann, bo, cy].map(mayor => mayor.get("{city}/reports"))
    expect told.map(reply => fields.map(field => reply.int_at("reports.0.{field}")))
      == [[0, 0, 0, 190], [8, 80, 0, 250], [0, 0, 80, 250]]

    to_east = (corner, some(east), 8)
    to_south = (corner, some(south), 8)
    expect roads_reported(ann, city) == Set.of([(corner, none, 8), to_east, to_south])
    expect roads_reported(bo, city) == Set.of([(east, none, 8), to_east])
    expect roads_reported(cy, city) == Set.of([(south, none, 8), to_south])

    rows = json.decode<List<Text>>(ann.get(city).json_at("map"))
    expect rows.map(row => row.size) == List.filled(8, 16) + List.filled(8, 8)
    expect rows[7..=9] == [".......##H......", ".......#", ".......S"]
  })
}

// ## The picture

test "the city and its picture show how full each building is" with scenarios {
  with_server(() => {
    (ann, bo, city) = two_mayors()
    build_both_boroughs(ann, bo, city)
    set_newcomers(ann, city, 5)
    call_nights(ann, city, 1)
    expect bo.get(city).json_at("buildings.1")
      == `{"at":{"x":1,"y":0},"zone":"homes","occupants":5,"capacity":8,"closed":false}`

    join(sign_up("<cy>"), city, invite(ann, city))
    svg = bo.get("{city}/map.svg").body
    expect svg.contains(">5/8<") and svg.contains(">5/20<") and svg.contains("&lt;cy&gt; hill")
  })
}

test "no name can make the picture unreadable as XML" with scenarios {
  with_server(() => {
    ann = sign_up("ann")
    founded = ann.post("/cities", `{"name":"East\uffff","borough_name":"Docks\ufffe"}`)
    svg = ann.get("/cities/{founded.text_at("id")}/map.svg").body
    expect not svg.chars.any(char => char is '\u{fffe}' | '\u{ffff}')
    expect svg.contains(">East\u{fffd}, night 0<") and svg.contains(">Docks\u{fffd}: 0 households")
  })
}

// Returns the fill of the shape that this SVG begins with, and the label that follows it.
fn fill_and_label(shape: Str) -> (Str, Str) {
  fill = shape.cut_text(`fill="`).1 else panic("it has a fill")
  label = shape.cut_text("</text>").0.cut_last('>').1 else panic("it has a label")
  (fill.cut('"').0, label)
}

test "a road turns orange once it's over its capacity, and red at over twice that" with scenarios {
  (grey, orange, red) = ("#8b9098", "#d9791f", "#c0342b")
  (cars, bridge_fill, street_fill) = each(
    (30, grey, grey),
    (31, orange, grey),
    (40, orange, grey),
    (41, orange, orange),
    (60, orange, orange),
    (61, red, orange),
    (80, red, orange),
    (81, red, red),
  )
  with_server(() => {
    (ann, bo, city) = two_mayors()
    lay_street(ann, city, [(0, 1), (7, 1)])
    build(ann, city, "homes", (0, 0), (7, 0))
    build(ann, city, "homes", (5, 2), (7, 2))
    lay_street(bo, city, [(8, 1), (15, 1)])
    build(bo, city, "factory", (11, 0), (15, 0))
    for mayor in [ann, bo] { consent(mayor, city, true) }
    set_newcomers(ann, city, cars)
    call_nights(ann, city, 2)

    // After the header and the background come the lots, of which (7, 1) is number 15, and then the
    // bridge.
    svg = ann.get("{city}/map.svg").body
    pieces = svg.split_text("<rect ").map(piece => copy piece)
    shapes = pieces[2..]
    expect shapes.size == 2 * 64 + 1
    expect fill_and_label(shapes[15]) == (street_fill, "{cars}")
    expect fill_and_label(shapes[2 * 64]) == (bridge_fill, "{cars}")
  })
}
