// Reads what the scenes in several files look for in a reply.
import server/scenarios { Reply, TestClient }
import ./requests { At, point }

pub fn refusal(reply: Reply) -> Text { "{reply.status()} {reply.text_at("error")}" }

pub fn counts(report: Reply, fields: [Str]) -> List<Int> {
  fields.map(field => report.int_at(field))
}

pub fn lot_at(reply: Reply, path: Str) -> At {
  (reply.int_at("{path}.x"), reply.int_at("{path}.y"))
}

// Returns the occupants of the building at each of these points.
pub fn occupants(mayor: TestClient, city: Str, points: [At]) -> List<Int> {
  seen = mayor.get(city)
  by_point = Map.of_pairs(List.filled_by(seen.int_at("buildings.size"), i => {
    (seen.json_at("buildings.{i}.at"), seen.int_at("buildings.{i}.occupants"))
  }))

  points.map(at => by_point[point(at)])
}

pub fn cars_on_bridge(report: Reply) -> Int {
  roads = List.filled_by(report.int_at("traffic.size"), i => "traffic.{i}")
  bridge = roads.first_where(road => report.json_at(road).contains("bridge_to")) else return 0
  report.int_at("{bridge}.cars")
}

// Returns a report's `departures`, if just this many left the city, all over the tax.
pub fn gone_over_tax(households: Int) -> Text {
  "[\{\"reason\":\"high_tax\",\"to_borough\":null,\"households\":{households}}]"
}
