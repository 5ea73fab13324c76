// The routes by which a mayor governs their borough.
import json { Json }
import server/http { Request, Response, SignedIn }
import server/verbs { Verbs }
import ./grid { Point }
import ./state { database }
import ./zones { Zone }

pub fn add_routes(edit router: http.Router<Text>) {
  router.write("POST /cities/:city_id/zoning", zone)
}

// `from` and `to` are opposite corners of a rectangle. Without `to`, it's one lot.
data Zoning is Json { zone: Zone, from: Point, to: Point? }
data Bill is Json { cost: Int, treasury: Int }

fn zone(caller: SignedIn<Text>, request: Request, city_id: Str, zoning: Zoning) -> Response {
  lots = grid.rectangle(zoning.from, zoning.to else zoning.from)
  database.write(request, caller, (state, tx) => {
    state.as_mayor(tx, city_id, (city, borough) => {
      cost = city.rezone(borough, lots, zoning.zone)
      http.json_of(200, Bill { cost, treasury: city.boroughs[borough].treasury })
    })
  })
}
