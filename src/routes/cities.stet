// The routes for founding a city and looking at it.
import json { Json }
import server/http { Created, Reply, Request, Response, SignedIn }
import server/verbs { Verbs }
import ../city { City, Name }
import ../grid { BoroughId }
import ../replies
import ../state { caller_as_mayor, database }
import ../views { CityView }

pub fn add_routes(edit router: http.Router<Text>) {
  router.write("POST /cities", found)
  router.read("GET /cities", list)
  router.read("GET /cities/:city_id", show)
  router.read("GET /cities/:city_id/map.svg", show_map)
}

data NewCity is Json { name: Name, borough_name: Name }

// The reply to founding a city or joining one.
pub data Seated { id: Text, your_borough: BoroughId }
pub Seated is Json

fn found(caller: SignedIn<Text>, request: Request, new: NewCity) -> Response {
  database.write(request, caller, (state, tx) => {
    city = City(new.name, new.borough_name, caller_as_mayor(tx), tx.now)
    Created(Seated { id: state.add_city(edit tx, city), your_borough: city.host }).respond()
  })
}

data ListedCity { id: Text, name: Text }
data CityList is Json { cities: List<ListedCity> }

fn list(caller: SignedIn<Text>, request: Request) -> CityList {
  database.read(request, state => {
    ids = state.city_ids_of(caller.id)
    CityList { cities: ids.map(id => ListedCity { id, name: state.seat(caller.id, id).city.name }) }
  })
}

fn show(caller: SignedIn<Text>, request: Request, city_id: Str) -> CityView {
  database.read(request, state => replies.city_view(state, caller.id, city_id))
}

fn show_map(caller: SignedIn<Text>, request: Request, city_id: Str) -> Response {
  svg = database.read(request, state => replies.map_picture(state, caller.id, city_id))
  http.bytes(200, "image/svg+xml", svg.xml().into_bytes())
}
