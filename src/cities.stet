// The routes for founding a city, looking at it, joining it and leaving it.
import json { Json }
import uuid
import server/http { Created, Reply, Request, Response, SignedIn }
import server/verbs { Verbs }
import ./city { City, Name }
import ./grid { BoroughId }
import ./replies
import ./state { caller_as_mayor, database }
import ./views { CityView }

pub fn add_routes(edit router: http.Router<Text>) {
  router.write("POST /cities", found)
  router.read("GET /cities", list)
  router.read("GET /cities/:city_id", show)
  router.read("GET /cities/:city_id/map.svg", show_map)
  router.write("POST /cities/:city_id/invitation", invite)
  router.write("DELETE /cities/:city_id/invitation", end_invitation)
  router.write("POST /cities/:city_id/mayors", join)
  router.write("DELETE /cities/:city_id/mayors/me", resign)
}

data NewCity is Json { name: Name, borough_name: Name }
data Seated is Json { id: Text, your_borough: BoroughId }

fn found(caller: SignedIn<Text>, request: Request, new: NewCity) -> Response {
  database.write(request, caller, (state, tx) => {
    city = City(new.name, new.borough_name, caller_as_mayor(tx), tx.now)
    Created(Seated { id: state.add_city(edit tx, city), your_borough: city.host }).respond()
  })
}

data ListedCity { id: Text, name: Text }
data CityList is Json { cities: List<ListedCity> }

fn list(caller: SignedIn<Text>, request: Request) -> CityList {
  database.read(request, state => {
    ids = state.city_ids_of(caller.id)
    CityList { cities: ids.map(id => ListedCity { id, name: state.seat(caller.id, id).city.name }) }
  })
}

fn show(caller: SignedIn<Text>, request: Request, city_id: Str) -> CityView {
  database.read(request, state => replies.city_view(state, caller.id, city_id))
}

fn show_map(caller: SignedIn<Text>, request: Request, city_id: Str) -> Response {
  svg = database.read(request, state => replies.map_picture(state, caller.id, city_id))
  http.bytes(200, "image/svg+xml", svg.xml().into_bytes())
}

data Invitation is Json { code: Text }

fn invite(caller: SignedIn<Text>, request: Request, city_id: Str) -> Response {
  database.write(request, caller, (state, tx) => {
    code = "{uuid.v4(Random.bytes(16))}"
    state.as_host(tx, city_id, city => city.set_invitation(code))
    tx.mark_response_secret()
    Created(Invitation { code }).respond()
  })
}

fn end_invitation(caller: SignedIn<Text>, request: Request, city_id: Str) -> Response {
  database.write(request, caller, (state, tx) => {
    state.as_host(tx, city_id, city => city.set_invitation(none))
    http.empty(204)
  })
}

data NewMayor is Json { code: Text, borough_name: Name, accept_debt: Bool = false }

fn join(caller: SignedIn<Text>, request: Request, city_id: Str, new: NewMayor) -> Response {
  database.write(request, caller, (state, tx) => {
    your_borough = state.join(tx, city_id, new.code, new.borough_name, new.accept_debt)
    Created(Seated { id: city_id, your_borough }).respond()
  })
}

fn resign(caller: SignedIn<Text>, request: Request, city_id: Str) -> Response {
  database.write(request, caller, (state, tx) => {
    state.resign(edit tx, city_id)
    http.empty(204)
  })
}
