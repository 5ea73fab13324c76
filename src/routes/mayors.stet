// The routes for inviting friends to a city, joining it and resigning from it.
import json { Json }
import uuid
import server/http { Created, Reply, Request, Response, SignedIn }
import server/verbs { Verbs }
import ../city { Name }
import ../state { database }
import ./cities { Seated }

pub fn add_routes(edit router: http.Router<Text>) {
  router.write("POST /cities/:city_id/invitation", invite)
  router.write("DELETE /cities/:city_id/invitation", end_invitation)
  router.write("POST /cities/:city_id/mayors", join)
  router.write("DELETE /cities/:city_id/mayors/me", resign)
}

data Invitation is Json { code: Text }

fn invite(caller: SignedIn<Text>, request: Request, city_id: Str) -> Response {
  database.write(request, caller, (state, tx) => {
    code = "{uuid.v4(Random.bytes(16))}"
    state.as_host(tx, city_id, city => city.set_invitation(code))
    tx.mark_response_secret()
    Created(Invitation { code }).respond()
  })
}

fn end_invitation(caller: SignedIn<Text>, request: Request, city_id: Str) -> Response {
  database.write(request, caller, (state, tx) => {
    state.as_host(tx, city_id, city => city.set_invitation(none))
    http.empty(204)
  })
}

data NewMayor is Json { code: Text, borough_name: Name, accept_debt: Bool = false }

fn join(caller: SignedIn<Text>, request: Request, city_id: Str, new: NewMayor) -> Response {
  database.write(request, caller, (state, tx) => {
    your_borough = state.join(tx, city_id, new.code, new.borough_name, new.accept_debt)
    Created(Seated { id: city_id, your_borough }).respond()
  })
}

fn resign(caller: SignedIn<Text>, request: Request, city_id: Str) -> Response {
  database.write(request, caller, (state, tx) => {
    state.resign(edit tx, city_id)
    http.empty(204)
  })
}
