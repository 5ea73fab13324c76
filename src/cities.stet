// The routes for founding a city.
import json { Json }
import server/http { Created, Reply, Request, Response, SignedIn }
import server/saved_state { Tx }
import server/verbs { Verbs }
import ./city { BoroughId, City, Mayor, Name }
import ./state { database }

pub fn add_routes(edit router: http.Router<Text>) { router.write("POST /cities", found) }

data NewCity is Json { name: Name, borough_name: Name }
data Seated is Json { id: Text, your_borough: BoroughId }

fn found(caller: SignedIn<Text>, request: Request, new: NewCity) -> Response {
  database.write(request, caller, (state, tx) => {
    city = City(new.name, new.borough_name, caller_as_mayor(tx))
    Created(Seated { id: state.add_city(edit tx, city), your_borough: city.host }).respond()
  })
}

fn caller_as_mayor(tx: Tx) -> Mayor {
  member = tx.members.get(tx.user_id) else panic("a write's caller is still a member")
  Mayor { id: tx.user_id, name: member.name }
}
