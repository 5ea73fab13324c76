// Boroughs of One City: a shared city game, served over HTTP. README.md has the game and its
// routes.
//
// What keeps each of the rules that must always hold, by its number in NOTES.md:
// 1. No home or job is overfull. The claims on `Town` rule that out.
// 2. A household only moves to a place that it scores higher. `City.pass_night` claims that of a
//    night, and `residents.match_jobs` of new jobs. `State.rules` lets nothing else change a home.
// 3. The populations add up. They're counted from one list of households, and `views.city_view` and
//    `City.pass_night` claim that they do.
// 4. A last look misses no job. `City.pass_night` claims that.
// 5. Nobody moves into a closed lot. `Town.admit` and `Town.move` need a free home, which it never
//    has, and `City.pass_night` claims that nobody does.
// 6. A reason for leaving is true of the move. `reasons.reason_to_leave` claims that, and so do the
//    two functions in residents.stet that record a move.
// 7. Nobody crosses a border unless both sides agree. `commutes.drive` only takes an unbroken way,
//    and `metro.Service` only takes riders between its ends' boroughs. `City.pass_night` claims
//    that each bridge and line in use is open.
// 8. No line has more riders than seats. `metro.Service` claims that, and `City.pass_night` that
//    each has just the seats that were paid for.
// 9. A borough only pays for its own trains, when it can. `City.pass_night` claims what each pays.
// 10. Only its mayor governs a borough, and only the host sets the pace. Every route is proved to
//     keep `State.rules`, which refuses anyone else.
// 11. Nobody is handed a debt that they could avoid. `City.add_mayor` is the only way to seat a
//     joiner, and claims that.
// 12. A city is only seen by its mayors, and a report by its own. The tables are private to
//     state.stet and its parts, and privacy.stet proves that replies.stet gives neither away.
// 13. Every night happens once. `State.pass_midnight` saves it and schedules the next in one
//     change, and `State.rules` lets nothing else move a midnight.
// 14. Deleting an account takes its password. package.stet only lets routes/accounts.stet delete
//     one, and the claim below has `members.delete_account` ask every time.

import cores
import settings
import system
import server/auth
import server/config
import server/http
import server/members
import server/saved_state
import ./routes/accounts
import ./routes/boroughs
import ./routes/cities
import ./routes/mayors
import ./routes/nights
import ./state { database }

// No session is so new that it can delete its account without the password.
claim before members.delete_account(_, _, _, _, password_grace) { password_grace == 0s }

fn add_routes(edit router: http.Router<Text>) {
  accounts.add_routes(edit router)
  cities.add_routes(edit router)
  mayors.add_routes(edit router)
  boroughs.add_routes(edit router)
  nights.add_routes(edit router)
  router.health("/healthz", () => true)
}

fn sign_in(request: http.SignInRequest) -> auth.SignIn<Text> {
  members.identify_caller(request, database.members())
}

// HOSTS lists the names that the server answers to, and DATA is the folder for its data.
fn main() {
  system.private_file_modes()  // so that this machine's other users can't read what it saves
  host = settings.host("HOST") else "127.0.0.1"
  port = settings.port("PORT") else 8080

  http_config = http.Config { max_body: 16_384, logged_params: ["city_id"] }

  // Check the settings first, since opening the data may upgrade it, and that can't be undone.
  http_config.validate(host)
  with saved_state.Store = database.open() {
    // Up to four cores serve requests. They share what's provided above, and each has its own
    // copy of anything that's created inside this call.
    cores.each(config.core_count(port), _ => {
      http.serve(
        host,
        port,
        http_config,
        sign_in,
        http.coded_errors,
        add_routes,
        store: database.upkeep(),
      )
    })
  }
}
