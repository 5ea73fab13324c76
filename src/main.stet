// Boroughs of One City: a shared city game, served over HTTP. README.md has the game and its
// routes.
//
// What must never happen, and what stops it. NOTES.md has these rules in a player's words.
// - A home or a job is overfull. The claims on `Town` rule that out, in town.stet.
// - A household moves to somewhere that it doesn't prefer. `City.pass_night` claims that none does,
//   and `State.rules` that nothing else changes a home.
// - A household leaves the city, or moves house in its last look, when a free job would have done.
//   `City.pass_night` claims that none does.
// - A household's reason for leaving isn't true of its move. `reason_to_leave` claims that it
//   is, and so do the two functions in residents.stet that record a move.
// - Someone moves into a closed lot. `Town.admit` and `Town.move` need a free home, which it never
//   has, and `City.pass_night` claims that nobody does. `State.rules` lets only its mayor close or
//   reopen it.
// - Closures change a city that has none. city.tests compares such games with the model, and
//   `residents.take_turns` claims that only the unhappy move from an open lot, for 10 points.
// - The populations don't add up. They're counted from one list of households, and
//   `views.city_view` and `City.pass_night` claim that they do.
// - A car crosses a border without consent. `commutes.drive` only takes an unbroken way, and
//   `City.pass_night` claims that both sides agreed to each bridge that has any traffic.
// - A line carries more riders than it has seats, or carries anyone without both boroughs' orders.
//   The claims on `metro.Service` limit its riders, and `City.pass_night` claims that each line is
//   open and has just the seats that were paid for.
// - A borough pays for trains that it didn't order, or can't afford. `City.pass_night` claims what
//   each pays, and `State.rules` that only its mayor changes its orders.
// - Someone governs a borough that isn't theirs, or does what's for the host. Every route is proved
//   to keep `State.rules`, which refuses that.
// - Someone who joins is handed a debt. `City.add_mayor` is the only way to seat them, and claims
//   that it never does that while there's anywhere else, unless they accept it.
// - Someone outside a city sees it, or a mayor sees another's reports. The tables are private to
//   state.stet and its parts, and privacy.stet proves that replies.stet gives neither away.
// - A night is lost or repeated. `State.pass_midnight` saves it and schedules the next in one
//   change, and `State.rules` lets nothing else move a midnight.
// - An account is deleted without its password. package.stet only lets accounts.stet delete one,
//   and the claim below has `members.delete_account` ask every time.

import cores
import settings
import system
import server/auth
import server/config
import server/http
import server/members
import server/saved_state
import ./routes/accounts
import ./routes/boroughs
import ./routes/cities
import ./routes/mayors
import ./routes/nights
import ./state { database }

// No session is so new that it can delete its account without the password.
claim before members.delete_account(_, _, _, _, password_grace) { password_grace == 0s }

fn add_routes(edit router: http.Router<Text>) {
  accounts.add_routes(edit router)
  cities.add_routes(edit router)
  mayors.add_routes(edit router)
  boroughs.add_routes(edit router)
  nights.add_routes(edit router)
  router.health("/healthz", () => true)
}

fn sign_in(request: http.SignInRequest) -> auth.SignIn<Text> {
  members.identify_caller(request, database.members())
}

// HOSTS lists the names that the server answers to, and DATA is the folder for its data.
fn main() {
  system.private_file_modes()  // so that this machine's other users can't read what it saves
  host = settings.host("HOST") else "127.0.0.1"
  port = settings.port("PORT") else 8080

  http_config = http.Config { max_body: 16_384, logged_params: ["city_id"] }

  // Check the settings first, since opening the data may upgrade it, and that can't be undone.
  http_config.validate(host)
  with saved_state.Store = database.open() {
    // Up to four cores serve requests. They share what's provided above, and each has its own
    // copy of anything that's created inside this call.
    cores.each(config.core_count(port), _ => {
      http.serve(
        host,
        port,
        http_config,
        sign_in,
        http.coded_errors,
        add_routes,
        store: database.upkeep(),
      )
    })
  }
}
