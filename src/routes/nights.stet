// The routes for extra nights, the pace of newcomers and reports, and the job that runs midnights.
import error
import json { Json }
import server/http { Created, Reply, Request, Response, SignedIn }
import server/jobs
import server/rate
import server/verbs { Verbs }
import ../city { Newcomers }
import ../replies { ReportList }
import ../state { State, database, nights_of_reports }

pub fn add_routes(edit router: http.Router<Text>) {
  router.write("POST /cities/:city_id/nights", call_night)
  router.write("PUT /cities/:city_id/newcomers", set_newcomers)
  router.read("GET /cities/:city_id/reports", list_reports)
  router.background(() => jobs.when_due(database, state => state.midnights(), State.pass_midnight))
}

// Every other write waits while a night runs, so one host mustn't call them without a pause.
const extra_nights = rate.Rate { name: "extra nights", n: 60, per: 1m, burst: 60 }

// The allowance is charged first, so that calls which come together can't all get in. A call that
// runs no night gets it back.
fn call_night(caller: SignedIn<Text>, request: Request, city_id: Str) -> Response {
  receipt =
    rate.try_charge(extra_nights, caller.id, 1) else return refuse_new_night(caller, request)
  response = database.write(request, caller, (state, tx) => {
    Created(state.call_night(tx, city_id)).respond()
  }) catch failure {
    // Running out of memory (413) or CPU time (422) isn't a refusal, and nor is a full disk. Those
    // may have held up other writes as long as a night does.
    was_refused = failure.status < 500 and failure.status is not 413 | 422
    if was_refused { rate.refund(extra_nights, take receipt) } else { rate.commit(take receipt) }
    fail failure
  }

  if response.is_repeat {
    rate.refund(extra_nights, take receipt)
  } else {
    rate.commit(take receipt)
  }

  response
}

// This refuses inside a write, so that a retry of an earlier night still gets that night's reply.
fn refuse_new_night(caller: SignedIn<Text>, request: Request) -> Response {
  database.write(request, caller, (_, _) => {
    fail error.new(429, "You can call 60 nights a minute.", code: "too_many_nights")
  })
}

data Pace is Json { per_night: Newcomers }

fn set_newcomers(caller: SignedIn<Text>, request: Request, city_id: Str, pace: Pace) -> Response {
  database.write(request, caller, (state, tx) => {
    state.as_host(tx, city_id, city => city.set_newcomers(pace.per_night))
    http.empty(204)
  })
}

type NightCount = Int where 1 <= it <= nights_of_reports
data Wanted is http.Query { limit: NightCount = 1 }

fn list_reports(
  caller: SignedIn<Text>,
  request: Request,
  city_id: Str,
  wanted: Wanted,
) -> ReportList {
  database.read(request, state => replies.report_list(state, caller.id, city_id, wanted.limit))
}
