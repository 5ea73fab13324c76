// Sessions, and deleting an account.
import json
import sim
import server/scenarios { day, kill, start, wait }
import ../main { with_server }
import ./readings { refusal }
import ./requests { delete_account, log_in, one_mayor, sign_up, try_log_in, two_mayors }

test "logging out ends just that session" with scenarios {
  with_server(() => {
    (first, second) = (sign_up("ann"), log_in("ann"))
    expect first.post("/logout", "").status() == 204
    expect first.get("/cities").status() == 401 and second.get("/cities").status() == 200
  })
}

test "deleting an account takes its password, in a session that's a day old" with scenarios {
  with_server(() => {
    ann = sign_up("ann")
    wait(day)
    expect ann.delete("/me").status() == 403
    delete_account(ann)
  })
}

test "deleting an account takes its password, just after signing up or logging in" with scenarios {
  with_server(() => {
    (ann, city) = one_mayor()
    wrong = `{"password":"not my password"}`
    for body in [wrong, ""] {
      expect refusal(ann.call("DELETE", "/me", body)) == "403 bad_password"
      expect ann.get(city).status() == 200
    }

    again = log_in("ann")
    expect refusal(again.call("DELETE", "/me", wrong)) == "403 bad_password"
    delete_account(again)
    expect try_log_in("ann").status() == 401
  })
}

type SessionEvent = log_in | pass_seconds(u16) | set_clock_back(u8) | restart

test "whatever its session has been through, only an account's own password deletes it" (
  events: [SessionEvent; 3],
  guess: Text,
) with scenarios {
  right = "ann password"
  with_server(() => {
    var (ann, bo, city) = two_mayors()
    for event in events {
      match event {
        :log_in => ann = log_in("ann")
        :pass_seconds(seconds) => wait(1s * seconds)
        :set_clock_back(seconds) => scenarios.move_clock(-1s * seconds)
        :restart => {
          kill()
          start([])
        }
      }
    }

    wrong = [guess, "bo password", right.upper_ascii(), right + guess].filter(it => it != right)
    bodies = ["", `{}`] + wrong.map(it => json.object().put("password", it).finish())
    expect refusal(ann.call("DELETE", "/me", sim.one_of(bodies))) == "403 bad_password"
    wait(1m)
    expect ann.get(city).status() == 200 and bo.get(city).text_at("boroughs.0.mayor") == "ann"

    delete_account(ann)
    expect ann.get(city).status() == 401
  })
}
