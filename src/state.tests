// These tests break each rule in `State.rules` on purpose. The routes never do, so nothing else
// would notice if a rule were weakened or removed.
import ./city { Mayor }

fn mayor(name: Str) -> Mayor { Mayor { id: name, name } }

// Returns whether the rules let this member make the edit, starting from a city that Ann hosts,
// and in which Bo governs borough 1. It has had one night.
fn is_allowed(member_id: Str, make_edit: fn(edit State), hours_later: Int = 0) -> Bool {
  var before = State {}, city = City("Eastwick", "Docks", mayor("ann"), Moment.epoch())
  _ = city.add_mayor(mayor("bo"), "Hill")
  _ = before.pass_night("c", city)
  var after = copy before, tx = saved_state.fake_tx(member_id, Moment.epoch() + 1h * hours_later)
  make_edit(edit after)
  saved_state.run_rules(before, after, edit tx)
  tx.broken_rule is none
}

fn may_change(member_id: Str, change: fn(edit City) fails Refusal) -> Bool {
  is_allowed(member_id, state => {
    _ = state.cities.update("c", city => change(edit city)) catch _ { panic("the game allows it") }
  })
}

test "only its mayors can change a city" {
  expect is_allowed("ann", state => state.cities.remove("c"))
  expect not is_allowed("eve", state => state.cities.remove("c"))
}

test "only its mayor can govern a borough" {
  expect may_change("bo", city => { _ = city.rezone(1, [64], :street) })
  expect not may_change("ann", city => { _ = city.rezone(1, [64], :street) })
  expect not may_change("ann", city => city.resign(1))
  expect not may_change("ann", city => city.set_tax(1, 50))

  crossing = grid.Crossing { low: 7, high: 64 }
  expect may_change("bo", city => city.set_consent(1, crossing, true))
  expect not may_change("ann", city => city.set_consent(1, crossing, true))
}

test "only the host sets the pace of newcomers and nights" {
  expect may_change("ann", city => { _ = city.pass_night() })
  expect not may_change("bo", city => { _ = city.pass_night() })
  expect may_change("ann", city => city.set_newcomers(0))
  expect not may_change("bo", city => city.set_newcomers(0))
}

fn pass_midnight(edit state: State) {
  var tx = saved_state.fake_tx("", Moment.epoch())
  state.pass_midnight(edit tx, "c")
}

test "a midnight can't come early, come twice or govern a borough" {
  expect is_allowed("", pass_midnight, hours_later: 24)
  expect not is_allowed("", pass_midnight, hours_later: 23)
  expect not is_allowed("", state => for _ in 0..2 { pass_midnight(edit state) }, hours_later: 24)
  expect not is_allowed("", state => {
    pass_midnight(edit state)
    _ = state.cities.update("c", city => city.set_tax(1, 50))
  }, hours_later: 24)
}

test "older reports are dropped" {
  var state = State {}
  state.cities.put("c", City("Eastwick", "Docks", mayor("ann"), Moment.epoch()))
  for _ in 0..35 { pass_midnight(edit state) }
  expect state.reports.size() == 30 and state.reports.has(("c", 0, 6))
}

test "a report is never rewritten" {
  expect not is_allowed("ann", state => {
    _ = state.reports.update(("c", 0, 1), report => report.population += 1)
  })
}

test "a member is a mayor in at most 20 cities" {
  city = City("Westwick", "Hill", mayor("ann"), Moment.epoch())
  expect is_allowed("ann", state => for i in 1..20 { state.cities.put("{i}", city) })
  expect not is_allowed("ann", state => for i in 1..21 { state.cities.put("{i}", city) })
}

test "a removed member's city and its reports are deleted, and nobody else's are" {
  var state = State {}, tx = saved_state.fake_tx("ann", Moment.epoch())
  for name in ["ann", "bo"] {
    _ = state.pass_night(name, City("Eastwick", "Docks", mayor(name), Moment.epoch()))
  }

  state.remove_member(edit tx, "ann")
  expect state.cities.all().keys() == ["bo"] and state.reports.all().keys() == [("bo", 0, 1)]
}
