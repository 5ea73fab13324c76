// These tests break each rule in `State.rules` on purpose. The routes never do, so nothing else
// would notice if a rule were weakened or removed.
import ./city { Mayor }

fn mayor(name: Str) -> Mayor { Mayor { id: name, name } }

// Ann hosts the city, Bo and Cy govern boroughs 1 and 2, and the invitation is open. It has had one
// night.
fn three_mayors() -> State {
  var state = State {}, city = City("Eastwick", "Docks", mayor("ann"), Moment.epoch())
  for name in ["bo", "cy"] { _ = city.add_mayor(mayor(name), "Hill") }
  city.set_invitation("open sesame")
  _ = state.pass_night("c", city)
  state
}

// Returns the first rule that this member's edit breaks.
fn broken_rule(
  before: State,
  member_id: Str,
  make_edit: fn(edit State),
  hours_later: Int = 0,
) -> Text? {
  var after = copy before, tx = saved_state.fake_tx(member_id, Moment.epoch() + 1h * hours_later)
  make_edit(edit after)
  saved_state.run_rules(before, after, edit tx)
  tx.broken_rule.map(rule => "{rule}")
}

fn is_allowed(member_id: Str, make_edit: fn(edit State), hours_later: Int = 0) -> Bool {
  broken_rule(three_mayors(), member_id, make_edit, hours_later) is none
}

fn State.edit_city(edit self, change: fn(edit City) fails Refusal) {
  _ = @cities.update("c", city => change(edit city)) catch _ { panic("the game allows it") }
}

fn may_change(member_id: Str, change: fn(edit City) fails Refusal) -> Bool {
  is_allowed(member_id, state => state.edit_city(change))
}

test "only its mayors can change a city" {
  expect may_change("bo", city => city.set_tax(1, 50))
  expect broken_rule(three_mayors(), "eve", state => state.cities.remove("c"))
    == "only its mayors and its midnights can change a city"
}

test "only its last mayor can delete a city" {
  var state = three_mayors()
  for id in [0, 2] {
    expect broken_rule(state, each("bo", "cy"), it => it.cities.remove("c"))
      == "only its last mayor can delete a city"
    state.edit_city(city => city.resign(id))
  }

  expect broken_rule(state, "bo", it => it.cities.remove("c")) is none
}

test "a member only seats themselves, and only while there's an invitation" {
  expect may_change("di", city => { _ = city.add_mayor(mayor("di"), "Marsh") })
  expect not may_change("ann", city => { _ = city.add_mayor(mayor("di"), "Marsh") })

  // Bo can't give his borough to Di.
  expect not may_change("bo", city => {
    city.resign(1)
    _ = city.add_mayor(mayor("di"), "Marsh")
    city.set_invitation("open sesame")
  })

  var closed = three_mayors()
  closed.edit_city(city => if each(true, false) {
    city.set_invitation(none)
  } else {
    city.resign(1)
  })

  expect broken_rule(closed, "di", it => it.edit_city(city => {
    _ = city.add_mayor(mayor("di"), "Marsh")
  })) == "a member only seats themselves, and only while there's an invitation"
}

test "the host only changes by resigning" {
  expect may_change("ann", city => city.resign(0))

  // This leaves everything as it was, but with Bo as the host.
  expect broken_rule(three_mayors(), each("ann", "bo"), state => state.edit_city(city => {
    city.resign(0)
    _ = city.add_mayor(mayor("ann"), "Docks")
    city.set_invitation("open sesame")
  })) == "the host only changes by resigning"

  // Ann can't pass over Bo for Cy.
  expect broken_rule(three_mayors(), "ann", state => state.edit_city(city => {
    city.resign(1)
    city.resign(0)
    for name in ["ann", "bo"] {
      _ = city.add_mayor(mayor(name), if name == "ann" { "Docks" } else { "Hill" })
    }

    city.resign(0)
  })) == "the host only changes by resigning"
}

test "only the host changes the invitation, and a resignation ends it" {
  code = each(some("another"), none)
  expect may_change("ann", city => city.set_invitation(code))
  expect not may_change("bo", city => city.set_invitation(code))

  expect may_change("bo", city => city.resign(1))
  expect not may_change("bo", city => {
    city.resign(1)
    city.set_invitation(each("open sesame", "another"))
  })
}

test "only its mayor can govern a borough" {
  expect may_change("bo", city => { _ = city.rezone(1, [64], :street) })
  expect not may_change("ann", city => { _ = city.rezone(1, [64], :street) })
  expect not may_change("ann", city => city.resign(1))
  expect not may_change("ann", city => city.set_tax(1, 50))

  crossing = grid.Crossing { low: 7, high: 64 }
  expect may_change("bo", city => city.set_consent(1, crossing, true))
  expect not may_change("ann", city => city.set_consent(1, crossing, true))
}

test "only the host sets the pace of newcomers and nights" {
  expect may_change("ann", city => { _ = city.pass_night() })
  expect not may_change("bo", city => { _ = city.pass_night() })
  expect may_change("ann", city => city.set_newcomers(0))
  expect not may_change("bo", city => city.set_newcomers(0))
}

fn pass_midnight(edit state: State) {
  var tx = saved_state.fake_tx("", Moment.epoch())
  state.pass_midnight(edit tx, "c")
}

test "a midnight can't come early, come twice or govern a borough" {
  expect is_allowed("", pass_midnight, hours_later: 24)
  expect not is_allowed("", pass_midnight, hours_later: 23)
  expect not is_allowed("", state => for _ in 0..2 { pass_midnight(edit state) }, hours_later: 24)
  expect not is_allowed("", state => {
    pass_midnight(edit state)
    _ = state.cities.update("c", city => city.set_tax(1, 50))
  }, hours_later: 24)
}

test "older reports are dropped" {
  var state = State {}
  state.cities.put("c", City("Eastwick", "Docks", mayor("ann"), Moment.epoch()))
  for _ in 0..35 { pass_midnight(edit state) }
  expect state.reports.size() == 30 and state.reports.has(("c", 0, 6))
}

test "a report is never rewritten" {
  expect not is_allowed("ann", state => {
    _ = state.reports.update(("c", 0, 1), report => report.population += 1)
  })
}

test "a member is a mayor in at most 20 cities" {
  city = City("Westwick", "Hill", mayor("ann"), Moment.epoch())
  expect is_allowed("ann", state => for i in 1..20 { state.cities.put("{i}", city) })
  expect not is_allowed("ann", state => for i in 1..21 { state.cities.put("{i}", city) })
}

test "a removed member's city and its reports are deleted, and nobody else's are" {
  var state = State {}, tx = saved_state.fake_tx("ann", Moment.epoch())
  for name in ["ann", "bo"] {
    _ = state.pass_night(name, City("Eastwick", "Docks", mayor(name), Moment.epoch()))
  }

  state.remove_member(edit tx, "ann")
  expect state.cities.all().keys() == ["bo"] and state.reports.all().keys() == [("bo", 0, 1)]
}
