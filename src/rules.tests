// These tests break each rule in `State.rules` on purpose. The routes never do, so nothing else
// would notice if a rule were weakened or removed.
import ./metro
import ./sketches { city_of, mayor }
import ./zones { Zone }

// Ann hosts the city, Bo and Cy govern boroughs 1 and 2, and the invitation is open. It has had one
// night.
fn three_mayors() -> State {
  var state = State {}, city = city_of(3)
  city.set_invitation("open sesame")
  _ = state.pass_night("c", city)
  state
}

// Returns the first rule that this member's edit breaks.
fn broken_rule(
  before: State,
  member_id: Str,
  make_edit: fn(edit State),
  hours_later: Int = 0,
) -> Text? {
  var after = copy before, tx = saved_state.fake_tx(member_id, Moment.epoch() + 1h * hours_later)
  make_edit(edit after)
  saved_state.run_rules(before, after, edit tx)
  tx.broken_rule.map(rule => "{rule}")
}

fn is_allowed(member_id: Str, make_edit: fn(edit State), hours_later: Int = 0) -> Bool {
  broken_rule(three_mayors(), member_id, make_edit, hours_later) is none
}

fn State.edit_city(edit self, change: fn(edit City) fails Refusal) {
  _ = @cities.update("c", city => change(edit city)) catch _ { panic("the game allows it") }
}

fn may_change(member_id: Str, change: fn(edit City) fails Refusal) -> Bool {
  is_allowed(member_id, state => state.edit_city(change))
}

test "only its mayors can change a city" {
  expect may_change("bo", city => city.set_tax(1, 50))
  expect broken_rule(three_mayors(), "eve", state => state.cities.remove("c"))
    == "only its mayors and its midnights can change a city"
}

test "a new city has just its founder, and no past" {
  var city = City("Westwick", "Hill", mayor("di"), Moment.epoch())
  expect is_allowed("di", state => state.cities.put("d", city))
  expect not is_allowed("ann", state => state.cities.put("d", city))

  match each(0..3) {
    0 => _ = city.add_mayor(mayor("bo"), "Marsh")
    1 => _ = city.pass_night()
    else => city.set_invitation("open sesame")
  }

  expect broken_rule(three_mayors(), "di", state => state.cities.put("d", city))
    == "a new city has just its founder, and no past"
}

test "a new city's first midnight comes within a day" {
  city = City("Westwick", "Hill", mayor("di"), Moment.epoch() + 24h)
  hours_later = each(23, 24, 47, 48)
  expect is_allowed("di", state => state.cities.put("d", city), hours_later)
    == (24 <= hours_later < 48)
}

test "only its last mayor can delete a city" {
  var state = three_mayors()
  for id in [0, 2] {
    expect broken_rule(state, each("bo", "cy"), it => it.cities.remove("c"))
      == "only its last mayor can delete a city"
    state.edit_city(city => city.resign(id))
  }

  expect broken_rule(state, "bo", it => it.cities.remove("c")) is none
}

test "a member only seats themselves, and only while there's an invitation" {
  expect may_change("di", city => { _ = city.add_mayor(mayor("di"), "Marsh") })
  expect not may_change("ann", city => { _ = city.add_mayor(mayor("di"), "Marsh") })

  // Bo can't give his borough to Di.
  expect not may_change("bo", city => {
    city.resign(1)
    _ = city.add_mayor(mayor("di"), "Marsh")
    city.set_invitation("open sesame")
  })

  var closed = three_mayors()
  closed.edit_city(city => if each(true, false) {
    city.set_invitation(none)
  } else {
    city.resign(1)
  })

  expect broken_rule(closed, "di", it => it.edit_city(city => {
    _ = city.add_mayor(mayor("di"), "Marsh")
  })) == "a member only seats themselves, and only while there's an invitation"
}

test "a mayor can't make up a neighbor to consent to their bridge" {
  expect broken_rule(three_mayors(), "bo", state => state.edit_city(city => {
    made_up = city.add_mayor(mayor("di"), "Marsh")
    city.set_consent(made_up, grid.Crossing { low: 120, high: 192 }, true)
    city.resign(made_up)
    city.set_invitation("open sesame")
  })) == "a member only seats themselves, and only while there's an invitation"
}

test "the host only changes by resigning" {
  expect may_change("ann", city => city.resign(0))

  // This leaves everything as it was, but with Bo as the host.
  expect broken_rule(three_mayors(), each("ann", "bo"), state => state.edit_city(city => {
    city.resign(0)
    _ = city.add_mayor(mayor("ann"), "Docks")
    city.set_invitation("open sesame")
  })) == "the host only changes by resigning"

  // Ann can't pass over Bo for Cy.
  expect broken_rule(three_mayors(), "ann", state => state.edit_city(city => {
    city.resign(1)
    city.resign(0)
    for name in ["ann", "bo"] { _ = city.add_mayor(mayor(name), "Docks") }
    city.resign(0)
  })) == "the host only changes by resigning"
}

test "only the host changes the invitation, and a resignation ends it" {
  code = each(some("another"), none)
  expect may_change("ann", city => city.set_invitation(code))
  expect not may_change("bo", city => city.set_invitation(code))

  expect may_change("bo", city => city.resign(1))
  expect not may_change("bo", city => {
    city.resign(1)
    city.set_invitation(each("open sesame", "another"))
  })
}

test "only its mayor can govern a borough" {
  expect may_change("bo", city => { _ = city.rezone(1, [64], :street) })
  expect not may_change("ann", city => { _ = city.rezone(1, [64], :street) })
  expect not may_change("ann", city => city.resign(1))
  expect not may_change("ann", city => city.set_tax(1, 50))

  crossing = grid.Crossing { low: 7, high: 64 }
  expect may_change("bo", city => city.set_consent(1, crossing, true))
  expect not may_change("ann", city => city.set_consent(1, crossing, true))
}

test "only its mayor can change a borough's orders" {
  line = metro.Line { low: 7, high: 64 }
  var state = three_mayors()
  state.edit_city(city => city.set_order(1, line, each(0, 2)))
  state.edit_city(city => city.set_order(0, line, 1))
  expect broken_rule(state, "bo", it => it.edit_city(city => city.set_order(1, line, 3))) is none
  expect broken_rule(state, "ann", it => it.edit_city(city => city.set_order(1, line, 3)))
    == "only its mayor can govern a borough"
  expect broken_rule(state, "bo", it => it.edit_city(city => city.set_order(0, line, 0)))
    == "only its mayor can govern a borough"
}

test "only its mayor can close or reopen a borough's homes" {
  is_closed = each(true, false)
  var state = three_mayors()
  state.edit_city(city => {
    _ = city.rezone(1, [64], :homes)
    city.set_closed(1, 64, not is_closed)
  })

  expect broken_rule(state, "bo", it => it.edit_city(city => city.set_closed(1, 64, is_closed)))
    is none
  expect broken_rule(state, "ann", it => it.edit_city(city => city.set_closed(1, 64, is_closed)))
    == "only its mayor can govern a borough"
}

fn pass_extra_night(edit state: State) {
  _ = state.pass_night("c", state.cities.get("c") else panic("the city is there"))
}

test "only the host sets the pace of newcomers and nights" {
  expect is_allowed("ann", pass_extra_night)
  expect not is_allowed("bo", pass_extra_night)
  expect may_change("ann", city => city.set_newcomers(0))
  expect not may_change("bo", city => city.set_newcomers(0))
}

test "a midnight can't come early, come twice or govern a borough" {
  expect is_allowed("", pass_midnight, hours_later: 24)
  expect not is_allowed("", pass_midnight, hours_later: 23)
  expect not is_allowed("", state => for _ in 0..2 { pass_midnight(edit state) }, hours_later: 24)
  expect not is_allowed("", state => {
    pass_midnight(edit state)
    _ = state.cities.update("c", city => city.set_tax(1, 50))
  }, hours_later: 24)
}

test "nights pass one at a time, and no midnight is early or skipped" {
  rule = "nights pass one at a time, and no midnight is early or skipped"
  expect broken_rule(three_mayors(), each("ann", "bo"), state => {
    state.edit_city(city => city.schedule_next_midnight())
  }, hours_later: 24) == rule

  expect broken_rule(three_mayors(), "ann", pass_midnight, hours_later: 23) == rule
  expect broken_rule(three_mayors(), "ann", state => for _ in 0..2 { pass_extra_night(edit state) })
    == rule

  // The host can't turn back time.
  var later = three_mayors()
  pass_extra_night(edit later)
  earlier = three_mayors().cities.get("c") else panic("the city is there")
  expect broken_rule(later, "ann", state => state.cities.put("c", earlier)) == rule
}

test "households only come, move and go at night" {
  // Two versions of a city differ only in which of its homes the newcomers took.
  cities = [0, 2].map(first_home => {
    var city = city_of(1)
    city.set_newcomers(3)
    for (lot, zone) in [(1, Zone.street), (9, Zone.shops), (first_home, Zone.homes)] {
      _ = city.rezone(0, [lot], zone)
    }

    _ = city.pass_night()
    _ = city.rezone(0, [0, 2], :homes)
    city
  })

  var before = State {}
  before.cities.put("c", cities[0])
  expect broken_rule(before, "ann", state => state.cities.put("c", cities[1]))
    == "households only come, move and go at night"
}

test "a treasury only gains what a night's report says" {
  rule = "a treasury only gains what a night's report says"
  borough = each(0..3)
  expect broken_rule(three_mayors(), "ann", state => {
    pass_extra_night(edit state)
    _ = state.reports.update(("c", borough, 2), report => report.revenue.net += each(-1, 1))
  }) == rule

  expect broken_rule(three_mayors(), "", state => {
    pass_midnight(edit state)
    state.reports.remove(("c", borough, 2))
  }, hours_later: 24) == rule

  // Bo can't have his money back.
  var built = three_mayors()
  built.edit_city(city => { _ = city.rezone(1, [64], :park) })
  unbuilt = three_mayors().cities.get("c") else panic("the city is there")
  expect broken_rule(built, "bo", state => state.cities.put("c", unbuilt)) == rule
}

test "a report is only written by its own night, for its own borough" {
  rule = "a report is only written by its own night, for its own borough"
  first = three_mayors().reports.get(("c", 0, 1)) else panic("there was a night")
  expect broken_rule(three_mayors(), "ann", state => {
    state.reports.put((each("c", "d"), 0, 2), Report { ..copy first, night: 2 })
  }) == rule

  // Bo would be sent Ann's report, or the wrong night's.
  expect broken_rule(three_mayors(), "ann", state => {
    pass_extra_night(edit state)
    _ = state.reports.update(("c", 1, 2), report => {
      if each(true, false) { report.borough = 0 } else { report.night = 1 }
    })
  }) == rule

  // Founding a city isn't a night.
  expect broken_rule(three_mayors(), "ann", state => {
    state.cities.put("d", city_of(1))
    state.reports.put(("d", 0, 0), Report { ..copy first, night: 0 })
  }) == rule

  var unreported = three_mayors()
  unreported.reports.remove(("c", 0, 1))
  expect broken_rule(unreported, "ann", state => state.reports.put(("c", 0, 1), first)) == rule
}

test "a report is kept for 30 nights, unless its city is deleted" {
  var state = three_mayors()
  for _ in 1..30 { pass_extra_night(edit state) }
  rule = "a report is kept for 30 nights, unless its city is deleted"
  expect broken_rule(state, each("ann", "bo", "eve"), it => it.reports.remove(("c", 1, 1))) == rule
  expect broken_rule(state, "ann", pass_extra_night) is none
  expect broken_rule(state, "ann", it => {
    pass_extra_night(edit it)
    it.reports.remove(("c", 1, 2))
  }) == rule
}

test "a report is never rewritten" {
  expect not is_allowed("ann", state => {
    _ = state.reports.update(("c", 0, 1), report => report.population += 1)
  })
}

test "a member is a mayor in at most 20 cities" {
  city = city_of(1)
  expect is_allowed("ann", state => for i in 1..20 { state.cities.put("{i}", city) })
  expect not is_allowed("ann", state => for i in 1..21 { state.cities.put("{i}", city) })
}
