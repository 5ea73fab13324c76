import ./sketches { city_of, mayor }

// This takes the midnight to be due, so that it's left to the rules to refuse an early one.
fn pass_midnight(edit state: State) {
  var tx = saved_state.fake_tx("", Moment.epoch() + 24h * 100)
  state.pass_midnight(edit tx, "c")
}

test "older reports are dropped" {
  var state = State {}
  state.cities.put("c", city_of(1))
  for _ in 0..35 { pass_midnight(edit state) }
  expect state.reports.size() == 30 and state.reports.has(("c", 0, 6))
}

test "a removed member's city and its reports are deleted, and nobody else's are" {
  var state = State {}, tx = saved_state.fake_tx("ann", Moment.epoch())
  for name in ["ann", "bo"] {
    _ = state.pass_night(name, City("Eastwick", "Docks", mayor(name), Moment.epoch()))
  }

  state.remove_member(edit tx, "ann")
  expect state.cities.all().keys() == ["bo"] and state.reports.all().keys() == [("bo", 0, 1)]
}
