// These tests break each rule in `State.rules` on purpose. The routes never do, so nothing else
// would notice if a rule were weakened or removed.
import ./city { Mayor }

fn mayor(name: Str) -> Mayor { Mayor { id: name, name } }

// Returns whether the rules let this member make the edit, starting from a city that Ann hosts,
// and in which Bo governs borough 1.
fn is_allowed(member_id: Str, make_edit: fn(edit State)) -> Bool {
  var before = State {}, city = City("Eastwick", "Docks", mayor("ann"))
  _ = city.add_mayor(mayor("bo"), "Hill")
  before.cities.put("c", city)
  var after = copy before, tx = saved_state.fake_tx(member_id, Moment.epoch())
  make_edit(edit after)
  saved_state.run_rules(before, after, edit tx)
  tx.broken_rule is none
}

fn may_change(member_id: Str, change: fn(edit City) fails Refusal) -> Bool {
  is_allowed(member_id, state => {
    _ = state.cities.update("c", city => change(edit city)) catch _ { panic("the game allows it") }
  })
}

test "only its mayors can change a city" {
  expect is_allowed("ann", state => state.cities.remove("c"))
  expect not is_allowed("eve", state => state.cities.remove("c"))
}

test "only its mayor can change a borough" {
  expect may_change("bo", city => { _ = city.rezone(1, [64], :street) })
  expect not may_change("ann", city => { _ = city.rezone(1, [64], :street) })
  expect not may_change("ann", city => city.resign(1))
  expect not may_change("ann", city => city.set_tax(1, 50))

  crossing = grid.Crossing { low: 7, high: 64 }
  expect may_change("bo", city => city.set_consent(1, crossing, true))
  expect not may_change("ann", city => city.set_consent(1, crossing, true))
}

test "only the host sets how quickly newcomers arrive" {
  expect may_change("ann", city => city.set_newcomers(0))
  expect not may_change("bo", city => city.set_newcomers(0))
}

test "a member is a mayor in at most 20 cities" {
  city = City("Westwick", "Hill", mayor("ann"))
  expect is_allowed("ann", state => for i in 1..20 { state.cities.put("{i}", city) })
  expect not is_allowed("ann", state => for i in 1..21 { state.cities.put("{i}", city) })
}

test "a removed member's city is deleted, and nobody else's is" {
  var state = State {}, tx = saved_state.fake_tx("ann", Moment.epoch())
  for name in ["ann", "bo"] {
    state.cities.put(name, City("Eastwick", "Docks", mayor(name)))
  }

  state.remove_member(edit tx, "ann")
  expect state.cities.all().keys() == ["bo"]
}
