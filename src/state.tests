// These tests break each rule in `State.rules` on purpose. The routes never do, so nothing else
// would notice if a rule were weakened or removed.
import ./city { Mayor }

fn mayor(name: Str) -> Mayor { Mayor { id: name, name } }

// Returns whether the rules let this member make the edit, starting from one city, which Ann hosts.
fn is_allowed(member_id: Str, make_edit: fn(edit State)) -> Bool {
  var before = State {}
  before.cities.put("c", City("Eastwick", "Docks", mayor("ann")))
  var after = copy before, tx = saved_state.fake_tx(member_id, Moment.epoch())
  make_edit(edit after)
  saved_state.run_rules(before, after, edit tx)
  tx.broken_rule is none
}

test "only its mayors can change a city" {
  expect is_allowed("ann", state => state.cities.remove("c"))
  expect not is_allowed("eve", state => state.cities.remove("c"))
}

test "a member is a mayor in at most 20 cities" {
  city = City("Westwick", "Hill", mayor("ann"))
  expect is_allowed("ann", state => for i in 1..20 { state.cities.put("{i}", city) })
  expect not is_allowed("ann", state => for i in 1..21 { state.cities.put("{i}", city) })
}

test "a removed member's city is deleted, and nobody else's is" {
  var state = State {}, tx = saved_state.fake_tx("ann", Moment.epoch())
  for name in ["ann", "bo"] {
    state.cities.put(name, City("Eastwick", "Docks", mayor(name)))
  }

  state.remove_member(edit tx, "ann")
  expect state.cities.all().keys() == ["bo"]
}
