// These tests break each rule in `State.rules` on purpose, which the routes never do.

// Returns the name of the rule that's broken when `user_id` makes this edit, if any is.
fn broken_rule(before: State, user_id: Str, make_edit: fn(edit State)) -> Text? {
  rank = if user_id == "admin" { admin_rank } else { 0 }
  var after = copy before, tx = saved_state.fake_tx(user_id, Moment.epoch(), rank)
  make_edit(edit after)
  saved_state.run_rules(before, after, edit tx)
  tx.broken_rule.map(rule => "{rule.text()}")
}

test "only an admin gives roles" {
  expect broken_rule(State {}, "admin", state => state.roles.put("ann", :lab)) is none
  expect broken_rule(State {}, "ann", state => state.roles.put("ann", :lab))
    == "only an admin gives roles"
}

// Each member's id is the name of their role.
fn staffed() -> State {
  var state = State {}
  for role in Role.all { state.roles.put(role.name, role) }
  state.kinds.put("tensile", Kind { is_required: true })
  state.processes.put("anneal", MillProcess { invalidates: ["tensile"] })
  state
}

test "only a metallurgist declares, and nothing declared is removed" {
  relaxed = MillProcess { invalidates: [] }
  expect broken_rule(staffed(), "metallurgist", state => state.processes.put("anneal", relaxed))
    is none
  expect broken_rule(staffed(), "operator", state => state.processes.put("anneal", relaxed))
    == "only a metallurgist declares kinds and processes"
  expect broken_rule(staffed(), "metallurgist", state => state.processes.remove("anneal"))
    == "a kind or a process is never removed"
}
