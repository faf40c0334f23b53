// These tests break each rule in `State.rules` on purpose, which the routes never do.

// Returns the name of the rule that's broken when `user_id` makes this edit, if any is.
fn broken_rule(before: State, user_id: Str, make_edit: fn(edit State)) -> Text? {
  rank = if user_id == "admin" { admin_rank } else { 0 }
  var after = copy before, tx = saved_state.fake_tx(user_id, Moment.epoch(), rank)
  make_edit(edit after)
  saved_state.run_rules(before, after, edit tx)
  tx.broken_rule.map(rule => "{rule.text()}")
}

test "only an admin gives roles" {
  expect broken_rule(State {}, "admin", state => state.roles.put("ann", :lab)) is none
  expect broken_rule(State {}, "ann", state => state.roles.put("ann", :lab))
    == "only an admin gives roles"
}
