// These tests break each rule in `State.rules` on purpose. The routes never do, so nothing else
// would notice if a rule were weakened or removed.

// Returns whether the rules let `user_id` make this edit. Ed is an editor, and Sal is in sales.
fn is_allowed(user_id: Str, make_edit: fn(edit State)) -> Bool {
  var before = State {}
  before.desks.put("ed", :editorial)
  before.desks.put("sal", :sales)

  role = if user_id == "admin" { admin_role } else { 0 }
  var after = copy before, tx = saved_state.fake_tx(user_id, Moment.epoch(), role)
  make_edit(edit after)
  saved_state.run_rules(before, after, edit tx)
  tx.broken_rule is none
}

test "only an admin says who works at which desk" {
  who = each("admin", "ed", "sal", "stranger")
  expect is_allowed(who, state => state.desks.put("ed", :sales)) == (who == "admin")
  expect is_allowed(who, state => state.desks.put("stranger", :sales)) == (who == "admin")
  expect is_allowed(who, state => state.desks.remove("sal")) == (who == "admin")
}

test "only an editor changes the paper" {
  who = each("admin", "ed", "sal", "stranger")
  expect is_allowed(who, state => state.booklet.paper.resize(8)) == (who == "ed")
}
