// These tests break each rule in `State.rules` on purpose. The routes never do, so nothing else
// would notice if a rule were weakened or removed.

import ./item { Details, Kind }

fn item_of(id: Str, kind: Kind) -> Item {
  Item { id, kind, details: Details { title: "Untitled" } }
}

// Returns whether the rules let `user_id` make this edit. Ed is an editor, and Sal is in sales.
fn is_allowed(user_id: Str, make_edit: fn(edit State)) -> Bool {
  var before = State {}
  before.desks.put("ed", :editorial)
  before.desks.put("sal", :sales)
  for id in ["story", "essay"] { before.booklet.add(item_of(id, :feature), none) }
  for id in ["soap", "tea"] { before.booklet.add(item_of(id, :advertisement), none) }

  role = if user_id == "admin" { admin_role } else { 0 }
  var after = copy before, tx = saved_state.fake_tx(user_id, Moment.epoch(), role)
  make_edit(edit after)
  saved_state.run_rules(before, after, edit tx)
  tx.broken_rule is none
}

test "only an admin says who works at which desk" {
  who = each("admin", "ed", "sal", "stranger")
  expect is_allowed(who, state => state.desks.put("ed", :sales)) == (who == "admin")
  expect is_allowed(who, state => state.desks.put("stranger", :sales)) == (who == "admin")
  expect is_allowed(who, state => state.desks.remove("sal")) == (who == "admin")
}

test "only an editor changes the paper" {
  who = each("admin", "ed", "sal", "stranger")
  expect is_allowed(who, state => state.booklet.resize(8)) == (who == "ed")
}

test "only an item's own desk adds, changes or removes it" {
  who = each("admin", "ed", "sal", "stranger")
  (owner, kind, id) = each(("ed", Kind.feature, "story"), ("sal", Kind.advertisement, "soap"))
  expect is_allowed(who, state => state.booklet.add(item_of("new", kind), none)) == (who == owner)
  expect is_allowed(who, state => state.booklet.revise(id, Details { title: "New" }))
    == (who == owner)
  expect is_allowed(who, state => state.booklet.remove(id)) == (who == owner)
}

test "editors reorder anything, and sales staff only advertisements" {
  who = each("admin", "ed", "sal", "stranger")
  expect is_allowed(who, state => state.booklet.move("essay", "story")) == (who == "ed")
  expect is_allowed(who, state => state.booklet.move("tea", "story")) == (who is "ed" | "sal")
}
