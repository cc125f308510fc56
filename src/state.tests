// These tests break each rule in `State.rules` on purpose. The mutations never do, so nothing else
// would notice if a rule were weakened or removed.
import ./inventory { camera }

// Returns the name of the rule that the edit breaks, if it breaks one. Only Sam is staff.
fn broken_rule(user_id: Str, make_edit: fn(edit State)) -> Text? {
  role = if user_id == "sam" { Role.staff } else { Role.student }
  before = State {}
  var after = copy before, tx = saved_state.fake_tx(user_id, Moment.epoch(), role.rank())
  make_edit(edit after)
  saved_state.run_rules(before, after, edit tx)
  tx.broken_rule.map(rule => "{rule.text()}")
}

test "only staff can set someone else's name" {
  expect broken_rule(each("ann", "sam"), db => db.names.put("ann", "Ann")) is none
  expect broken_rule("bo", db => db.names.put("ann", "Ann"))
    == "only staff can set someone else's name"
}

test "only staff can list items" {
  item = Item { details: camera }
  expect broken_rule("sam", db => db.items.put("camera", item)) is none
  expect broken_rule("ann", db => db.items.put("camera", item)) == "only staff can list items"
}
