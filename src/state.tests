// These tests break each rule in `State.rules` on purpose. The routes never do, so nothing else
// would notice if a rule were weakened or removed.

// Returns the name of the rule that this user's edit breaks, or "" if it's allowed.
fn broken_rule(user_id: Str, make_edit: fn(edit State)) -> Text {
  before = State {}
  role = if user_id == "operator" { operator_role } else { 0 }
  var after = copy before, tx = saved_state.fake_tx(user_id, Moment.epoch(), role)
  make_edit(edit after)
  saved_state.run_rules(before, after, edit tx)
  if tx.broken_rule is some(rule) { "{rule.text()}" } else { "" }
}

fn add_brand(edit state: State) { state.brands.put("west", Brand { name: "West" }) }

test "only the operator sets up brands" {
  expect broken_rule("operator", add_brand) == ""
  expect broken_rule("", add_brand) == "only the operator sets up brands"
}
