// These tests break each rule in `State.rules` on purpose. The routes never do, so nothing else
// would notice if a rule were weakened or removed.

fn sample_state() -> State {
  var sample = State {}
  sample.people.insert("sam", Person { name: "sam", is_salesperson: true })
  for name in ["eve", "fay"] {
    sample.people.insert(name, Person { name, subjects: ["general"] })
  }

  sample
}

// Returns the name of the rule that this edit of the sample breaks, if any.
fn broken_rule(user_id: Str, make_edit: fn(edit State)) -> Text? {
  before = sample_state()
  role = if user_id == "admin" { admin_role } else { 0 }
  var after = copy before, tx = saved_state.fake_tx(user_id, Moment.epoch(), role)
  make_edit(edit after)
  saved_state.run_rules(before, after, edit tx)
  tx.broken_rule.map(rule => "{rule.text()}")
}

test "only the admin edits people and subjects" {
  rule = "only the admin edits people and subjects"
  expect broken_rule("admin", state => state.subjects.put("legal", [])) is none
  expect broken_rule("eve", state => state.subjects.put("legal", [])) == rule
  expect broken_rule("eve", state => state.people.put("eve", Person { name: "eve" })) == rule
}
