// These tests break each rule in rules.stet on purpose. The mutations never do, so nothing else
// would notice if a rule were weakened or removed.

const quartz = Tube {
  details: TubeDetails { name: "Quartz", description: "", max_temperature: 1_100 },
}

fn sample_state() -> State {
  var sample = State {}
  sample.tubes.insert("quartz", quartz)
  sample
}

// Returns the name of the rule that stops `user_id` from making this edit. Mia is the manager.
fn broken_rule(user_id: Str, make_edit: fn(edit State)) -> Text? {
  before = sample_state()
  role = if user_id == "mia" { Role.manager } else { Role.researcher }
  var after = copy before, tx = saved_state.fake_tx(user_id, Moment.epoch(), role.rank())
  make_edit(edit after)
  saved_state.run_rules(before, after, edit tx)
  tx.broken_rule.map(rule => "{rule.text()}")
}

test "only a manager can set someone else's name" {
  rule = "only a manager can set someone else's name"
  expect broken_rule(each("ann", "mia"), db => db.names.put("ann", "Ann")) is none
  expect broken_rule("bo", db => db.names.put("ann", "Ann")) == rule
}

test "only a manager changes a tube, and none is deleted" {
  rule = "only a manager changes a tube, and none is deleted"
  expect broken_rule("mia", db => db.tubes.put("another", quartz)) is none
  expect broken_rule("ann", db => db.tubes.put("another", quartz)) == rule
  expect broken_rule("mia", db => db.tubes.remove("quartz")) == rule
}
