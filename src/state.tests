// These tests break each rule in `State.rules` on purpose. The mutations never do, so nothing else
// would notice if a rule were weakened or removed.

// Returns whether the rules let `user_id` make this edit, starting from a State in which Hana hosts
// one discussion.
fn is_allowed(user_id: Str, role: Int = 0, make_edit: fn(edit State)) -> Bool {
  var before = State {}
  before.discussions.insert("cars", hosted_by("hana"))
  var after = copy before, tx = saved_state.fake_tx(user_id, Moment.epoch(), role)
  make_edit(edit after)
  saved_state.run_rules(before, after, edit tx)
  tx.broken_rule is none  // It's an Error, whose text() is the rule's message, or else its name.
}

test "only staff can set someone else's name" {
  expect is_allowed("ann", current => current.names.put("ann", "Ann"))
  expect not is_allowed("bo", current => current.names.put("ann", "Ann"))
  expect is_allowed("bo", Role.staff.rank(), current => current.names.put("ann", "Ann"))
}

fn hosted_by(host_id: Str) -> Discussion {
  topic = Topic { title: "Ban cars?", introduction: "" }
  Discussion { host_id, topic, opened_at: Moment.epoch(), active_at: Moment.epoch() }
}

test "whoever opens a discussion is its host for good" {
  expect is_allowed("bo", db => db.discussions.put("new", hosted_by("bo")))
  expect not is_allowed("bo", db => db.discussions.put("new", hosted_by("hana")))
  expect not is_allowed("bo", db => db.discussions.put("cars", hosted_by("bo")))
  expect not is_allowed(each("bo", "hana"), db => db.discussions.remove("cars"))
}
