// These tests break each rule in `State.rules` on purpose. The mutations never do, so nothing else
// would notice if a rule were weakened or removed.

// Returns whether the rules let `user_id` make this edit, starting from a State in which Ann has
// written one answer.
fn is_allowed(user_id: Str, role: Int = 0, make_edit: fn(edit State)) -> Bool {
  var before = State {}
  before.answers.insert("cache", Answer { title: "Slow build", topics: [], current: 1 })
  before.versions.insert(("cache", 1), version_by("ann"))
  var after = copy before, tx = saved_state.fake_tx(user_id, Moment.epoch(), role)
  make_edit(edit after)
  saved_state.run_rules(before, after, edit tx)
  tx.broken_rule is none  // It's an Error, whose text() is the rule's message, or else its name.
}

test "only a maintainer can set someone else's name" {
  expect is_allowed("ann", current => current.names.put("ann", "Ann"))
  expect not is_allowed("bo", current => current.names.put("ann", "Ann"))
  expect is_allowed("bo", Role.maintainer.rank(), current => current.names.put("ann", "Ann"))
}

fn version_by(author_id: Str, text: records.AnswerText = "Clear the cache.") -> Version {
  Version { text, note: "", author_id, written_at: Moment.epoch() }
}

test "an answer is never deleted" {
  expect not is_allowed("ann", db => db.answers.remove("cache"))
}

test "a version is never changed or deleted" {
  expect not is_allowed("ann", db => db.versions.put(("cache", 1), version_by("ann", "Wait.")))
  expect not is_allowed("ann", db => db.versions.remove(("cache", 1)))
}

test "nobody writes a version in someone else's name" {
  expect is_allowed("ann", db => db.versions.put(("cache", 2), version_by("ann")))
  expect not is_allowed("ann", db => db.versions.put(("cache", 2), version_by("bo")))
}
