// These tests break each rule in `State.rules` on purpose. The mutations never do, so nothing else
// would notice if a rule were weakened or removed.
import server/private_rows { Private }

const maintainer = Role.maintainer.rank()

// Returns whether the rules let `user_id` make this edit, starting from a State in which Ann has
// written two versions of an answer, used the first and followed that up.
fn is_allowed(user_id: Str, role: Int = 0, make_edit: fn(edit State)) -> Bool {
  var before = State {}
  before.answers.insert("cache", Answer { title: "Slow build", topics: [], current: 2 })
  for number in 1..=2 { before.versions.insert(("cache", number), version_by("ann")) }
  add_use(edit before, "first", "ann")
  add_follow_up(edit before, "first", "ann")
  var after = copy before, tx = saved_state.fake_tx(user_id, Moment.epoch(), role)
  make_edit(edit after)
  saved_state.run_rules(before, after, edit tx)
  tx.broken_rule is none  // It's an Error, whose text() is the rule's message, or else its name.
}

test "only a maintainer can set someone else's name" {
  expect is_allowed("ann", current => current.names.put("ann", "Ann"))
  expect not is_allowed("bo", current => current.names.put("ann", "Ann"))
  expect is_allowed("bo", maintainer, current => current.names.put("ann", "Ann"))
}

test "nobody sends an invitation in someone else's name" {
  expect is_allowed("mo", maintainer, db => db.inviters.put("xi", "mo"))
  expect not is_allowed("mo", maintainer, db => db.inviters.put("xi", "mel"))
}

fn version_by(author_id: Str, text: records.AnswerText = "Clear the cache.") -> Version {
  Version { text, note: "", author_id, written_at: Moment.epoch() }
}

fn stamp_by(edit db: State, user_id: Str) -> Stamp {
  db.last_step += 1
  Stamp { user_id, at: Moment.epoch(), step: db.last_step }
}

fn add_use(edit db: State, id: Str, user_id: Str, number: Int = 1) {
  stamp = stamp_by(edit db, user_id)
  reference: records.Reference = "#41"
  db.uses.insert(id, Use {
    version: ("cache", number),
    conversation_id: "41",
    reference: Private(user_id, reference),
    stamp,
  })
}

test "an answer is never deleted" {
  expect not is_allowed("ann", db => db.answers.remove("cache"))
}

test "a helper only revises what she wrote last, and never retires or restores it" {
  (user_id, role) = each(("ann", 1), ("bo", 1), ("mo", maintainer))
  may_retitle = is_allowed(user_id, role, db => {
    _ = db.answers.update("cache", answer => { answer.title = "Full disk" })
  })

  may_retire = is_allowed(user_id, role, db => {
    _ = db.answers.update("cache", answer => { answer.is_retired = true })
  })

  expect may_retitle == (user_id != "bo") and may_retire == (user_id == "mo")
}

test "a version is never changed or deleted" {
  expect not is_allowed("ann", db => db.versions.put(("cache", 1), version_by("ann", "Wait.")))
  expect not is_allowed("ann", db => db.versions.remove(("cache", 1)))
}

test "nobody writes a version in someone else's name" {
  expect is_allowed("ann", db => db.versions.put(("cache", 3), version_by("ann")))
  expect not is_allowed("ann", db => db.versions.put(("cache", 3), version_by("bo")))
}

test "the steps never go back, and no follow-up is ahead of them" {
  expect not is_allowed("ann", db => { db.last_step = 0 })
  expect not is_allowed("ann", db => {
    add_follow_up(edit db, "second", "ann")
    db.last_step -= 1
  })
}

test "a use is stamped by its helper, for a real version" {
  expect is_allowed("bo", db => add_use(edit db, "second", "bo"))
  expect not is_allowed("bo", db => add_use(edit db, "second", "ann"))
  expect not is_allowed("bo", db => add_use(edit db, "second", "bo", number: 9))
  expect not is_allowed("bo", db => {
    add_use(edit db, "second", "bo")
    _ = db.uses.update("second", use => { use.stamp.step += each(-1, 1) })
  })
}

fn strike_out_first(edit db: State) {
  _ = db.uses.update("first", use => { use.was_sent = false })
}

test "a use can only be struck out, and only by its helper" {
  expect is_allowed("ann", maintainer, db => strike_out_first(edit db))
  expect not is_allowed("bo", maintainer, db => strike_out_first(edit db))
  expect not is_allowed("ann", db => {
    _ = db.uses.update("first", use => { use.conversation_id = "42" })
  })

  expect not is_allowed("ann", db => db.uses.remove("first"))
}

fn add_mark(edit db: State, number: Int, user_id: Str) {
  stamp = stamp_by(edit db, user_id)
  db.marks.put(("cache", number), Mark { correction: "Don't.", stamp })
}

test "only a maintainer can mark a version, and in their own name" {
  expect is_allowed("mo", maintainer, db => add_mark(edit db, 1, "mo"))
  expect not is_allowed("mo", maintainer, db => add_mark(edit db, 1, "mel"))
  expect not is_allowed("ann", Role.helper.rank(), db => add_mark(edit db, 1, "ann"))
}

test "a correction is credited to whoever last changed its words" {
  (credited, changes_words) = (each("mo", "mel"), each(false, true))
  var before = State {}
  add_mark(edit before, 1, "mo")
  var after = copy before, tx = saved_state.fake_tx("mel", Moment.epoch(), maintainer)
  stamp = stamp_by(edit after, "mel")
  _ = after.marks.update(("cache", 1), mark => {
    if changes_words { mark.correction = "Never." }
    if credited == "mel" { mark.reworded = stamp }
  })

  saved_state.run_rules(before, after, edit tx)
  expect (tx.broken_rule is none) == (changes_words == (credited == "mel"))
}

test "the library never offers a misleading version" {
  expect not is_allowed("mo", maintainer, db => add_mark(edit db, 2, "mo"))
  expect is_allowed("mo", maintainer, db => {
    add_mark(edit db, 2, "mo")
    _ = db.answers.update("cache", answer => { answer.is_retired = true })
  })
}

fn add_follow_up(edit db: State, id: Str, user_id: Str) {
  stamp = stamp_by(edit db, user_id)
  db.follow_ups.put(id, FollowUp { conversation_id: "41", corrections: ["Don't."], stamp })
}

test "a follow-up is stamped by whoever made it, and only they or a maintainer can undo it" {
  expect is_allowed("bo", db => add_follow_up(edit db, "second", "bo"))
  expect not is_allowed("bo", db => add_follow_up(edit db, "second", "ann"))
  expect not is_allowed("ann", db => add_follow_up(edit db, "first", "ann"))
  expect is_allowed("ann", db => db.follow_ups.remove("first"))
  expect is_allowed("mo", maintainer, db => db.follow_ups.remove("first"))
  expect not is_allowed("bo", db => db.follow_ups.remove("first"))
}

test "a helper who strikes out her last use in a conversation leaves no tick there" {
  (uses_again, undoes_tick) = (each(false, true), each(false, true))
  may_strike_out = is_allowed("ann", Role.helper.rank(), db => {
    strike_out_first(edit db)
    if uses_again { add_use(edit db, "second", "ann") }
    if undoes_tick { db.follow_ups.remove("first") }
  })

  expect may_strike_out == (uses_again or undoes_tick)
}

fn add_handover(edit db: State, user_id: Str) {
  stamp = stamp_by(edit db, user_id)
  db.handovers.put(("41", stamp.step), Handover { taker: none, stamp })
}

test "only a maintainer can hand over or take back, in their own name and in order" {
  expect is_allowed("mo", maintainer, db => add_handover(edit db, "mo"))
  expect not is_allowed("mo", maintainer, db => add_handover(edit db, "mel"))
  expect not is_allowed("ann", Role.helper.rank(), db => add_handover(edit db, "ann"))
  expect not is_allowed("mo", maintainer, db => {
    stamp = stamp_by(edit db, "mo")
    db.handovers.put(("41", stamp.step + each(-1, 1)), Handover { taker: none, stamp })
  })
}

test "a handover is never changed or deleted" {
  var before = State {}
  add_handover(edit before, "mo")
  var after = copy before, tx = saved_state.fake_tx("mo", Moment.epoch(), maintainer)
  if each(false, true) {
    after.handovers.remove(("41", 1))
  } else {
    _ = after.handovers.update(("41", 1), handover => { handover.stamp.at += 1s })
  }

  saved_state.run_rules(before, after, edit tx)
  expect tx.broken_rule is not none
}

fn add_request(edit db: State, user_id: Str, helper_id: Str) {
  stamp = stamp_by(edit db, user_id)
  db.requests.put(("41", helper_id, stamp.step), Request { reason: none, stamp })
}

test "a request for cover is never forged, changed or deleted" {
  expect is_allowed("ann", db => add_request(edit db, "ann", "ann"))
  expect not is_allowed("bo", maintainer, db => add_request(edit db, "ann", "bo"))
  expect not is_allowed("bo", maintainer, db => add_request(edit db, "bo", "ann"))

  var before = State {}
  add_request(edit before, "ann", "ann")
  var after = copy before, tx = saved_state.fake_tx("ann", Moment.epoch(), maintainer)
  if each(false, true) {
    after.requests.remove(("41", "ann", 1))
  } else {
    _ = after.requests.update(("41", "ann", 1), request => { request.stamp.at += 1s })
  }

  saved_state.run_rules(before, after, edit tx)
  expect tx.broken_rule is not none
}
