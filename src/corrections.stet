// A helper's list of conversations to correct, and ticking them off.
import calls { Seen }
import server/backend { Tx, User }
import ./access { Conversation, Viewer }
import ./account
import ./cover
import ./owed
import ./records { FollowUp, Use, VersionKey }
import ./roles { Role }
import ./state { State }

// A conversation that needs correcting. `fixed_answer_ids` are those of its answers that have a
// better version to send. If the viewer is its taker, `handed_by` names who handed it over. If
// it's on her list she may ask for cover, and `request` is her reason if she has.
pub data Task {
  reference: Text,
  due: Due,
  fixed_answer_ids: List<Text>,
  may_follow_up: Bool,
  handed_by: Text?,
  is_on_list: Bool,
  request: Text?,
}

// All that a tick would clear. The page sends this back with the tick, which is refused if any of
// it has changed, so that nobody clears a correction that they haven't seen.
pub data Due { conversation_id: Text, corrections: List<DueCorrection> }

// A version's correction, as someone was shown it. `marked_step` changes if the version is marked
// again, even in the same words.
//
// This is the shape to compare. DueCorrection and answers.ShownMark hold the same three things, but
// their fields are names in the calls' JSON, which scripts and open pages rely on. So the page
// turns each into this, in site/src/shown_corrections.stet.
pub data ShownCorrection { version: VersionKey, text: Text, marked_step: Int }

pub fn shown_correction(db: State, version: VersionKey) -> ShownCorrection {
  mark = db.mark_on(version)
  ShownCorrection { version, text: mark.correction, marked_step: mark.stamp.step }
}

// A ShownCorrection, with its answer's title and the uses that need it.
pub data DueCorrection {
  answer_id: Text,
  number: Int,
  title: Text,
  text: Text,
  marked_step: Int,
  sendings: List<Sending>,
}

// `step` tells apart two uses that have the same sender and time.
pub data Sending { sender: Text, at: Moment, step: Int }

// Whether this shows a use, with its version's correction as that now stands.
spec fn DueCorrection.is_for(self, db: State, use: Use) -> Bool {
  (@answer_id, @number) == use.version
    and db.marks.row(use.version) is some(mark)
    and @text == mark.correction
    and @marked_step == mark.stamp.step
    and (any sending in @sendings { sending.step == use.stamp.step })
}

spec fn Due.shows(self, db: State, use: Use) -> Bool {
  use.conversation_id == @conversation_id
    and (any correction in @corrections { correction.is_for(db, use) })
}

// It has every correction that its conversation needs, and no other.
pub spec fn Due.is_exact(self, db: State) -> Bool {
  lacks_none = every use: Use {
    if owed.is_outstanding(db, use) and use.conversation_id == @conversation_id { @shows(db, use) }
  }

  all_are_needed = every correction in @corrections {
    any use: Use {
      owed.is_outstanding(db, use)
        and use.conversation_id == @conversation_id
        and correction.is_for(db, use)
    }
  }

  lacks_none and all_are_needed
}

// The conversation that got its bad advice longest ago comes first.
export query mine(user: User, db: State) -> List<Task> {
  claim succeeds == (user.role >= Role.helper.rank())

  // It has exactly the conversations that are hers to correct, each once.
  claim if succeeds {
    every id: Text {
      owed.is_on_list(db, user.id, id) == (any item in result { item.due.conversation_id == id })
    }
  }

  claim if succeeds { result.all_distinct(item => item.due.conversation_id) }

  // Each has all the corrections that it needs, whoever's advice they're for, and she may tick it.
  claim if succeeds {
    every item in result { item.due.is_exact(db) and item.may_follow_up }
  }

  // Each is just what `follow_up` compares a tick with, so one from a fresh list is accepted.
  claim if succeeds {
    every item in result { item.due == due_in(db, item.due.conversation_id) }
  }

  viewer = access.viewer_for(user)
  tasks_for(db, viewer, owed.list_for_helper(db, viewer.id))
}

// The cards for conversations that are on her list.
pub fn tasks_for(db: State, viewer: Viewer, ids: [Text]) -> List<Task> {
  proved require every id in ids { owed.is_on_list(db, viewer.id, id) }
  claim succeeds and result.size == ids.size
  claim if succeeds {
    every i, item in result {
      item.due.conversation_id == ids[i]
        and item.due == due_in(db, ids[i])
        and item.due.is_exact(db)
        and item.may_follow_up
    }
  }

  // She may see and tick each of them.
  prove every id in ids {
    access.has_recorded_in(db, viewer.id, id) or access.was_handed(db, viewer.id, id)
  }

  prove every id in ids {
    access.has_sent_to(db, viewer.id, id) or owed.is_taker(db, viewer.id, id)
  }

  listed = ids.map(id => task_for(db, viewer, access.conversation(db, viewer, id), true))
  prove every i, id in ids { listed[i].due.conversation_id == id }
  prove every i in 0..listed.size { listed[i].due.is_exact(db) }
  prove every i in 0..listed.size { listed[i].may_follow_up }
  listed
}

pub data Done { key id: Text, conversation_id: Text, reference: Text, at: Moment }

// The user's last few follow-ups, newest first.
export query my_latest(user: User, db: State) -> List<Done> {
  viewer = access.viewer_for(user)
  latest = db.follow_ups.all_with_key(it => it.user, viewer.id).reversed().limit(8)
  latest.to_list().filter_map(((id, saved)) => {
    // A former maintainer may have followed up a conversation that she can no longer see.
    found = try access.find_conversation(db, viewer, saved.conversation_id)
    some(Done { id, conversation_id: found.id, reference: found.reference, at: saved.stamp.at })
  })
}

pub fn task_for(db: State, viewer: Viewer, conversation: Conversation, is_on_list: Bool) -> Task {
  claim result.due.conversation_id == conversation.id and result.due.is_exact(db)
  claim result.due == due_in(db, conversation.id)
  claim result.may_follow_up == conversation.may_follow_up

  due = due_in(db, conversation.id)
  answer_ids = due.corrections.map(correction => copy correction.answer_id)
  handed_by = match owed.lasting_handover(db, conversation.id) {
    some(handover) if handover.taker_id == viewer.id =>
      some(account.name_of(db, handover.maintainer_id))
    else => none
  }

  asked = if is_on_list { cover.open_request(db, viewer.id, conversation.id) } else { none }
  Task {
    reference: conversation.reference,
    due,
    fixed_answer_ids: answer_ids.filter(id => db.answers.get(id)?.is_retired == false),
    may_follow_up: conversation.may_follow_up,
    handed_by,
    is_on_list,
    request: asked.map(saved => access.reason(conversation, saved)),
  }
}

pub fn due_in(db: State, conversation_id: Text) -> Due {
  claim result.conversation_id == conversation_id and result.is_exact(db)

  uses = owed.in_conversation(db, conversation_id)
  versions = owed.version_keys(uses)
  corrections = versions.map(key => due_correction(db, key, uses.filter(use => use.version == key)))
  prove every i, key in versions {
    every use in uses {
      if use.version == key { corrections[i].is_for(db, use) }
    }
  }

  prove every use in uses {
    any correction in corrections { correction.is_for(db, use) }
  }

  prove every correction in corrections {
    any use in uses { correction.is_for(db, use) }
  }

  Due { conversation_id, corrections }
}

fn due_correction(db: State, key: VersionKey, uses: [Use]) -> DueCorrection {
  claim every use in uses {
    if use.version == key { result.is_for(db, use) }
  }

  shown = shown_correction(db, key)
  DueCorrection {
    answer_id: key.0,
    number: key.1,
    title: db.title_of(key),
    text: shown.text,
    marked_step: shown.marked_step,
    sendings: uses.map(use => Sending {
      sender: account.name_of(db, use.stamp.user_id),
      at: use.stamp.at,
      step: use.stamp.step,
    }),
  }
}

spec fn may_tick(user: User, db: State, conversation_id: Str) -> Bool {
  user.role >= Role.maintainer.rank()
    or (user.role >= Role.helper.rank()
      and (access.has_sent_to(db, user.id, conversation_id)
        or owed.is_taker(db, user.id, conversation_id)))
}

// Returns the follow-up's id.
export mutation follow_up(user: User, edit db: State, edit tx: Tx, seen: Seen<Due>) -> Text {
  // It's accepted from anyone who may tick, unless their screen is out of date.
  claim succeeds
    == (may_tick(user, old db, seen.value.conversation_id)
      and owed.needs_correcting(old db, seen.value.conversation_id)
      and seen.value == due_in(old db, seen.value.conversation_id))

  // A tick makes no difference to any other conversation.
  claim every use: Use {
    use.conversation_id == seen.value.conversation_id
      or owed.is_uncorrected(db, use) == owed.is_uncorrected(old db, use)
  }

  // It's saved in the name of whoever ticked, and leaves nothing in that conversation to correct.
  claim if succeeds {
    db.follow_ups.row(result) is some(saved)
      and saved.conversation_id == seen.value.conversation_id
      and saved.stamp.user_id == tx.user_id
  }

  claim if succeeds and (old db).is_in_order() {
    not owed.needs_correcting(db, seen.value.conversation_id)
  }

  // It ends any handover or request there just by being saved, so undoing it brings them back.
  claim if succeeds and (old db).is_in_order() {
    every user_id: Text {
      not owed.is_taker(db, user_id, seen.value.conversation_id)
        and not cover.is_asking(db, user_id, seen.value.conversation_id)
    }
  }

  claim identical(db.handovers, old db.handovers) and identical(db.requests, old db.requests)

  // The rest of the record is as it was.
  claim if succeeds {
    (old db).follow_ups.row(result) is none
      and db.follow_ups.differs_only_at(old db.follow_ups, result)
  }

  claim identical(db.uses, old db.uses) and identical(db.marks, old db.marks)

  // It clears no use that wasn't on their screen, with its correction as that now stands.
  claim every use: Use {
    if owed.is_outstanding(old db, use) and not owed.is_outstanding(db, use) {
      seen.value.shows(old db, use)
    }
  }

  conversation =
    access.conversation_to_follow_up(db, access.viewer_for(user), seen.value.conversation_id)
  due = due_in(db, conversation.id)
  if due.corrections.is_empty() {
    fail calls.invalid(
      "That conversation no longer needs correcting. Someone may have just followed it up."
    )
  }

  seen.check_unchanged(
    due,
    "What this conversation needs has changed since you saw it. Read it again before you tick it off.",
  )
  save_follow_up(edit db, edit tx, due)
}

// Returns its id. The caller has checked that she may tick this, and was shown all of it.
pub fn save_follow_up(edit db: State, edit tx: Tx, due: Due) -> Text {
  (id, stamp) = (tx.new_id(), db.next_stamp(tx))
  corrections = Set.of(due.corrections.map(correction => copy correction.text)).into_list()
  db.follow_ups.insert(id, FollowUp { conversation_id: due.conversation_id, corrections, stamp })
  id
}

// A conversation's latest follow-up can be undone, by whoever made it or by a maintainer.
spec fn may_undo(user: User, db: State, tick: FollowUp) -> Bool {
  is_last = every id: Text {
    if db.follow_ups.row(id) is some(other) and other.conversation_id == tick.conversation_id {
      other.stamp.step <= tick.stamp.step
    }
  }

  is_last
    and (user.role >= Role.maintainer.rank()
      or (user.role >= Role.helper.rank() and tick.stamp.user_id == user.id))
}

// For a tick that was a slip.
export mutation undo(user: User, edit db: State, id: Text) {
  claim succeeds == ((old db).follow_ups.row(id) is some(tick) and may_undo(user, old db, tick))

  // That follow-up is gone, and the rest of the record is as it was.
  claim if succeeds { db.follow_ups.row(id) is none }
  claim db.follow_ups.differs_only_at(old db.follow_ups, id)
  claim identical(db.uses, old db.uses) and identical(db.marks, old db.marks)

  // It never clears a correction, and reopens none in another conversation.
  claim every use: Use {
    if owed.is_outstanding(db, use) != owed.is_outstanding(old db, use) {
      owed.is_outstanding(db, use)
        and (old db).follow_ups.row(id)?.conversation_id == use.conversation_id
    }
  }

  saved = access.follow_up_to_undo(db, access.viewer_for(user), id)
  if not is_latest(db, saved) {
    fail calls.invalid(
      "That conversation has been followed up again since, so this can't be undone."
    )
  }

  db.follow_ups.remove(id)
}

pub fn is_latest(db: State, saved: FollowUp) -> Bool {
  not owed.is_followed_up_since(db, saved.conversation_id, saved.stamp.step)
}

// Nothing calls this. It proves that a tick can be undone straight away, and that this brings back
// just what it cleared.
pub fn tick_and_undo(user: User, edit db: State, edit tx: Tx, seen: Seen<Due>) -> ProofOnly<Bool> {
  claim if user.id == old tx.user_id and (old db).is_in_order() { succeeds and result }

  spec before = db
  id = follow_up(user, edit db, edit tx, seen) catch _ { return proof_only(true) }
  undo(user, edit db, id)
  proof_only(owed.is_unchanged(before, db))
}
