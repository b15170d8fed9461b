// The rules for which conversations need correcting, and whose lists they're on. That's never
// saved, but is worked out from the uses, marks, follow-ups and handovers, so it can't fall out of
// step with them.
import ./records { Use, VersionKey }
import ./state { State }

// ## The rule

// A misleading version was sent, and its conversation hasn't been followed up since that version
// was marked. A follow-up from before it was sent doesn't count.
pub spec fn is_uncorrected(db: State, use: Use) -> Bool {
  use.was_sent
    and db.marks.row(use.version) is some(mark)
    and not (any id: Text {
      db.follow_ups.row(id) is some(follow_up)
        and follow_up.conversation_id == use.conversation_id
        and follow_up.stamp.step > mark.stamp.step
        and follow_up.stamp.step > use.stamp.step
    })
}

pub spec fn is_saved(db: State, use: Use) -> Bool {
  any id: Text { db.uses.row(id) == use }
}

// A saved use that needs correcting. Each mutation claims what it does to these, and each list
// claims that it shows them.
pub spec fn is_outstanding(db: State, use: Use) -> Bool {
  is_saved(db, use) and is_uncorrected(db, use)
}

pub spec fn needs_correcting(db: State, conversation_id: Str) -> Bool {
  any use: Use {
    is_outstanding(db, use) and use.conversation_id == conversation_id
  }
}

// The handover at this step hasn't been replaced or taken back, and no follow-up has come since.
pub spec fn lasts(db: State, conversation_id: Str, step: Int) -> Bool {
  is_latest = every other: Int {
    if db.handovers.row((conversation_id, other)) is not none { other <= step }
  }

  is_latest
    and db.handovers.row((conversation_id, step))?.taker is not none
    and not (any id: Text {
      db.follow_ups.row(id) is some(follow_up)
        and follow_up.conversation_id == conversation_id
        and follow_up.stamp.step > step
    })
}

pub spec fn hands_to(db: State, user_id: Str, conversation_id: Str, step: Int) -> Bool {
  db.handovers.row((conversation_id, step))?.taker?.id == user_id
}

// She was handed the conversation, and that still lasts.
pub spec fn is_taker(db: State, user_id: Str, conversation_id: Str) -> Bool {
  any step: Int {
    lasts(db, conversation_id, step) and hands_to(db, user_id, conversation_id, step)
  }
}

// It was sent before a handover that still lasts.
pub spec fn is_handed_over(db: State, use: Use) -> Bool {
  any step: Int {
    lasts(db, use.conversation_id, step) and use.stamp.step < step
  }
}

// If this use needs correcting, it's for her to do.
pub spec fn falls_to(db: State, user_id: Str, use: Use) -> Bool {
  if is_handed_over(db, use) {
    is_taker(db, user_id, use.conversation_id)
  } else {
    use.stamp.user_id == user_id
  }
}

pub spec fn is_on_list(db: State, helper_id: Str, conversation_id: Str) -> Bool {
  any use: Use {
    is_outstanding(db, use)
      and use.conversation_id == conversation_id
      and falls_to(db, helper_id, use)
  }
}

// This version needs correcting there, and that's for her to do.
pub spec fn owes_version(db: State, helper_id: Str, conversation_id: Str, key: VersionKey) -> Bool {
  any use: Use {
    is_outstanding(db, use)
      and use.conversation_id == conversation_id
      and use.version == key
      and falls_to(db, helper_id, use)
  }
}

// Whoever has been handed what, nothing is left off every list, and nothing else is on one.
pub proof fn everything_is_on_a_list(db: State, id: Text) {
  claim needs_correcting(db, id) == any user_id: Text { is_on_list(db, user_id, id) }

  prove every use: Use {
    if is_outstanding(db, use) and not is_handed_over(db, use) {
      is_on_list(db, use.stamp.user_id, use.conversation_id)
    }
  }

  prove every step: Int {
    if lasts(db, id, step) {
      db.handovers.row((id, step))?.taker is some(taker) and is_taker(db, taker.id, id)
    }
  }
}

// A change made no difference to what needs correcting. This and `is_taken_back` also cover uses
// that aren't saved yet, since a version that nobody has sent may still be on someone's screen.
pub spec fn is_unchanged(before: State, after: State) -> Bool {
  identical(after.uses, before.uses)
    and every use: Use { is_uncorrected(after, use) == is_uncorrected(before, use) }
}

// After a change, everything that was sent of the chosen versions needs correcting, whatever had
// been followed up. Every other use needs just what it did.
pub spec fn is_taken_back(before: State, after: State, is_chosen: fn(VersionKey) -> Bool) -> Bool {
  identical(after.uses, before.uses) and every use: Use {
    if is_chosen(use.version) {
      is_uncorrected(after, use) == use.was_sent
    } else {
      is_uncorrected(after, use) == is_uncorrected(before, use)
    }
  }
}

// ## Finding what it applies to

pub fn is_owed(db: State, use: Use) -> Bool {
  claim result == is_uncorrected(db, use)

  if not use.was_sent { return false }
  mark = db.marks.get(use.version) else return false
  not is_followed_up_since(db, use.conversation_id, max(mark.stamp.step, use.stamp.step))
}

pub fn is_followed_up_since(db: State, conversation_id: Text, step: Int) -> Bool {
  claim result == any id: Text {
    db.follow_ups.row(id) is some(follow_up)
      and follow_up.conversation_id == conversation_id
      and follow_up.stamp.step > step
  }

  // This stops at the first row. A proof can't follow `limit` on an index.
  in_order = db.follow_ups.all_by(it => it.conversation_step).under(conversation_id)
  for _ in in_order.after((conversation_id, step)) { return true }
  false
}

// Every use in a conversation, even one that was struck out.
pub fn uses_in(db: State, id: Str) -> List<Use> {
  claim every use in result { is_saved(db, use) and use.conversation_id == id }
  claim every use: Use {
    if is_saved(db, use) and use.conversation_id == id { result.has(use) }
  }

  db.uses.all_with_key(it => it.conversation, id).values()
}

// The uses in a conversation that need correcting, whoever sent them.
pub fn in_conversation(db: State, id: Text) -> List<Use> {
  claim every use in result {
    is_saved(db, use) and use.conversation_id == id and is_uncorrected(db, use)
  }

  claim every use: Use {
    if is_saved(db, use) and use.conversation_id == id and is_uncorrected(db, use) {
      result.has(use)
    }
  }

  uses_in(db, id).filter(use => is_owed(db, use))
}

// A handover that still lasts.
pub data Lasting { step: Int, taker_id: Text, maintainer_id: Text }

pub fn lasting_handover(db: State, conversation_id: Text) -> Lasting? {
  claim every step: Int { lasts(db, conversation_id, step) == (result?.step == step) }
  claim if result is some(found) {
    hands_to(db, found.taker_id, conversation_id, found.step)
      and db.handovers.row((conversation_id, found.step))?.stamp.user_id == found.maintainer_id
  }

  step = try db.last_handover_step(conversation_id)
  saved = db.handovers.get((conversation_id, step)) else panic("that step came from a saved row")
  if is_followed_up_since(db, conversation_id, step) { return none }
  Lasting { step, taker_id: try saved.taker?.id, maintainer_id: saved.stamp.user_id }
}

// The id of whoever has to correct a use, if it needs that.
pub fn corrector_of(db: State, use: Use) -> Text {
  claim every user_id: Text { falls_to(db, user_id, use) == (user_id == result) }

  match lasting_handover(db, use.conversation_id) {
    some(handover) if use.stamp.step < handover.step => handover.taker_id
    else => use.stamp.user_id
  }
}

// The ids of those who have to correct these uses, each once.
pub fn correctors_of(db: State, uses: [Use]) -> List<Text> {
  claim every user_id: Text {
    result.has(user_id) == any use in uses { falls_to(db, user_id, use) }
  }

  Set.of(uses.map(use => corrector_of(db, use))).into_list()
}

// The ids of those whose lists a conversation is on, each once.
pub fn correctors_in(db: State, id: Text) -> List<Text> {
  claim every user_id: Text { result.has(user_id) == is_on_list(db, user_id, id) }

  correctors_of(db, in_conversation(db, id))
}

// The uses that one helper has to correct, oldest first. One that she both sent and was handed
// comes twice.
fn for_helper(db: State, id: Text) -> List<Use> {
  claim every use in result { is_outstanding(db, use) and falls_to(db, id, use) }
  claim every use: Use {
    if is_outstanding(db, use) and falls_to(db, id, use) { result.has(use) }
  }

  sent = db.uses.all_with_key(it => it.user, id).values()
  candidates = sent + uses_in_any(db, taken_by(db, id))
  prove every use in candidates { is_saved(db, use) }
  prove every use: Use {
    if is_saved(db, use) and falls_to(db, id, use) { candidates.has(use) }
  }

  hers = candidates.filter(use => is_owed(db, use) and corrector_of(db, use) == id)
  prove every use in candidates {
    if is_uncorrected(db, use) and falls_to(db, id, use) { hers.has(use) }
  }

  hers.sorted_by(use => use.stamp.step)
}

fn uses_in_any(db: State, ids: [Text]) -> List<Use> {
  claim every use in result { is_saved(db, use) }
  claim every use: Use {
    if is_saved(db, use) and ids.has(use.conversation_id) { result.has(use) }
  }

  ids.flat_map(id => uses_in(db, id))
}

// The ids of the conversations whose handovers to her still last.
fn taken_by(db: State, user_id: Text) -> List<Text> {
  claim every id: Text {
    if is_taker(db, user_id, id) { result.has(id) }
  }

  keys = db.handovers.all_with_key(it => it.taker, user_id).keys()
  prove every key: (Text, Int) {
    if hands_to(db, user_id, key.0, key.1) { keys.has(key) }
  }

  lasting = keys.filter(key => lasting_handover(db, key.0)?.step == key.1)
  prove every key in keys {
    if lasts(db, key.0, key.1) { lasting.has(key) }
  }

  lasting.map(key => copy key.0)
}

// The conversations that these uses were in, each once, in the order of their first use.
pub fn conversation_ids(uses: [Use]) -> List<Text> {
  claim every id: Text {
    result.has(id) == (any use in uses { use.conversation_id == id })
  }

  claim result.all_distinct(id => id)

  Set.of(uses.map(use => copy use.conversation_id)).into_list()
}

// The versions that these uses were of, each once, in the order of their first use.
pub fn version_keys(uses: [Use]) -> List<VersionKey> {
  claim every use in uses { result.has(use.version) }
  claim every key in result {
    any use in uses { use.version == key }
  }

  Set.of(uses.map(use => copy use.version)).into_list()
}

// The ids of the conversations on a helper's list.
pub fn list_for_helper(db: State, helper_id: Text) -> List<Text> {
  claim every id: Text { result.has(id) == is_on_list(db, helper_id, id) }
  claim result.all_distinct(id => id)

  conversation_ids(for_helper(db, helper_id))
}

// Those on her list where this version is hers to correct, in the same order.
pub fn list_for_version(db: State, helper_id: Text, key: VersionKey) -> List<Text> {
  claim every id: Text { result.has(id) == owes_version(db, helper_id, id, key) }
  claim result.all_distinct(id => id)

  hers = for_helper(db, helper_id)
  reached = Set.of(conversation_ids(hers.filter(use => use.version == key)))
  conversation_ids(hers).filter(id => reached.has(id))
}

pub fn count_for_helper(db: State, id: Text) -> Int { list_for_helper(db, id).size }
