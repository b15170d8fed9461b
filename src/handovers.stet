// Handing conversations to someone who can correct them, and taking them back.
import calls { Seen }
import server/backend { Tx, User }
import server/private_rows { Private }
import ./access { Conversation, Maintainer }
import ./notices
import ./cover
import ./owed
import ./records { Handover, Reference, Taker, Use }
import ./roles { Role }
import ./state { State }

// A waiting conversation as a maintainer saw it. `handover_step` is that of its latest handover or
// taking back. `reference_step` is that of a use with the reference that he saw, which stands in
// for the text so that thousands of these fit in one request.
pub data Choice { conversation_id: Text, handover_step: Int?, reference_step: Int }

// It still needs correcting, and hasn't been handed over or taken back since he saw it.
pub spec fn Choice.is_up_to_date(self, db: State) -> Bool {
  names_a_use = any use: Use {
    owed.is_saved(db, use)
      and use.conversation_id == @conversation_id
      and use.stamp.step == @reference_step
  }

  names_a_use
    and owed.needs_correcting(db, @conversation_id)
    and db.last_handover_step(@conversation_id) == @handover_step
}

pub fn choice_of(db: State, maintainer: Maintainer, conversation: Conversation) -> Choice {
  claim result.conversation_id == conversation.id
  claim result.is_up_to_date(db) == owed.needs_correcting(db, conversation.id)

  named = owed.uses_in(db, conversation.id).first_where(
    use => access.reference(maintainer.viewer, use.reference) == conversation.reference
  ) else panic("a conversation is known by one of its uses' references")
  Choice {
    conversation_id: conversation.id,
    handover_step: db.last_handover_step(conversation.id),
    reference_step: named.stamp.step,
  }
}

export mutation hand_over(
  user: User,
  edit db: State,
  edit tx: Tx,
  chosen: List<Choice>,
  taker_id: Text,
) {
  claim succeeds
    == (user.role >= Role.maintainer.rank()
      and (old tx).members.get(taker_id) is some(named)
      and access.is_active(named)
      and not chosen.is_empty()
      and every choice in chosen { choice.is_up_to_date(old db) })

  // All that has been sent there is then hers to correct, and nobody is asking for cover there.
  claim if succeeds and (old db).is_in_order() {
    every choice in chosen { is_all_hers(db, taker_id, choice.conversation_id) }
  }

  // Nothing starts or stops needing a correction, and no other conversation changes hands.
  claim owed.is_unchanged(old db, db)
  claim identical(db.follow_ups, old db.follow_ups) and identical(db.requests, old db.requests)
  claim every key: (Text, Int) {
    db.handovers.row(key) == (old db).handovers.row(key)
      or any choice in chosen { choice.conversation_id == key.0 }
  }

  maintainer = access.maintainer_for(user)
  if not (tx.members.get(taker_id) is some(member) and access.is_active(member)) {
    fail calls.invalid("Nothing was handed over. Choose someone who is active on the team.")
  }

  if chosen.is_empty() { fail calls.invalid("Choose the conversations to hand over.") }
  var takers = List<Taker>()
  for done, choice in chosen {
    invariant takers.size == done and every taker in takers { taker.id == taker_id }
    invariant every earlier in chosen[..done] { earlier.is_up_to_date(db) }

    reference = chosen_reference(db, maintainer, choice)
    takers.push(Taker { id: taker_id, reference: Private(taker_id, reference) })
  }

  stamp = db.next_stamp(tx)
  for done, choice in chosen {
    invariant every key: (Text, Int) {
      is_new = (old db).handovers.row(key) is none
        and key.1 == stamp.step
        and any earlier in chosen[..done] { earlier.conversation_id == key.0 }
      if is_new {
        db.handovers.row(key) is some(added)
          and added.stamp == stamp
          and added.taker?.id == taker_id
      } else {
        db.handovers.row(key) == (old db).handovers.row(key)
      }
    }

    key: (Text, Int) = (choice.conversation_id, stamp.step)
    if db.handovers.has(key) { continue }  // It was in `chosen` twice.
    db.handovers.insert(key, Handover { taker: takers[done], stamp })
  }

  prove if (old db).is_in_order() {
    every choice in chosen {
      owed.hands_to(db, taker_id, choice.conversation_id, stamp.step)
        and owed.lasts(db, choice.conversation_id, stamp.step)
    }
  }

  notices.notify(edit tx, taker_id)
}

spec fn is_all_hers(db: State, taker_id: Str, conversation_id: Str) -> Bool {
  covers_all = every use: Use {
    if owed.is_saved(db, use) and use.conversation_id == conversation_id {
      owed.is_handed_over(db, use)
    }
  }

  covers_all
    and owed.is_taker(db, taker_id, conversation_id)
    and every user_id: Text { not cover.is_asking(db, user_id, conversation_id) }
}

// The reference that he saw. This refuses a choice that's out of date.
fn chosen_reference(db: State, maintainer: Maintainer, choice: Choice) -> Reference {
  claim succeeds == choice.is_up_to_date(db)

  uses = owed.uses_in(db, choice.conversation_id)
  named = uses.first_where(use => use.stamp.step == choice.reference_step)
    else fail calls.not_found("There's no such conversation.")
  reference = access.reference(maintainer.viewer, named.reference)
    else panic("a maintainer can read any reference")
  if not uses.any(use => owed.is_owed(db, use)) {
    fail out_of_date("{reference} no longer needs correcting")
  }

  if db.last_handover_step(choice.conversation_id) != choice.handover_step {
    fail out_of_date("{reference} has been handed over or taken back since you chose it")
  }

  reference
}

fn out_of_date(why: Str) -> calls.CallError {
  calls.invalid("Nothing was handed over, because {why}. Choose again.").with_code("out_of_date")
}

// Returns a conversation to its senders. `seen_step` is that of the handover that he saw.
export mutation take_back(user: User, edit db: State, edit tx: Tx, id: Text, seen_step: Seen<Int>) {
  claim succeeds
    == (user.role >= Role.maintainer.rank() and owed.lasts(old db, id, seen_step.value))

  // Each use there is then its sender's to correct.
  claim if succeeds and (old db).is_in_order() {
    every step: Int { not owed.lasts(db, id, step) }
  }

  claim owed.is_unchanged(old db, db)
  claim identical(db.follow_ups, old db.follow_ups) and identical(db.requests, old db.requests)
  claim every key: (Text, Int) {
    key.0 == id or db.handovers.row(key) == (old db).handovers.row(key)
  }

  _ = access.maintainer_for(user)
  handover =
    owed.lasting_handover(db, id) else fail calls.invalid("That handover has already ended.")
  seen_step.check_unchanged(handover.step, "It has been handed over again since you saw it.")
  stamp = db.next_stamp(tx)
  db.handovers.insert((id, stamp.step), Handover { taker: none, stamp })
  returned = owed.in_conversation(db, id).filter(use => use.stamp.step < handover.step)
  notices.notify_correctors(db, edit tx, returned)
}
