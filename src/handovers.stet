// Handing conversations to someone who can correct them, and taking them back.
import calls { Seen }
import server/backend { Tx, User }
import server/private_rows { Private }
import ./access { Conversation, Maintainer }
import ./correction_mail
import ./owed
import ./records { Handover, Reference, Taker }
import ./state { State }

// A waiting conversation as a maintainer saw it. `handover_step` is that of its latest handover or
// taking back. `reference_step` is that of a use with the reference that he saw, which stands in
// for the text so that thousands of these fit in one request.
pub data Choice { conversation_id: Text, handover_step: Int?, reference_step: Int }

pub fn choice_of(db: State, maintainer: Maintainer, conversation: Conversation) -> Choice {
  named = owed.uses_in(db, conversation.id).first_where(
    use => access.reference(maintainer.viewer, use.reference) == conversation.reference
  ) else panic("a conversation is known by one of its uses' references")
  Choice {
    conversation_id: conversation.id,
    handover_step: db.last_handover_step(conversation.id),
    reference_step: named.stamp.step,
  }
}

export mutation hand_over(
  user: User,
  edit db: State,
  edit tx: Tx,
  chosen: List<Choice>,
  taker_id: Text,
) {
  maintainer = access.maintainer_for(user)
  if not (tx.members.get(taker_id) is some(member) and access.is_active(member)) {
    fail calls.invalid("Nothing was handed over. Choose someone who is active on the team.")
  }

  if chosen.is_empty() { fail calls.invalid("Choose the conversations to hand over.") }
  for choice in chosen {
    reference = chosen_reference(db, maintainer, choice)
    taker = Taker { id: taker_id, reference: Private(taker_id, reference) }
    stamp = db.next_stamp(tx)
    db.handovers.insert((choice.conversation_id, stamp.step), Handover { taker, stamp })
  }

  correction_mail.notify(edit tx, taker_id)
}

// The reference that he saw. This refuses a choice that's out of date.
fn chosen_reference(db: State, maintainer: Maintainer, choice: Choice) -> Reference {
  uses = owed.uses_in(db, choice.conversation_id)
  named = uses.first_where(use => use.stamp.step == choice.reference_step)
    else fail calls.not_found("There's no such conversation.")
  reference = access.reference(maintainer.viewer, named.reference)
    else panic("a maintainer can read any reference")
  if not uses.any(use => owed.is_owed(db, use)) {
    fail out_of_date("{reference} no longer needs correcting")
  }

  if db.last_handover_step(choice.conversation_id) != choice.handover_step {
    fail out_of_date("{reference} has been handed over or taken back since you chose it")
  }

  reference
}

fn out_of_date(why: Str) -> calls.CallError {
  calls.invalid("Nothing was handed over, because {why}. Choose again.").with_code("out_of_date")
}

// Returns a conversation to its senders. `seen_step` is that of the handover that he saw.
export mutation take_back(user: User, edit db: State, edit tx: Tx, id: Text, seen_step: Seen<Int>) {
  _ = access.maintainer_for(user)
  handover =
    owed.lasting_handover(db, id) else fail calls.invalid("That handover has already ended.")
  seen_step.check_unchanged(handover.step, "It has been handed over again since you saw it.")
  stamp = db.next_stamp(tx)
  db.handovers.insert((id, stamp.step), Handover { taker: none, stamp })
  returned = owed.in_conversation(db, id).filter(use => use.stamp.step < handover.step)
  correction_mail.notify_correctors(db, edit tx, returned)
}
