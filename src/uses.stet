// Recording where an answer was used.
import calls
import unicode
import server/backend { Tx, User }
import server/private_rows { Private }
import ./access
import ./owed
import ./records { Use }
import ./references
import ./roles { Role }
import ./state { State }

pub type Reference = records.Reference

pub data Receipt { use_id: Text, conversation_id: Text, is_misleading: Bool, is_retired: Bool }

// `number` is the version on the helper's screen. It's never refused for being out of date, or
// swapped for the current one, since that's the text that she has and may already have sent.
export mutation record(
  user: User,
  edit db: State,
  edit tx: Tx,
  answer_id: Text,
  number: Int,
  reference: Reference,
) -> Receipt {
  // A use of any version that was ever written is accepted, even if it's old, marked or retired.
  claim succeeds
    == (user.role >= Role.helper.rank()
      and (old db).versions.row((answer_id, number)) is not none
      and Reference.of(unicode.trim(reference)) is not none)

  // It's saved against that version, in the conversation that she named, as hers.
  claim if succeeds {
    db.uses.row(result.use_id) is some(saved)
      and saved.version == (answer_id, number)
      and saved.was_sent
      and saved.conversation_id == references.conversation_id(unicode.trim(reference))
      and saved.stamp.user_id == user.id
  }

  // The receipt names that conversation, and warns her if the version has been taken back or its
  // answer retired.
  claim if succeeds {
    result.conversation_id == references.conversation_id(unicode.trim(reference))
      and result.is_misleading == (db.marks.row((answer_id, number)) is not none)
      and db.answers.row(answer_id)?.is_retired == result.is_retired
  }

  // However often the conversation has been followed up, fresh bad advice isn't overlooked.
  claim if succeeds and (old db).is_in_order() and db.marks.row((answer_id, number)) is not none {
    db.uses.row(result.use_id) is some(saved) and owed.is_uncorrected(db, saved)
  }

  // It's her own to correct, even if the conversation has been handed over.
  claim if succeeds and (old db).is_in_order() {
    db.uses.row(result.use_id) is some(saved) and owed.falls_to(db, user.id, saved)
  }

  // No other use is changed, or starts or stops needing a correction.
  claim if succeeds {
    (old db).uses.row(result.use_id) is none and db.uses.differs_only_at(old db.uses, result.use_id)
  }

  claim every use: Use {
    owed.is_uncorrected(db, use) == owed.is_uncorrected(old db, use)
  }

  viewer = access.viewer_for(user)
  _ = access.version(db, viewer, (answer_id, number))
  trimmed = Reference.of(unicode.trim(reference))
    else fail calls.invalid("Enter a link or a reference.", field: "reference")
  (use_id, conversation_id) = (tx.new_id(), references.conversation_id(trimmed))
  stamp = db.next_stamp(tx)
  db.uses.insert(use_id, Use {
    version: (answer_id, number),
    conversation_id,
    reference: Private(viewer.id, trimmed),
    stamp,
  })

  answer = db.answers.get(answer_id) else panic("a version's answer is never deleted")
  Receipt {
    use_id,
    conversation_id,
    is_misleading: db.marks.has((answer_id, number)),
    is_retired: answer.is_retired,
  }
}

type Reply<E> = recorded(Receipt) | refused(E)

fn reply_to<E>(recording: fn() -> Receipt fails E) -> Reply<E> {
  receipt = recording() catch refusal { return :refused(refusal) }
  :recorded(receipt)
}

// Nothing calls this. It proves that the reply to a use, whether it's a receipt or a refusal, is
// the same whatever uses and follow-ups are saved. So it can't give away a reference, or confirm a
// guess.
pub fn reply_hides_other_uses(
  user: User,
  edit db: State,
  edit other_db: State,
  edit tx: Tx,
  answer_id: Text,
  number: Int,
  reference: Reference,
) -> ProofOnly<Bool> fails nothing {
  claim result

  (other_db.names, other_db.answers, other_db.versions, other_db.marks) =
    (copy db.names, copy db.answers, copy db.versions, copy db.marks)
  var other_tx = copy tx
  reply = reply_to(() => record(user, edit db, edit tx, answer_id, number, reference))

  // allow(lost-edit): Neither run is meant to be saved.
  other_reply =
    reply_to(() => record(user, edit other_db, edit other_tx, answer_id, number, reference))
  proof_only(identical(reply, other_reply))
}

// Striking this out leaves a helper with no use standing in its conversation.
spec fn is_helpers_last_use(user: User, db: State, id: Str, conversation_id: Str) -> Bool {
  has_no_other = every other_id: Text {
    if db.uses.row(other_id) is some(other) and other_id != id and other.was_sent {
      other.stamp.user_id != user.id or other.conversation_id != conversation_id
    }
  }

  user.role < Role.maintainer.rank()
    and db.uses.row(id) is some(use)
    and use.was_sent
    and use.conversation_id == conversation_id
    and has_no_other
}

// For a text that was never sent, or a reference that was mistyped. Returns whether that undid any
// of her follow-ups.
export mutation strike_out(user: User, edit db: State, id: Text) -> Bool {
  // A helper can strike out any use of her own, and nobody else's.
  claim succeeds
    == (user.role >= Role.helper.rank() and (old db).uses.row(id)?.stamp.user_id == user.id)

  // That use then needs no correction, whatever is marked later.
  claim if succeeds {
    db.uses.row(id) is some(struck) and not struck.was_sent and not owed.is_uncorrected(db, struck)
  }

  claim db.uses.differs_only_at(old db.uses, id) and identical(db.marks, old db.marks)

  // If it was a helper's last there, all of her follow-ups there go. Every other one stays.
  claim if succeeds {
    every tick_id: Text {
      if (old db).follow_ups.row(tick_id) is some(tick)
          and tick.stamp.user_id == user.id
          and is_helpers_last_use(user, old db, id, tick.conversation_id) {
        db.follow_ups.row(tick_id) is none
      } else {
        db.follow_ups.row(tick_id) == (old db).follow_ups.row(tick_id)
      }
    }
  }

  // The reply says whether any went.
  claim if succeeds {
    result == any tick_id: Text {
      db.follow_ups.row(tick_id) != (old db).follow_ups.row(tick_id)
    }
  }

  // The proof of State.rules needs this, in that rule's own terms.
  claim if succeeds
      and user.role < Role.maintainer.rank()
      and (old db).uses.row(id) is some(was)
      and was.was_sent {
    db.has_standing_use(user.id, was.conversation_id)
      or db.follow_ups_by(user.id, was.conversation_id).is_empty()
  }

  // It never clears another use's correction, and reopens none in another conversation.
  claim every other: Use {
    if owed.is_uncorrected(db, other) != owed.is_uncorrected(old db, other) {
      owed.is_uncorrected(db, other)
        and is_helpers_last_use(user, old db, id, other.conversation_id)
    }
  }

  viewer = access.viewer_for(user)
  use = access.own_use(db, viewer, id)
  if not use.was_sent { return false }
  db.uses.put(id, Use { ..use, was_sent: false })
  if access.keeps_follow_ups(db, viewer, use.conversation_id) { return false }

  tick_ids = db.follow_ups_by(viewer.id, use.conversation_id)
  for done, tick_id in tick_ids {
    invariant every key: Text {
      db.follow_ups.row(key)
        == if tick_ids[..done].has(key) { none } else { (old db).follow_ups.row(key) }
    }

    db.follow_ups.remove(tick_id)
  }

  not tick_ids.is_empty()
}
