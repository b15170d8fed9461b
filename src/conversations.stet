// The history of one conversation.
import server/backend { User }
import ./access { Viewer }
import ./account
import ./corrections { Task }
import ./owed
import ./records { FollowUp, Stamp, Use }
import ./roles { Role }
import ./state { State }

// `events` has the oldest first. `to_do` is none unless the conversation needs correcting.
// `texts` has each version that was sent there once, however often it was sent.
pub data History {
  reference: Text,
  to_do: Task?,
  handover: ShownHandover?,
  events: List<Event>,
  texts: List<VersionText>,
}

// A handover that still lasts.
pub data ShownHandover { step: Int, taker: Text, may_take_back: Bool }

pub data VersionText { answer_id: Text, number: Int, text: Text }

pub data Event { key id: Text, person: Text, at: Moment, may_undo: Bool, what: Happening }

pub type Happening =
  | sent(SentText)
  | followed_up(corrections: List<Text>)
  | asked_for_cover(reason: Text)
  | withdrew
  | handed_over(taker: Text)
  | taken_back

pub data SentText { answer_id: Text, number: Int, title: Text, status: Status }

// What has become of a use.
pub type Status = needs_correcting | corrected | stands | struck_out

pub fn status_of(db: State, use: Use) -> Status {
  claim (result is :needs_correcting) == owed.is_uncorrected(db, use)

  if not use.was_sent { return :struck_out }
  if not db.marks.has(use.version) { return :stands }
  if owed.is_owed(db, use) { :needs_correcting } else { :corrected }
}

export query history(user: User, db: State, id: Text) -> History {
  // A helper reads it, with its reference and reasons, only if she has had a part in it.
  claim if user.role < Role.maintainer.rank() {
    succeeds
      == (user.role >= Role.helper.rank()
        and (access.has_recorded_in(db, user.id, id) or access.was_handed(db, user.id, id)))
  }

  claim if succeeds { (result.to_do is not none) == owed.needs_correcting(db, id) }
  claim if succeeds and result.to_do is some(item) {
    item.due.conversation_id == id and item.due.is_exact(db)
  }

  viewer = access.viewer_for(user)
  conversation = access.conversation(db, viewer, id)
  var by_step = List<(Int, Event)>()
  for (use_id, use) in db.uses.all_with_key(it => it.conversation, id).to_list() {
    by_step.push((use.stamp.step, use_event(db, viewer, use_id, use)))
  }

  for (follow_up_id, saved) in db.follow_ups.all_with_key(it => it.conversation, id).to_list() {
    by_step.push((saved.stamp.step, follow_up_event(db, viewer, follow_up_id, saved)))
  }

  for saved in db.requests.all().under(id).values() {
    what: Happening = match saved.reason {
      some(reason) => :asked_for_cover(access.reason(conversation, reason))
      none => :withdrew
    }

    by_step.push((saved.stamp.step, fixed_event(db, saved.stamp, what)))
  }

  for saved in db.handovers.all().under(id).values() {
    what: Happening = match saved.taker {
      some(taker) => :handed_over(account.name_of(db, taker.id))
      none => :taken_back
    }

    by_step.push((saved.stamp.step, fixed_event(db, saved.stamp, what)))
  }

  to_do = corrections.task_for(db, viewer, conversation, owed.correctors_in(db, id).has(viewer.id))
  History {
    reference: conversation.reference,
    to_do: if to_do.due.corrections.is_empty() { none } else { to_do },
    handover: owed.lasting_handover(db, id).map(handover => ShownHandover {
      step: handover.step,
      taker: account.name_of(db, handover.taker_id),
      may_take_back: viewer.is_maintainer,
    }),
    events: by_step.sorted_by(entry => entry.0).map(entry => copy entry.1),
    texts: owed.version_keys(owed.uses_in(db, id))
      .map(key => VersionText { answer_id: key.0, number: key.1, text: db.version(key).text }),
  }
}

// For filling in the form when a helper comes to an answer from a conversation.
export query reference_of(user: User, db: State, id: Text?) -> Text? {
  viewer = access.viewer_for(user)
  access.find_conversation(db, viewer, try id)?.reference
}

fn use_event(db: State, viewer: Viewer, id: Str, use: Use) -> Event {
  Event {
    id,
    person: account.name_of(db, use.stamp.user_id),
    at: use.stamp.at,
    may_undo: use.was_sent and access.is_own_use(viewer, use),
    what: :sent(SentText {
      answer_id: use.version.0,
      number: use.version.1,
      title: db.title_of(use.version),
      status: status_of(db, use),
    }),
  }
}

fn follow_up_event(db: State, viewer: Viewer, id: Str, saved: FollowUp) -> Event {
  Event {
    id,
    person: account.name_of(db, saved.stamp.user_id),
    at: saved.stamp.at,
    may_undo: access.may_undo(viewer, saved) and corrections.is_latest(db, saved),
    what: :followed_up(saved.corrections),
  }
}

// An event that can't be undone, and so needs no id but its step.
fn fixed_event(db: State, stamp: Stamp, what: Happening) -> Event {
  Event {
    id: "{stamp.step}",
    person: account.name_of(db, stamp.user_id),
    at: stamp.at,
    may_undo: false,
    what,
  }
}
