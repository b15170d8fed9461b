// Asking for someone else to correct a conversation.
import calls
import server/backend { Tx, User }
import server/private_rows { Private }
import ./access
import ./correction_mail
import ./owed
import ./records { Request }
import ./state { State }

pub type Reason = records.Reason

// ## The rule

// She asked at this step, and hasn't withdrawn or asked again. No handover or follow-up has come
// since.
pub spec fn is_open(db: State, user_id: Str, conversation_id: Str, step: Int) -> Bool {
  is_latest = every other: Int {
    if db.requests.row((conversation_id, user_id, other)) is not none { other <= step }
  }

  is_handed_since = any other: Int {
    other > step and db.handovers.row((conversation_id, other))?.taker is not none
  }

  is_followed_up_since = any id: Text {
    db.follow_ups.row(id) is some(follow_up)
      and follow_up.conversation_id == conversation_id
      and follow_up.stamp.step > step
  }

  db.requests.row((conversation_id, user_id, step))?.reason is not none
    and is_latest
    and not is_handed_since
    and not is_followed_up_since
}

// Her request counts if she's asking, and the conversation is on her list.
pub spec fn is_asking(db: State, user_id: Str, conversation_id: Str) -> Bool {
  any step: Int { is_open(db, user_id, conversation_id, step) }
}

// The reason for her request, if that hasn't ended.
pub fn open_request(db: State, user_id: Str, conversation_id: Text) -> Private<Reason>? {
  claim (result is not none) == is_asking(db, user_id, conversation_id)
  claim every step: Int {
    if is_open(db, user_id, conversation_id, step) {
      db.requests.row((conversation_id, user_id, step))?.reason == result
    }
  }

  step = try db.last_request_step(user_id, conversation_id)
  later = db.handovers.all().under(conversation_id).after((conversation_id, step)).values()
  if later.any(it => it.taker is not none) or owed.is_followed_up_since(db, conversation_id, step) {
    return none
  }

  db.requests.get((conversation_id, user_id, step))?.reason
}

// The ids of the conversations where a request counts, each once.
pub fn asked_about(db: State) -> List<Text> {
  claim every id: Text {
    result.has(id) == any user_id: Text {
      is_asking(db, user_id, id) and owed.is_on_list(db, user_id, id)
    }
  }

  Set.of(db.requests.all().keys().map(key => copy key.0))
    .into_list()
    .filter(
      id => owed.correctors_in(db, id).any(user_id => open_request(db, user_id, id) is not none)
    )
}

// ## Asking and withdrawing

export mutation ask(user: User, edit db: State, edit tx: Tx, id: Text, reason: Reason) {
  viewer = access.viewer_for(user)
  conversation = access.conversation_on_list(db, viewer, id)
  stamp = db.next_stamp(tx)
  request = Request { reason: Private(conversation.id, reason), stamp }
  db.requests.insert((id, viewer.id, stamp.step), request)
  correction_mail.notify_maintainers(edit tx)
}

export mutation withdraw(user: User, edit db: State, edit tx: Tx, id: Text) {
  viewer = access.viewer_for(user)
  if open_request(db, viewer.id, id) is none {
    fail calls.not_found("You have no request for cover there. It may have just ended.")
  }

  stamp = db.next_stamp(tx)
  db.requests.insert((id, viewer.id, stamp.step), Request { reason: none, stamp })
}
