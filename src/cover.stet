// Asking for someone else to correct a conversation.
import calls
import server/backend { Tx, User }
import server/private_rows { Private }
import ./access
import ./notices
import ./owed
import ./records { Reason, Request }
import ./roles { Role }
import ./state { State }

// A saved reason may be only zero-width spaces, and still has to open. A new one can't be.
pub type NewReason = Reason where not it.is_blank(), "Give a reason, of up to 200 characters."

// ## The rule

// She asked at this step, and hasn't withdrawn or asked again. No handover or follow-up has come
// since.
pub spec fn is_open(db: State, user_id: Str, conversation_id: Str, step: Int) -> Bool {
  is_latest = every other: Int {
    if db.requests.row((conversation_id, user_id, other)) is not none { other <= step }
  }

  was_handed_since = any other: Int {
    other > step and db.handovers.row((conversation_id, other))?.taker is not none
  }

  is_followed_up_since = any id: Text {
    db.follow_ups.row(id) is some(follow_up)
      and follow_up.conversation_id == conversation_id
      and follow_up.stamp.step > step
  }

  db.requests.row((conversation_id, user_id, step))?.reason is not none
    and is_latest
    and not was_handed_since
    and not is_followed_up_since
}

pub spec fn is_asking(db: State, user_id: Str, conversation_id: Str) -> Bool {
  any step: Int { is_open(db, user_id, conversation_id, step) }
}

// A request counts while the conversation is on its helper's list.
spec fn has_request(db: State, id: Str) -> Bool {
  any user_id: Text {
    is_asking(db, user_id, id) and owed.is_on_list(db, user_id, id)
  }
}

// The reason for her request, if that hasn't ended.
pub fn open_request(db: State, user_id: Str, conversation_id: Text) -> Private<Reason>? {
  claim (result is not none) == is_asking(db, user_id, conversation_id)
  claim every step: Int {
    if is_open(db, user_id, conversation_id, step) {
      db.requests.row((conversation_id, user_id, step))?.reason == result
    }
  }

  step = try db.last_request_step(user_id, conversation_id)
  if is_handed_since(db, conversation_id, step)
      or owed.is_followed_up_since(db, conversation_id, step) {
    return none
  }

  db.requests.get((conversation_id, user_id, step))?.reason
}

fn is_handed_since(db: State, conversation_id: Text, step: Int) -> Bool {
  claim result == any other: Int {
    other > step and db.handovers.row((conversation_id, other))?.taker is not none
  }

  later = db.handovers.all().under(conversation_id).after((conversation_id, step)).keys()
  prove every other: Int {
    later.has((conversation_id, other))
      == (other > step and db.handovers.row((conversation_id, other)) is not none)
  }

  later.any(key => db.handovers.get(key)?.taker is not none)
}

// The ids of the conversations where a request counts, each once.
pub fn asked_about(db: State) -> List<Text> {
  claim every id: Text { result.has(id) == has_request(db, id) }

  keys = db.requests.all().keys()
  ids = Set.of(keys.map(key => copy key.0)).into_list()
  prove every key: (Text, Text, Int) {
    if db.requests.row(key) is not none { ids.has(key.0) }
  }

  prove every id: Text {
    if has_request(db, id) { ids.has(id) }
  }

  ids.filter(id => is_asked_about(db, id))
}

fn is_asked_about(db: State, id: Text) -> Bool {
  claim result == has_request(db, id)

  owed.correctors_in(db, id).any(user_id => open_request(db, user_id, id) is not none)
}

// ## Asking and withdrawing

// What needs correcting, every list and every other request are as they were.
spec fn changes_only_her_request(before: State, after: State, user_id: Str, id: Str) -> Bool {
  owed.is_unchanged(before, after)
    and identical(after.handovers, before.handovers)
    and identical(after.follow_ups, before.follow_ups)
    and every key: (Text, Text, Int) {
      (key.0 == id and key.1 == user_id) or after.requests.row(key) == before.requests.row(key)
    }
}

export mutation ask(user: User, edit db: State, edit tx: Tx, id: Text, reason: NewReason) {
  claim succeeds == (user.role >= Role.helper.rank() and owed.is_on_list(old db, user.id, id))
  claim if succeeds and (old db).is_in_order() {
    open_request(db, user.id, id) == Private<Reason>(id, reason)
  }

  claim changes_only_her_request(old db, db, user.id, id)

  viewer = access.viewer_for(user)
  conversation = access.conversation_on_list(db, viewer, id)
  stamp = db.next_stamp(tx)
  request = Request { reason: Private<Reason>(conversation.id, reason), stamp }
  db.requests.insert((id, viewer.id, stamp.step), request)
  notices.notify_maintainers(edit tx)
}

export mutation withdraw(user: User, edit db: State, edit tx: Tx, id: Text) {
  claim succeeds == (user.role >= Role.helper.rank() and is_asking(old db, user.id, id))
  claim if succeeds and (old db).is_in_order() { not is_asking(db, user.id, id) }
  claim changes_only_her_request(old db, db, user.id, id)

  viewer = access.viewer_for(user)
  if open_request(db, viewer.id, id) is none {
    fail calls.not_found("You have no request for cover there. It may have just ended.")
  }

  stamp = db.next_stamp(tx)
  db.requests.insert((id, viewer.id, stamp.step), Request { reason: none, stamp })
}
