// The table `requests`.
part of state

fn keep_request_rules(before: State, after: State, edit tx: saved_state.Tx) {
  are_honest = after.requests.all_changes(before.requests, (key, old_row, new_row) => {
    added = new_row else return false
    old_row is none
      and key.1 == tx.user_id
      and key.2 == added.stamp.step
      and is_fresh(added.stamp, before, after, tx)
  })

  kept_requests =
    tx.keeps_rule("a request for cover is never forged, changed or deleted", are_honest)
  proved require kept_requests
}

// ## Lookups

// The step of her latest request or withdrawal in a conversation.
pub fn State.last_request_step(self, user_id: Str, conversation_id: Str) -> Int? {
  claim if result is some(last) { @requests.row((conversation_id, user_id, last)) is not none }
  claim every step: Int {
    if @requests.row((conversation_id, user_id, step)) is not none {
      result is some(last) and step <= last
    }
  }

  @requests.all().under((conversation_id, user_id)).reversed().limit(1).keys().first()?.2
}
