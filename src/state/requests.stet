// The table `requests`.
part of state

fn keep_request_rules(before: State, after: State, edit tx: saved_state.Tx) {
  are_honest = after.requests.all_changes(before.requests, (key, old_row, new_row) => {
    added = new_row else return false
    old_row is none
      and key.1 == tx.user_id
      and key.2 == added.stamp.step
      and is_fresh(added.stamp, before, after, tx)
  })

  kept_requests =
    tx.keeps_rule("a request for cover is never forged, changed or deleted", are_honest)
  proved require kept_requests
}

fn keep_requests_past(before: State, after: State, edit checks: saved_state.Checks) {
  are_past = after.requests.all_changes(before.requests, (key, _, _) => key.2 <= after.last_step)
  kept_order = checks.keeps_rule("no request is ahead of the steps", are_past)
  proved require kept_order
  proved require if before.requests_are_past() and checks.have_passed() {
    after.requests_are_past()
  }
}

spec fn State.requests_are_past(self) -> Bool {
  every key: (Text, Text, Int) {
    if @requests.row(key) is not none { key.2 <= @last_step }
  }
}

// ## Lookups

// The step of her latest request or withdrawal in a conversation.
pub fn State.last_request_step(self, user_id: Str, conversation_id: Str) -> Int? {
  claim if result is some(last) { @requests.row((conversation_id, user_id, last)) is not none }
  claim every step: Int {
    if @requests.row((conversation_id, user_id, step)) is not none {
      result is some(last) and step <= last
    }
  }

  @requests.all().under((conversation_id, user_id)).reversed().limit(1).keys().first()?.2
}
