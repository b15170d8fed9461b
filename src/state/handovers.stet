// The table `handovers`.
part of state

fn keep_handover_rules(before: State, after: State, edit tx: saved_state.Tx) {
  is_hander = after.handovers.all_changes(before.handovers, (_, _, _) => is_maintainer(tx))
  kept_handers = tx.keeps_rule("only a maintainer can hand over or take back", is_hander)
  proved require kept_handers

  are_honest = after.handovers.all_changes(before.handovers, (key, old_row, new_row) => {
    added = new_row else return false
    old_row is none and key.1 == added.stamp.step and is_fresh(added.stamp, before, after, tx)
  })

  kept_handovers = tx.keeps_rule("a handover is never forged, changed or deleted", are_honest)
  proved require kept_handovers
}

fn keep_handovers_past(before: State, after: State, edit checks: saved_state.Checks) {
  are_past = after.handovers.all_changes(before.handovers, (key, _, _) => key.1 <= after.last_step)
  kept_order = checks.keeps_rule("no handover is ahead of the steps", are_past)
  proved require kept_order
  proved require if before.handovers_are_past() and checks.have_passed() {
    after.handovers_are_past()
  }
}

spec fn State.handovers_are_past(self) -> Bool {
  every key: (Text, Int) {
    if @handovers.row(key) is not none { key.1 <= @last_step }
  }
}

// ## Lookups

pub data HandoverIndexes { taker: store.Index<Text> }

pub HandoverIndexes is store.Indexes<(Text, Int), Handover> {
  fn add_keys(edit self, _key: (Text, Int), handover: Handover) {
    if handover.taker is some(taker) { @taker.add(taker.id) }
  }
}

// The step of a conversation's latest handover or taking back.
pub fn State.last_handover_step(self, conversation_id: Str) -> Int? {
  claim if result is some(last) { @handovers.row((conversation_id, last)) is not none }
  claim every step: Int {
    if @handovers.row((conversation_id, step)) is not none { result is some(last) and step <= last }
  }

  @handovers.all().under(conversation_id).reversed().limit(1).keys().first()?.1
}
