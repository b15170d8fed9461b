// The counter `last_step`, which puts uses, marks, follow-ups, handovers and requests in order.
part of state

pub fn State.next_stamp(edit self, tx: saved_state.Tx) -> Stamp {
  @last_step += 1
  Stamp { user_id: tx.user_id, at: tx.now, step: @last_step }
}

// Whether a stamp is in the caller's name, and comes after everything that was saved before.
fn is_fresh(stamp: Stamp, before: State, after: State, tx: saved_state.Tx) -> Bool {
  stamp.user_id == tx.user_id and before.last_step < stamp.step <= after.last_step
}

fn keep_steps_in_order(before: State, after: State, edit checks: saved_state.Checks) {
  kept_counter = checks.keeps_rule("the steps never go back", after.last_step >= before.last_step)
  proved require kept_counter

  // Each table has its own copy of one rule, which the prover needs. It only shows that a start's
  // rows are past if each table's `proved require` comes straight after that table's own guard.
  // `stet prove --thorough` fails if they're merged, though a plain `stet prove` passes.
  keep_follow_ups_past(before, after, edit checks)
  keep_uses_past(before, after, edit checks)
  keep_marks_past(before, after, edit checks)
  keep_handovers_past(before, after, edit checks)
  keep_requests_past(before, after, edit checks)
}

// No row is ahead of its time. So a new follow-up covers every mark and use so far, and none covers
// one that's still to come. `invariants` proves this for every saved State.
pub spec fn State.is_in_order(self) -> Bool {
  @follow_ups_are_past()
    and @uses_are_past()
    and @marks_are_past()
    and @handovers_are_past()
    and @requests_are_past()
}

pub proof fn new_state_is_in_order() { claim State {}.is_in_order() }
