// The counter `last_step`, which puts uses, marks, follow-ups, handovers and requests in order.
part of state

pub fn State.next_stamp(edit self, tx: saved_state.Tx) -> Stamp {
  @last_step += 1
  Stamp { user_id: tx.user_id, at: tx.now, step: @last_step }
}

// Whether a stamp is in the caller's name, and comes after everything that was saved before.
fn is_fresh(stamp: Stamp, before: State, after: State, tx: saved_state.Tx) -> Bool {
  stamp.user_id == tx.user_id and before.last_step < stamp.step <= after.last_step
}

fn keep_steps_in_order(before: State, after: State, edit checks: saved_state.Checks) {
  last = after.last_step
  kept_counter = checks.keeps_rule("the steps never go back", last >= before.last_step)
  proved require kept_counter

  are_past = after.uses.all_new_values(before.uses, it => it.stamp.step, it => it <= last)
    and after.marks.all_new_values(before.marks, it => it.stamp.step, it => it <= last)
    and after.follow_ups.all_new_values(before.follow_ups, it => it.stamp.step, it => it <= last)
    and after.handovers.all_changes(before.handovers, (key, _, _) => key.1 <= last)
    and after.requests.all_changes(before.requests, (key, _, _) => key.2 <= last)
  kept_order = checks.keeps_rule("no row is ahead of the steps", are_past)
  proved require kept_order
}

// No row is ahead of its time. So a new follow-up covers every mark and use so far, and none covers
// one that's still to come. `invariants` proves this for every saved State.
pub spec fn State.is_in_order(self) -> Bool {
  uses_are_past = every id: Text {
    if @uses.row(id) is some(use) { use.stamp.step <= @last_step }
  }

  marks_are_past = every key: VersionKey {
    if @marks.row(key) is some(mark) { mark.stamp.step <= @last_step }
  }

  follow_ups_are_past = every id: Text {
    if @follow_ups.row(id) is some(saved) { saved.stamp.step <= @last_step }
  }

  uses_are_past
    and marks_are_past
    and follow_ups_are_past
    and (every key: (Text, Int) { @handovers.row(key) is none or key.1 <= @last_step })
    and (every key: (Text, Text, Int) { @requests.row(key) is none or key.2 <= @last_step })
}

pub proof fn new_state_is_in_order() { claim State {}.is_in_order() }
