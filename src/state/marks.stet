// The table `marks`.
part of state

fn keep_mark_rules(before: State, after: State, edit tx: saved_state.Tx) {
  is_marker = after.marks.all_changes(before.marks, (_, _, _) => is_maintainer(tx))
  kept_markers = tx.keeps_rule("only a maintainer can mark a version, or change a mark", is_marker)
  proved require kept_markers

  are_stamped = after.marks.all_new_values(
    before.marks,
    mark => mark.stamp,
    stamp => is_fresh(stamp, before, after, tx),
  )
  kept_marks = tx.keeps_rule("a mark is stamped by its maintainer", are_stamped)
  proved require kept_marks

  are_credited = after.marks.all_changes(before.marks, (_, old_mark, new_mark) => {
    mark = new_mark else return true
    if old_mark is some(was) and was.correction == mark.correction {
      return mark.worded() == was.worded()
    }

    is_fresh(mark.worded(), before, after, tx)
  })

  kept_credits =
    tx.keeps_rule("a correction is credited to whoever last changed its words", are_credited)
  proved require kept_credits
}

// When a version is newly marked, no version of that answer with the same words is left unmarked.
// `State.rules` requires this.
spec fn leaves_no_words_unmarked(before: State, after: State) -> Bool {
  every key: VersionKey {
    every other: VersionKey {
      if before.marks.row(key) is none
          and after.marks.row(key) is not none
          and after.have_same_words(key, other) {
        after.marks.row(other) is not none
      }
    }
  }
}

// This can be broken from either side, by changing an answer or by adding a mark.
fn keep_marks_off_offer(before: State, after: State, edit checks: saved_state.Checks) {
  offers_no_marked = after.answers.all_changes(before.answers, (id, _, new_answer) => {
    answer = new_answer else return true
    answer.is_retired or not after.marks.has((id, answer.current))
  })

  marks_no_offered = after.marks.all_changes(before.marks, (key, old_mark, _) => {
    old_mark is not none or not after.offers(key)
  })

  kept_offers = checks.keeps_rule(
    "the library never offers a misleading version",
    offers_no_marked and marks_no_offered,
  )
  proved require kept_offers
}

fn keep_marks_past(before: State, after: State, edit checks: saved_state.Checks) {
  are_past =
    after.marks.all_new_values(before.marks, it => it.stamp.step, step => step <= after.last_step)
  kept_order = checks.keeps_rule("no mark is ahead of the steps", are_past)
  proved require kept_order
  proved require if before.marks_are_past() and checks.have_passed() { after.marks_are_past() }
}

spec fn State.marks_are_past(self) -> Bool {
  every key: VersionKey {
    if @marks.row(key) is some(mark) { mark.stamp.step <= @last_step }
  }
}

// ## Lookups

// This is for the version of a use that needs correcting.
pub fn State.mark_on(self, key: VersionKey) -> Mark {
  @marks.get(key) else panic("only a marked version needs correcting")
}
