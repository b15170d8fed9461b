// The table `follow_ups`.
part of state

fn keep_follow_up_rules(before: State, after: State, edit tx: saved_state.Tx) {
  // A follow-up is stamped by whoever made it, and only they or a maintainer can undo it.
  are_honest = after.follow_ups.all_changes(before.follow_ups, (_, old_row, new_row) => {
    match (old_row, new_row) {
      (none, some(added)) => is_fresh(added.stamp, before, after, tx)
      (some(undone), none) => undone.stamp.user_id == tx.user_id or is_maintainer(tx)
      else => false
    }
  })

  kept_follow_ups = tx.keeps_rule("a follow-up is never forged or edited", are_honest)
  proved require kept_follow_ups

  leaves_no_stray_tick = is_maintainer(tx) or after.uses.all_old_rows(before.uses, use => {
    not use.was_sent
      or after.has_standing_use(use.stamp.user_id, use.conversation_id)
      or after.follow_ups_by(use.stamp.user_id, use.conversation_id).is_empty()
  })

  kept_ticks = tx.keeps_rule(
    "a helper who strikes out her last use in a conversation leaves no tick there",
    leaves_no_stray_tick,
  )
  proved require kept_ticks
}

fn keep_follow_ups_past(before: State, after: State, edit checks: saved_state.Checks) {
  are_past = after.follow_ups.all_new_values(
    before.follow_ups,
    it => it.stamp.step,
    step => step <= after.last_step,
  )
  kept_order = checks.keeps_rule("no follow-up is ahead of the steps", are_past)
  proved require kept_order
  proved require if before.follow_ups_are_past() and checks.have_passed() {
    after.follow_ups_are_past()
  }
}

spec fn State.follow_ups_are_past(self) -> Bool {
  every id: Text {
    if @follow_ups.row(id) is some(saved) { saved.stamp.step <= @last_step }
  }
}

// ## Lookups

pub data FollowUpIndexes {
  user: store.Index<Text>,
  conversation: store.Index<Text>,
  conversation_step: store.Index<(Text, Int)>,
}

pub FollowUpIndexes is store.Indexes<Text, FollowUp> {
  fn add_keys(edit self, _id: Text, follow_up: FollowUp) {
    @user.add(follow_up.stamp.user_id)
    @conversation.add(follow_up.conversation_id)
    @conversation_step.add((follow_up.conversation_id, follow_up.stamp.step))
  }
}

// The ids of the follow-ups that she has made in a conversation.
pub fn State.follow_ups_by(self, user_id: Str, conversation_id: Str) -> List<Text> {
  claim every id: Text {
    result.has(id)
      == (@follow_ups.row(id) is some(saved)
        and saved.stamp.user_id == user_id
        and saved.conversation_id == conversation_id)
  }

  ids = @follow_ups.all_with_key(it => it.conversation, conversation_id).keys()
  ids.filter(id => @follow_ups.get(id)?.stamp.user_id == user_id)
}
