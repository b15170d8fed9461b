// The table `uses`.
part of state

// A use is stamped by its helper, for a version that exists. After that she can only strike it out.
fn keep_use_rules(before: State, after: State, edit tx: saved_state.Tx) {
  are_stamped = after.uses.all_new_values(
    before.uses,
    use => (use.stamp, use.version),
    ((stamp, key)) => is_fresh(stamp, before, after, tx) and before.versions.has(key),
  )
  are_only_struck_out = after.uses.all_changes(before.uses, (_, old_use, new_use) => {
    saved = old_use else return true
    saved.stamp.user_id == tx.user_id and new_use == Use { ..saved, was_sent: false }
  })

  kept_uses = tx.keeps_rule(
    "a use is added or struck out only by its helper",
    are_stamped and are_only_struck_out,
  )
  proved require kept_uses
}

fn keep_uses_past(before: State, after: State, edit checks: saved_state.Checks) {
  are_past =
    after.uses.all_new_values(before.uses, it => it.stamp.step, step => step <= after.last_step)
  kept_order = checks.keeps_rule("no use is ahead of the steps", are_past)
  proved require kept_order
  proved require if before.uses_are_past() and checks.have_passed() { after.uses_are_past() }
}

spec fn State.uses_are_past(self) -> Bool {
  every id: Text {
    if @uses.row(id) is some(use) { use.stamp.step <= @last_step }
  }
}

// ## Lookups

pub data UseIndexes {
  user: store.Index<Text>,
  conversation: store.Index<Text>,
  sent_version: store.Index<VersionKey>,
}

pub UseIndexes is store.Indexes<Text, Use> {
  fn add_keys(edit self, _id: Text, use: Use) {
    @user.add(use.stamp.user_id)
    @conversation.add(use.conversation_id)
    if use.was_sent { @sent_version.add(use.version) }
  }
}

// The ids of the conversations that a version was sent to.
pub fn State.reached_by(self, key: VersionKey) -> Set<Text> {
  Set.of(@uses.all_with_key(it => it.sent_version, key).map(row => row.value().conversation_id))
}

// Whether she has a use in a conversation that she hasn't struck out.
pub fn State.has_standing_use(self, user_id: Str, conversation_id: Str) -> Bool {
  claim result == any id: Text {
    @uses.row(id) is some(use)
      and use.was_sent
      and use.stamp.user_id == user_id
      and use.conversation_id == conversation_id
  }

  uses = @uses.all_with_key(it => it.conversation, conversation_id).values()
  uses.any(use => use.was_sent and use.stamp.user_id == user_id)
}
