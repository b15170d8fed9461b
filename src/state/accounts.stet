// The tables `names` and `inviters`.
part of state

fn keep_account_rules(before: State, after: State, edit tx: saved_state.Tx) {
  only_own_name = after.names.all_changes(before.names, (id, _, _) => id == tx.user_id)
  tx.guard_rule("only a maintainer can set someone else's name", only_own_name or is_maintainer(tx))

  is_sender =
    after.inviters.all_changes(before.inviters, (_, _, id) => id is none or id == tx.user_id)
  kept_senders = tx.keeps_rule("nobody sends an invitation in someone else's name", is_sender)
  proved require kept_senders
}
