// What the server saves. Each table's rules and lookups are in its part, in state/. Rows are held
// in memory, and each change is synced to a log on disk before the reply is sent.
import unicode
import server/members
import server/saved_state
import server/store
import ./records {
  Answer, FollowUp, Handover, Mark, Request, Stamp, Use, UserName, Version, VersionKey,
}
import ./roles { Role }

part state/accounts
part state/answers
part state/uses
part state/marks
part state/follow_ups
part state/handovers
part state/requests
part state/steps

pub type State {
  // By user id. Show these to others, and not email addresses.
  pub names: store.Table<Text, UserName> = store.Table(),

  // The id of whoever last invited someone, by the invitee's id. It stays once she has accepted.
  pub inviters: store.Table<Text, Text> = store.Table(),
  pub answers: store.Table<Text, Answer> = store.Table(),
  pub versions: store.Table<VersionKey, Version> = store.Table(),
  pub marks: store.Table<VersionKey, Mark> = store.Table(),
  pub uses: store.Table<Text, Use, store.InMemory, UseIndexes> = store.Table(),
  pub follow_ups: store.Table<Text, FollowUp, store.InMemory, FollowUpIndexes> = store.Table(),

  // By the conversation's id and the stamp's step.
  pub handovers: store.Table<(Text, Int), Handover, store.InMemory, HandoverIndexes> =
    store.Table(),

  // By the conversation's id, the helper's id and the stamp's step.
  pub requests: store.Table<(Text, Text, Int), Request> = store.Table(),
  pub readonly last_step: Int = 0,
}

pub State is store.Tables

pub const database = saved_state.Database<State>.new()

// Users sign in with an email address that they've shown is theirs. Their session is in a cookie.
pub const store_options: saved_state.Options = saved_state.Options {
  members: members.Options {
    token_transport: :cookie,
    names: :confirmed_emails,
    // So that an admin who leaves can be removed by another. Any admin can then demote or disable
    // the rest, so say that in your README.
    top_role: Role.admin.rank(),
  },
}

pub State is saved_state.Stored {
  keeps_members = true
  keeps_jobs = true
  staff_role = Role.maintainer.rank()  // The lowest rank for an export that takes `Staff`.

  // This runs after every change, whichever mutation, job or sign-up made it. If a rule is broken,
  // nothing is saved. A `proved require` shows that no mutation can break its rule.
  fn rules(before: State, after: State, edit tx: saved_state.Tx) {
    // A new table won't compile until it's listed here, so that its rules aren't forgotten.
    State {
      names: _,
      inviters: _,
      answers: _,
      versions: _,
      marks: _,
      uses: _,
      follow_ups: _,
      handovers: _,
      requests: _,
      last_step: _,
    } = after

    keep_account_rules(before, after, edit tx)
    keep_answer_rules(before, after, edit tx)
    keep_version_rules(before, after, edit tx)
    keep_use_rules(before, after, edit tx)
    keep_mark_rules(before, after, edit tx)
    keep_follow_up_rules(before, after, edit tx)
    keep_handover_rules(before, after, edit tx)
    keep_request_rules(before, after, edit tx)

    // This rule on marks is proved and never run, since it compares every pair of an answer's
    // versions. It's required here, since the prover only passes the parts' `proved require` lines
    // on to each mutation if this function has one too (stet doc SPEC.18.2).
    if not tx.skips_proof {
      proved require leaves_no_words_unmarked(before, after)
    }
  }

  // A release also tests these on the rows that it starts with.
  fn invariants(before: State, after: State, edit checks: saved_state.Checks) {
    keep_marks_off_offer(before, after, edit checks)
    keep_steps_in_order(before, after, edit checks)

    // This follows from the parts' lines. As in `rules`, it also passes those on to each mutation.
    proved require if before.is_in_order() and checks.have_passed() { after.is_in_order() }
  }
}

fn is_maintainer(tx: saved_state.Tx) -> Bool { tx.role >= Role.maintainer.rank() }
