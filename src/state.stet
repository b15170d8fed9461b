// What the server saves, and the rules that it follows. Rows are held in memory, and each change is
// synced to a log on disk before the reply is sent.
import server/members
import server/saved_state
import server/store
import ./records { Answer, UserName, Version, VersionKey }
import ./roles { Role }

pub type State {
  // By user id. Show these to others, and not email addresses.
  pub names: store.Table<Text, UserName> = store.Table(),
  pub answers: store.Table<Text, Answer> = store.Table(),
  pub versions: store.Table<VersionKey, Version> = store.Table(),
}

pub State is store.Tables

// This is for a key that came from a saved row, since a version is never deleted.
pub fn State.version(self, key: VersionKey) -> Version {
  @versions.get(key) else panic("a saved row names a version that doesn't exist")
}

pub const database = saved_state.Database<State>.new()

// Users sign in with an email address that they've shown is theirs. Their session is in a cookie.
pub const store_options: saved_state.Options = saved_state.Options {
  members: members.Options {
    token_transport: :cookie,
    names: :confirmed_emails,
    // So that an admin who leaves can be removed by another. Any admin can then demote or disable
    // the rest, so say that in your README.
    top_role: Role.admin.rank(),
  },
}

pub State is saved_state.Stored {
  keeps_members = true
  keeps_jobs = true
  staff_role = Role.maintainer.rank()  // The lowest rank for an export that takes `Staff`.

  // This runs after every change, whichever mutation, job or sign-up made it. If a rule is broken,
  // nothing is saved. A `proved require` shows that no mutation can break its rule.
  fn rules(before: State, after: State, edit tx: saved_state.Tx) {
    State { names, answers, versions } = after

    only_own_name = names.all_changes(before.names, (member_id, _, _) => member_id == tx.user_id)
    tx.guard_rule(
      "only a maintainer can set someone else's name",
      only_own_name or tx.role >= Role.maintainer.rank(),
    )

    answers_stay = answers.all_changes(before.answers, (_, _, answer) => answer is not none)
    kept_answers = tx.keeps_rule("an answer is never deleted", answers_stay)
    proved require kept_answers

    versions_stay = versions.all_old_rows(before.versions, _ => false)
    kept_versions = tx.keeps_rule("a version is never changed or deleted", versions_stay)
    proved require kept_versions

    is_author = versions.all_new_values(before.versions, it => it.author_id, id => id == tx.user_id)
    kept_authors = tx.keeps_rule("nobody writes a version in someone else's name", is_author)
    proved require kept_authors
  }
}
