// The tables `answers` and `versions`.
part of state

fn keep_answer_rules(before: State, after: State, edit tx: saved_state.Tx) {
  answers_stay = after.answers.all_changes(before.answers, (_, _, answer) => answer is not none)
  kept_answers = tx.keeps_rule("an answer is never deleted", answers_stay)
  proved require kept_answers

  is_editor = is_maintainer(tx)
    or after.answers.all_changes(before.answers, (id, old_answer, new_answer) => {
      was = old_answer else return true
      before.versions.get((id, was.current))?.author_id == tx.user_id
        and new_answer?.is_retired == was.is_retired
    })

  kept_editors = tx.keeps_rule(
    "a helper only revises what she wrote last, and never retires or restores it",
    is_editor,
  )
  proved require kept_editors
}

fn keep_version_rules(before: State, after: State, edit tx: saved_state.Tx) {
  versions_stay = after.versions.all_old_rows(before.versions, _ => false)
  kept_versions = tx.keeps_rule("a version is never changed or deleted", versions_stay)
  proved require kept_versions

  is_author =
    after.versions.all_new_values(before.versions, it => it.author_id, id => id == tx.user_id)
  kept_authors = tx.keeps_rule("nobody writes a version in someone else's name", is_author)
  proved require kept_authors
}

// ## Lookups

// This is for a key that came from a saved row, since a version is never deleted.
pub fn State.version(self, key: VersionKey) -> Version {
  @versions.get(key) else panic("a saved row names a version that doesn't exist")
}

pub fn State.title_of(self, key: VersionKey) -> Text {
  @answers.get(key.0)?.title else panic("a saved row names an answer that doesn't exist")
}

// Whether this is the version that the library hands out for its answer.
pub fn State.offers(self, key: VersionKey) -> Bool {
  @answers.get(key.0) is some(answer) and not answer.is_retired and answer.current == key.1
}

// They're versions of one answer, and differ at most in the space at their ends.
pub spec fn State.have_same_words(self, key: VersionKey, other: VersionKey) -> Bool {
  key.0 == other.0
    and @versions.row(key) is some(first)
    and @versions.row(other) is some(second)
    and unicode.trim(first.text) == unicode.trim(second.text)
}
