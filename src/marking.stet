// Taking advice back: marking versions as misleading, and retiring an answer that can't be fixed.
import calls { Edit, Seen }
import server/backend { Tx, User }
import ../share/same_words { bare_words }
import ./access { Maintainer }
import ./answers { ShownMark }
import ./notices
import ./owed
import ./records { Mark, Use, VersionKey }
import ./roles { Role }
import ./state { State }

pub type Correction = records.Correction

// Whether marking these numbers marks a version. It's one of them, or it had no mark and has the
// same words as one. A fix that's saved with the marks is only in `after`.
pub spec fn gets_mark(
  before: State,
  after: State,
  id: Str,
  numbers: [Int],
  key: VersionKey,
) -> Bool {
  has_same_words = any number in numbers { after.have_same_words((id, number), key) }
  key.0 == id and (numbers.has(key.1) or (before.marks.row(key) is none and has_same_words))
}

export mutation mark(
  user: User,
  edit db: State,
  edit tx: Tx,
  id: Text,
  misleading: List<Int>,
  correction: Correction?,
) {
  claim if succeeds and (old db).is_in_order() {
    owed.is_taken_back(old db, db, key => gets_mark(old db, db, id, misleading, key))
  }

  mark_with_same_words(edit db, edit tx, access.maintainer_for(user), id, misleading, correction)
}

// Saves a form's marks, along with those for the same words, and tells whoever has to correct them.
// This ends with `check_what_is_offered`, so save any fix first.
pub fn mark_with_same_words(
  edit db: State,
  edit tx: Tx,
  maintainer: Maintainer,
  id: Str,
  numbers: [Int],
  typed: Correction?,
) {
  // Nobody who was sent one of these versions, or the same words, is overlooked.
  claim if succeeds and (old db).is_in_order() {
    every use: Use {
      if use.was_sent and gets_mark(old db, db, id, numbers, use.version) {
        owed.is_uncorrected(db, use)
      }
    }
  }

  // Each gets the correction that was typed, and no other mark, use or follow-up is touched.
  claim if succeeds {
    every key: VersionKey {
      if gets_mark(old db, db, id, numbers, key) {
        db.marks.row(key) is some(saved) and saved.correction == typed
      }
    }
  }

  claim every key: VersionKey {
    gets_mark(old db, db, id, numbers, key) or db.marks.row(key) == (old db).marks.row(key)
  }

  claim identical(db.uses, old db.uses) and identical(db.follow_ups, old db.follow_ups)

  correction = checked_correction(numbers, typed)
  to_mark = numbers + others_with_same_words(db, id, numbers)
  insert_marks(edit db, tx, maintainer, id, to_mark, correction)
  check_what_is_offered(db, id)
  for number in to_mark { notices.notify_of_mark(db, edit tx, (id, number)) }
  prove every key: VersionKey {
    gets_mark(old db, db, id, numbers, key) == (key.0 == id and to_mark.has(key.1))
  }
}

// Refuses a form that lacks its versions or its correction.
fn checked_correction(numbers: [Int], typed: Correction?) -> Correction {
  if numbers.is_empty() {
    fail calls.invalid("Tick the versions that this correction is for.")
  }

  typed else fail calls.invalid(
    "Write the correction that helpers should pass on.",
    field: "correction",
  )
}

fn insert_marks(
  edit db: State,
  tx: Tx,
  maintainer: Maintainer,
  id: Str,
  numbers: [Int],
  correction: Correction,
) {
  claim if succeeds {
    every number in numbers {
      db.marks.row((id, number)) != (old db).marks.row((id, number))
    }
  }

  // No mark is replaced, and each new one's words go under its own stamp.
  claim every key: VersionKey {
    if db.marks.row(key) != (old db).marks.row(key) {
      key.0 == id
        and numbers.has(key.1)
        and (old db).marks.row(key) is none
        and db.marks.row(key) is some(added)
        and added.correction == correction
        and added.worded() == added.stamp
        and added.stamp.user_id == tx.user_id
        and (old db).last_step < added.stamp.step <= db.last_step
    }
  }

  for number in numbers {
    _ = access.version(db, maintainer.viewer, (id, number))
    if db.marks.has((id, number)) {
      fail calls.invalid("Version {number} has already been marked as misleading.")
    }

    if db.offers((id, number)) {
      fail calls.invalid(
        "The library can't offer a misleading version. Fix the reply, or retire the answer first."
      )
    }

    stamp = db.next_stamp(tx)
    db.marks.put((id, number), Mark { correction, stamp })
  }
}

// The answer's other unmarked versions that have the same words as one of these. That leaves out
// the one on offer, since check_what_is_offered can say better why the save is refused.
fn others_with_same_words(db: State, id: Str, numbers: [Int]) -> List<Int> {
  claim every number: Int {
    result.has(number)
      == (gets_mark(db, db, id, numbers, (id, number))
        and not numbers.has(number)
        and not db.offers((id, number)))
  }

  chosen = Set.of(numbers)
  bad_words = words_in_any(db, id, chosen)
  written = db.versions.all().under(id).keys().map(key => key.1)
  prove every number: Int {
    written.has(number) == (db.versions.row((id, number)) is not none)
  }

  written.filter(number => {
    key: VersionKey = (id, number)
    not chosen.has(number)
      and not db.marks.has(key)
      and not db.offers(key)
      and bad_words.has(words_in(db, key))
  })
}

fn words_in_any(db: State, id: Str, numbers: Set<Int>) -> Set<Text> {
  claim every words: Text {
    result.has(words) == any number in numbers {
      db.versions.row((id, number)) is some(version) and bare_words(version.text) == words
    }
  }

  Set.of(
    numbers.into_list()
      .filter(number => db.versions.has((id, number)))
      .map(number => words_in(db, (id, number)))
  )
}

fn words_in(db: State, key: VersionKey) -> Text {
  claim db.versions.row(key) is some(version) and result == bare_words(version.text)

  bare_words(db.version(key).text)
}

// With `marks_again`, conversations that were given the old correction need the new one too.
export mutation reword(
  user: User,
  edit db: State,
  edit tx: Tx,
  id: Text,
  number: Int,
  change: Edit<Correction>,
  marks_again: Bool,
) -> Correction {
  claim if succeeds and not marks_again { owed.is_unchanged(old db, db) }
  claim if succeeds and marks_again and (old db).is_in_order() {
    owed.is_taken_back(old db, db, key => key == (id, number))
  }

  // A maintainer's edit of the correction as it stands is accepted, and saved.
  claim if user.role >= Role.maintainer.rank() and (old db).marks.row((id, number)) is some(was) {
    if change.over(was.correction) returns typed {
      succeeds and db.marks.row((id, number))?.correction == typed
    }
  }

  var saved = access.mark(db, access.maintainer_for(user), (id, number))
  correction = change.over(saved.correction)
  if correction != saved.correction {
    saved.correction = correction
    saved.reworded = db.next_stamp(tx)
  }

  if marks_again {
    saved.first_stamp = saved.first_stamp else saved.stamp
    saved.stamp = db.next_stamp(tx)
    notices.notify_of_mark(db, edit tx, (id, number))
  }

  db.marks.put((id, number), saved)
  saved.correction
}

// For a version that was marked by mistake.
export mutation unmark(user: User, edit db: State, seen: Seen<ShownMark>) {
  spec marked = (seen.value.answer_id, seen.value.number)

  // It takes a maintainer who has seen the mark as it stands.
  claim succeeds
    == (user.role >= Role.maintainer.rank()
      and (old db).marks.row(marked) is some(was)
      and seen.value == answers.shown_mark(old db, marked, was))

  // Nothing needs correcting for that version any more, and every other needs just what it did.
  claim if succeeds {
    identical(db.uses, old db.uses) and every use: Use {
      owed.is_uncorrected(db, use) == (owed.is_uncorrected(old db, use) and use.version != marked)
    }
  }

  key: VersionKey = (seen.value.answer_id, seen.value.number)
  saved = access.mark(db, access.maintainer_for(user), key)
  seen.check_unchanged(answers.shown_mark(db, key, saved))
  db.marks.remove(key)
}

export mutation set_retired(
  user: User,
  edit db: State,
  id: Text,
  seen_current: Seen<Int>,
  is_retired: Bool,
) {
  claim if succeeds {
    user.role >= Role.maintainer.rank() and db.answers.row(id)?.is_retired == is_retired
  }

  claim owed.is_unchanged(old db, db)

  var answer = access.answer(db, access.maintainer_for(user).viewer, id)
  seen_current.check_unchanged(answer.current)
  answer.is_retired = is_retired
  db.answers.put(id, answer)
  check_what_is_offered(db, id)
}

// Refuses a change that would leave the library handing out words that are known to mislead.
pub fn check_what_is_offered(db: State, id: Str) {
  claim if succeeds and db.answers.row(id) is some(offered) and not offered.is_retired {
    every key: VersionKey {
      if db.have_same_words(key, (id, offered.current)) { db.marks.row(key) is none }
    }
  }

  answer = db.answers.get(id) else return
  if answer.is_retired { return }
  if db.marks.has((id, answer.current)) {
    fail calls.invalid("The library can't offer a misleading version. Fix the reply first.")
  }

  offered_words = words_in(db, (id, answer.current))
  for key in db.marks.all().under(id).keys() {
    if words_in(db, key) == offered_words {
      fail calls.invalid(
        "The current reply can't have the same words as version {key.1} while that's marked as misleading."
      )
    }
  }
}
