// Reading one answer, with all of its versions.
import server/backend { User }
import ./access
import ./account
import ./records { Correction, Mark, Title, Topics, AnswerText, VersionKey }
import ./state { State }

// `versions` has the oldest first, and is never empty.
pub data AnswerPage {
  id: Text,
  title: Title,
  topics: Topics,
  current: Int,
  versions: List<ShownVersion>,
  is_retired: Bool,
  may_revise: Bool,
  may_mark: Bool,
}

// `reached` counts the conversations that it was sent to.
pub data ShownVersion {
  key number: Int,
  text: AnswerText,
  note: Text,
  author: Text,
  written_at: Moment,
  reached: Int,
  mark: ShownMark?,
}

// A corrections.ShownCorrection, with who made the mark and who worded it. `step` changes if the
// version is marked again, even in the same words and at the same time.
pub data ShownMark {
  answer_id: Text,
  number: Int,
  correction: Correction,
  maintainer: Text,
  at: Moment,
  step: Int,
  wording: Wording?,  // This is none if the correction was written as the mark was made.
}

// Who gave a correction the words that it has now.
pub data Wording { author: Text, at: Moment, is_rewording: Bool }

export query one(user: User, db: State, id: Text) -> AnswerPage {
  // A use names its version by number, so each number has to come with its own text.
  claim if succeeds {
    result.id == id
      and every shown in result.versions { db.versions.row((id, shown.number))?.text == shown.text }
  }

  // None is left out, and each comes with its warning, if it has one.
  claim if succeeds {
    every number: Int {
      if db.versions.row((id, number)) is not none {
        any shown in result.versions { shown.number == number }
      }
    }
  }

  claim if succeeds {
    every shown in result.versions {
      shown.mark?.correction == db.marks.row((id, shown.number))?.correction
    }
  }

  claim if succeeds {
    db.answers.row(id) is some(saved)
      and result.current == saved.current
      and result.is_retired == saved.is_retired
  }

  viewer = access.viewer_for(user)
  answer = access.answer(db, viewer, id)
  AnswerPage {
    id,
    title: answer.title,
    topics: answer.topics,
    current: answer.current,
    versions: db.versions.all().under(id).keys().map(key => shown_version(db, key)),
    is_retired: answer.is_retired,
    may_mark: viewer.is_maintainer,
    may_revise: access.may_revise(viewer, db.version((id, answer.current))),
  }
}

fn shown_version(db: State, key: VersionKey) -> ShownVersion {
  version = db.version(key)
  ShownVersion {
    number: key.1,
    text: version.text,
    note: version.note,
    author: account.name_of(db, version.author_id),
    written_at: version.written_at,
    reached: db.reached_by(key).size,
    mark: db.marks.get(key).map(mark => shown_mark(db, key, mark)),
  }
}

pub fn shown_mark(db: State, key: VersionKey, mark: Mark) -> ShownMark {
  maintainer = account.name_of(db, mark.stamp.user_id)
  worded = mark.worded()
  wording = Wording {
    author: account.name_of(db, worded.user_id),
    at: worded.at,
    is_rewording: mark.reworded is not none,
  }

  ShownMark {
    answer_id: key.0,
    number: key.1,
    correction: mark.correction,
    maintainer,
    at: mark.stamp.at,
    step: mark.stamp.step,
    wording: if worded == mark.stamp { none } else { wording },
  }
}

// So whoever removes a mark has seen its latest words, and the latest time that it was made.
pub proof fn changed_marks_look_different(db: State, key: VersionKey, was: Mark, now: Mark) {
  claim if shown_mark(db, key, was) == shown_mark(db, key, now) {
    was.correction == now.correction and was.stamp.step == now.stamp.step
  }
}
