// Adding an answer, and fixing one.
import calls { Edit }
import unicode
import server/backend { Tx, User }
import ./access
import ./marking
import ./owed
import ./records { Answer, AnswerText, Correction, Note, Title, Topics, Version }
import ./roles { Role }
import ./state { State }

// The parts of an answer that its author types.
pub data Content { title: Title, topics: List<Text> = [], text: AnswerText }

// Makes "Builds" and " builds" the same topic.
fn tidied(topics: [Text]) -> Topics {
  names = topics.map(topic => unicode.lower(unicode.trim(topic)))
  Topics.of(Set.of(names).into_list().filter(name => not name.is_blank()))
    else fail calls.invalid("Choose up to 6 topics, of up to 30 characters each.")
}

// Returns the new answer's id.
export mutation add(user: User, edit db: State, edit tx: Tx, content: Content) -> Text {
  claim owed.is_unchanged(old db, db)

  viewer = access.viewer_for(user)
  Content { title, topics, text } = content
  id = tx.new_id()
  db.answers.insert(id, Answer { title, topics: tidied(topics), current: 1 })
  db.versions.insert((id, 1), Version { text, note: "", author_id: viewer.id, written_at: tx.now })

  // This never refuses, since a new answer has no marks. But a proof starts from any rows at all,
  // and needs it to show that the library never offers a misleading version.
  marking.check_what_is_offered(db, id)
  id
}

// What the form for fixing an answer begins with.
export query content_to_fix(user: User, db: State, id: Text) -> Content {
  content_of(db, id, access.answer_to_revise(db, access.viewer_for(user), id))
}

fn content_of(db: State, id: Str, answer: Answer) -> Content {
  text = db.version((id, answer.current)).text
  Content { title: answer.title, topics: answer.topics, text }
}

// Only the text is ever sent to a conversation, so only a change to that makes a new version. A
// maintainer can mark earlier ones in the same change.
export mutation revise(
  user: User,
  edit db: State,
  edit tx: Tx,
  id: Text,
  change: Edit<Content>,
  note: Note = "",
  misleading: List<Int> = [],
  correction: Correction? = none,
) -> Content {
  // A helper can only revise an answer whose current version she wrote.
  claim if succeeds and user.role < Role.maintainer.rank() {
    (old db).answers.row(id) is some(was)
      and (old db).versions.row((id, was.current))?.author_id == user.id
  }

  // Nobody's fix retires an answer, or brings a retired one back.
  claim if succeeds {
    db.answers.row(id)?.is_retired == (old db).answers.row(id)?.is_retired
  }

  // A fix by itself neither raises a correction nor clears one.
  claim if succeeds and misleading.is_empty() { owed.is_unchanged(old db, db) }
  claim if succeeds and (old db).is_in_order() {
    owed.is_taken_back(old db, db, key => marking.gets_mark(old db, db, id, misleading, key))
  }

  viewer = access.viewer_for(user)
  var answer = access.answer_to_revise(db, viewer, id)
  saved = content_of(db, id, answer)
  Content { title, topics, text } = change.over(saved)
  answer.title = title
  answer.topics = tidied(topics)
  if text != saved.text {
    answer.current += 1
    version = Version { text, note, author_id: viewer.id, written_at: tx.now }
    db.versions.insert((id, answer.current), version)
  }

  db.answers.put(id, answer)
  if not misleading.is_empty() or correction is not none {
    maintainer = access.maintainer_for(user)
    marking.mark_with_same_words(edit db, edit tx, maintainer, id, misleading, correction)
  } else {
    marking.check_what_is_offered(db, id)
  }

  content_of(db, id, answer)
}
