// Adding an answer.
import calls
import unicode
import server/backend { Tx, User }
import ./access
import ./records { Answer, AnswerText, Title, Topics, Version }
import ./state { State }

// The parts of an answer that its author types.
pub data Content { title: Title, topics: List<Text> = [], text: AnswerText }

// Makes "Builds" and " builds" the same topic.
fn tidied(topics: [Text]) -> Topics {
  names = topics.map(topic => unicode.lower(unicode.trim(topic)))
  Topics.of(Set.of(names).into_list().filter(name => not name.is_empty()))
    else fail calls.invalid("Choose up to 6 topics, of up to 30 characters each.")
}

// Returns the new answer's id.
export mutation add(user: User, edit db: State, edit tx: Tx, content: Content) -> Text {
  viewer = access.viewer_for(user)
  Content { title, topics, text } = content
  id = tx.new_id()
  db.answers.insert(id, Answer { title, topics: tidied(topics), current: 1 })
  db.versions.insert((id, 1), Version { text, author_id: viewer.id, written_at: tx.now })
  id
}
