// Adding an answer.
import server/backend { Tx, User }
import ./access
import ./records { Answer, AnswerText, Title, Topics, Version }
import ./state { State }

// The parts of an answer that its author types.
pub data Content { title: Title, topics: Topics = [], text: AnswerText }

// Returns the new answer's id.
export mutation add(user: User, edit db: State, edit tx: Tx, content: Content) -> Text {
  viewer = access.viewer_for(user)
  Content { title, topics, text } = content
  id = tx.new_id()
  db.answers.insert(id, Answer { title, topics, current: 1 })
  db.versions.insert((id, 1), Version { text, author_id: viewer.id, written_at: tx.now })
  id
}
