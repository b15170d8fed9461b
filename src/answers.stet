// Reading one answer, with all of its versions.
import server/backend { User }
import ./access
import ./account
import ./records { Title, Topics, AnswerText, VersionKey }
import ./state { State }

// `versions` has the oldest first, and is never empty.
pub data AnswerPage { id: Text, title: Title, topics: Topics, versions: List<ShownVersion> }

pub data ShownVersion { key number: Int, text: AnswerText, author: Text, written_at: Moment }

export query one(user: User, db: State, id: Text) -> AnswerPage {
  answer = access.answer(db, access.viewer_for(user), id)
  versions = db.versions.all().under(id).keys().map(key => shown_version(db, key))
  AnswerPage { id, title: answer.title, topics: answer.topics, versions }
}

fn shown_version(db: State, key: VersionKey) -> ShownVersion {
  version = db.version(key)
  ShownVersion {
    number: key.1,
    text: version.text,
    author: account.name_of(db, version.author_id),
    written_at: version.written_at,
  }
}
