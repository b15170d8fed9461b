// Finding an answer.
import text_search
import server/backend { User }
import ../share/fences
import ./access
import ./records { Answer }
import ./state { State }
import ./searching

pub data Listing {
  key id: Text,
  title: Text,
  topics: List<Text>,
  excerpt: Text,
  use_count: Int,
  is_retired: Bool,
}

const excerpt_bytes = 280

// The answers that have every word of `search`, with the most used first.
export query find(user: User, db: State, search: Text) -> List<Listing> {
  words = searching.words_of(search)
  var found = List<Listing>()
  for (id, answer) in access.answers(db, access.viewer_for(user)) {
    text = db.version((id, answer.current)).text
    if searching.has_words("{answer.title} {answer.topics.join(" ")} {text}", words) {
      found.push(listing(db, id, answer, text))
    }
  }

  found.sorted_by(it => (-it.use_count, text_search.fold(it.title)))
}

// The topics that are in use, in alphabetical order.
export query topics(user: User, db: State) -> List<Text> {
  all = access.answers(db, access.viewer_for(user)).flat_map(((_, answer)) => copy answer.topics)
  Set.of(all).into_list().sorted()
}

fn listing(db: State, id: Str, answer: Answer, text: Str) -> Listing {
  Listing {
    id,
    title: answer.title,
    topics: answer.topics,
    excerpt: excerpt(text),
    use_count: db.uses.all_by(it => it.sent_version).under(id).count(),
    is_retired: answer.is_retired,
  }
}

// The start of a text, without the backticks that mark its code.
fn excerpt(text: Str) -> Text {
  plain = text.lines().filter(line => fences.language_on(line) is none).join(" ").replace("`", "")
  plain.first_bytes(excerpt_bytes)
}

expect excerpt("Run `it`:\n```sh\nmake\n```") == "Run it: make"
expect excerpt("```make``` is all") == "make is all"
