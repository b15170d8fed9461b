// The record of where answers were sent, to search and sort.
import fields
import text_search
import extra/data_table { Query, ServerPage }
import server/backend { User }
import ./access { Viewer }
import ./account
import ./conversations { Status }
import ./records { Use }
import ./state { State }
import ./searching

pub data Entry {
  id: Text,
  conversation_id: Text,
  reference: Text,
  title: Text,
  number: Int,
  sender: Text,
  at: Moment,
  status: Status,
}

pub Entry is fields.Fields

// With an `answer_id`, this has only the uses of that answer.
export query entries(user: User, db: State, answer_id: Text?, query: Query) -> ServerPage<Entry> {
  viewer = access.viewer_for(user)
  (statuses, words) = (query.filter_values("status"), searching.words_of(query.search))
  var found = List<Entry>()
  for (id, use) in access.listed_uses(db, viewer) {
    if answer_id is some(wanted) and use.version.0 != wanted { continue }
    entry = entry_for(db, viewer, id, use)
    has_status = statuses.is_empty() or statuses.has(entry.status.name)
    if has_status and searching.has_words("{entry.reference} {entry.title} {entry.sender}", words) {
      found.push(entry)
    }
  }

  sort(edit found, query.order("-at"))
  query.page_of(found)
}

fn entry_for(db: State, viewer: Viewer, id: Str, use: Use) -> Entry {
  Entry {
    id,
    conversation_id: use.conversation_id,
    reference: access.reference(viewer, use.reference) else panic("a listed use can be read"),
    title: db.title_of(use.version),
    number: use.version.1,
    sender: account.name_of(db, use.stamp.user_id),
    at: use.stamp.at,
    status: conversations.status_of(db, use),
  }
}

fn sort(edit found: List<Entry>, order: data_table.Sort) {
  match order.field {
    "reference" => found.sort_by(entry => text_search.fold(entry.reference))
    "title" => found.sort_by(entry => (text_search.fold(entry.title), entry.number))
    "sender" => found.sort_by(entry => text_search.fold(entry.sender))
    "status" => found.sort_by(entry => Int(entry.status))
    else => found.sort_by(entry => entry.at)
  }

  if order.is_descending { found.reverse() }
}
