// What maintainers see of how the team is getting on with its corrections.
import fields
import server/backend { User }
import ./access { Maintainer }
import ./account
import ./handovers { Choice }
import ./owed
import ./records { Mark, Use, VersionKey }
import ./roles { Role }
import ./state { State }

// `retractions` has the newest first, and `waiting` has the longest wait first.
pub data Progress { retractions: List<Retraction>, waiting: List<Waiting>, corrected: Int }

// A misleading version. The two counts are of conversations.
pub data Retraction {
  answer_id: Text,
  number: Int,
  title: Text,
  marked_at: Moment,
  reached: Int,
  corrected: Int,
}

// A conversation that needs correcting, and the helpers whose lists it's on.
pub data Waiting {
  conversation_id: Text,
  reference: Text,
  helpers: Text,
  since: Moment,
  choice: Choice,
}

pub Waiting is fields.Fields

export query overview(user: User, db: State) -> Progress {
  claim succeeds == (user.role >= Role.maintainer.rank())
  claim if succeeds { is_exact(db, result.waiting) }

  maintainer = access.maintainer_for(user)
  marks = db.marks.all().to_list().sorted_by(((_, mark)) => mark.stamp.step).reversed()
  misled = misled_conversations(db)
  waiting = waiting_among(db, maintainer, misled)
  Progress {
    retractions: marks.map(((key, mark)) => retraction(db, key, mark)),
    corrected: misled.size - waiting.size,
    waiting,
  }
}

// These are exactly the conversations that need correcting, each once.
spec fn is_exact(db: State, waiting: [Waiting]) -> Bool {
  waiting.all_distinct(it => it.conversation_id) and every id: Text {
    owed.needs_correcting(db, id) == (any row in waiting { row.conversation_id == id })
  }
}

// The ids of the conversations that were sent a misleading version, corrected or not.
fn misled_conversations(db: State) -> List<Text> {
  claim every id: Text {
    if owed.needs_correcting(db, id) { result.has(id) }
  }

  claim result.all_distinct(id => id)

  marked = db.marks.all().keys()
  ids = marked.flat_map(key => reached_ids(db, key))
  prove every use: Use {
    if owed.is_outstanding(db, use) { marked.has(use.version) }
  }

  prove every key in marked {
    every id in reached_ids(db, key) { ids.has(id) }
  }

  prove every use: Use {
    if owed.is_outstanding(db, use) { ids.has(use.conversation_id) }
  }

  Set.of(ids).into_list()
}

// The conversation's id for each time that a version was sent.
fn reached_ids(db: State, key: VersionKey) -> List<Text> {
  claim every use: Use {
    if owed.is_saved(db, use) and use.was_sent and use.version == key {
      result.has(use.conversation_id)
    }
  }

  db.uses.all_with_key(it => it.sent_version, key).values().map(use => copy use.conversation_id)
}

fn waiting_among(db: State, maintainer: Maintainer, ids: [Text]) -> List<Waiting> {
  claim succeeds and every id: Text {
    (ids.has(id) and owed.needs_correcting(db, id))
      == (any row in result { row.conversation_id == id })
  }

  claim if succeeds and ids.all_distinct(id => id) { result.all_distinct(it => it.conversation_id) }

  ids.filter_map(id => waiting_in(db, maintainer, id)).sorted_by(it => it.since)
}

fn retraction(db: State, key: VersionKey, mark: Mark) -> Retraction {
  sent = db.uses.all_with_key(it => it.sent_version, key).values()
  reached = owed.conversation_ids(sent).size
  left = owed.conversation_ids(sent.filter(use => owed.is_owed(db, use))).size
  Retraction {
    answer_id: key.0,
    number: key.1,
    title: db.title_of(key),
    marked_at: mark.stamp.at,
    reached,
    corrected: reached - left,
  }
}

// Returns none if the conversation needs no correction.
fn waiting_in(db: State, maintainer: Maintainer, id: Text) -> Waiting? {
  claim succeeds and (result is not none) == owed.needs_correcting(db, id)
  claim if succeeds and result is some(row) { row.conversation_id == id }

  uses = owed.in_conversation(db, id)
  since = try uses.map(use => owed_since(db, use)).min()
  helper_ids = Set.of(uses.map(use => owed.corrector_of(db, use)))
  conversation = access.conversation(db, maintainer.viewer, id)
  Waiting {
    conversation_id: id,
    reference: conversation.reference,
    helpers: helper_ids.map(user_id => account.name_of(db, user_id)).join(", "),
    since,
    choice: handovers.choice_of(db, maintainer, conversation),
  }
}

fn owed_since(db: State, use: Use) -> Moment {
  mark = db.marks.get(use.version) else panic("only a marked version needs correcting")
  max(mark.stamp.at, use.stamp.at)
}
