// What maintainers see of how the team is getting on with its corrections.
import fields
import server/backend { Request, User }
import server/members { Member }
import server/saved_state
import ./access { Conversation, Maintainer }
import ./account
import ./cover
import ./handovers { Choice }
import ./owed
import ./records { Mark, Use, VersionKey }
import ./roles { Role }
import ./state { database, State }
import ./team { Teammate, teammates }

// `retractions` has the newest first, and `waiting` has the longest wait first.
pub data Progress {
  retractions: List<Retraction>,
  waiting: List<Waiting>,
  corrected: Int,
  team: List<Teammate>,
}

// A misleading version. The two counts are of conversations.
pub data Retraction {
  answer_id: Text,
  number: Int,
  title: Text,
  marked_at: Moment,
  reached: Int,
  corrected: Int,
}

// A conversation that needs correcting, and the helpers whose lists it's on. `helpers` has their
// names, to sort and search by.
pub data Waiting {
  conversation_id: Text,
  reference: Text,
  correctors: List<Corrector>,
  helpers: Text,
  needs_someone: Bool,
  since: Moment,
  choice: Choice,
}

// `request` is her reason, if she has a request that counts.
pub data Corrector { person: Teammate, request: Text? }

pub Waiting is fields.Fields

// Who is active is kept with the accounts, which a query that takes the State can't read.
export query overview(user: User, request: Request) -> Progress {
  // This says less than `overview_of` does, since a busy server may refuse anyone's read.
  claim if succeeds { user.role >= Role.maintainer.rank() }

  // The reply is right for the saved State, as this call read it.
  claim if succeeds {
    any saved_state.Database<State>.state(_) returned db {
      is_exact(db, result.waiting) and every row in result.waiting { row.is_right(db) }
    }
  }

  everyone = database.members().list().items
  database.read(request, db => overview_of(user, db, everyone))
}

fn overview_of(user: User, db: State, everyone: [Member]) -> Progress {
  claim succeeds == (user.role >= Role.maintainer.rank())
  claim if succeeds { is_exact(db, result.waiting) }
  claim if succeeds {
    every row in result.waiting { row.is_right(db) }
  }

  maintainer = access.maintainer_for(user)
  marks = db.marks.all().to_list().sorted_by(((_, mark)) => mark.stamp.step).reversed()
  misled = misled_conversations(db)
  team = teammates(db, everyone)
  waiting = waiting_among(db, maintainer, Map.of(team, it => (copy it.id, copy it)), misled)
  Progress {
    retractions: marks.map(((key, mark)) => retraction(db, key, mark)),
    corrected: misled.size - waiting.size,
    waiting,
    team,
  }
}

// These are exactly the conversations that need correcting, each once.
spec fn is_exact(db: State, waiting: [Waiting]) -> Bool {
  waiting.all_distinct(it => it.conversation_id) and every id: Text {
    owed.needs_correcting(db, id) == (any row in waiting { row.conversation_id == id })
  }
}

// It has exactly the people whose lists it's on, with the requests that count, and can be handed
// over.
spec fn Waiting.is_right(self, db: State) -> Bool {
  has_everyone = every user_id: Text {
    owed.is_on_list(db, user_id, @conversation_id)
      == any it in @correctors { it.person.id == user_id }
  }

  has_requests = every it in @correctors {
    (it.request is not none) == cover.is_asking(db, it.person.id, @conversation_id)
  }

  is_in_hand = (every it in @correctors { it.request is none })
    and (any it in @correctors { it.person.is_active })
  has_everyone
    and has_requests
    and @needs_someone != is_in_hand
    and @choice.conversation_id == @conversation_id
    and @choice.is_up_to_date(db)
}

// The ids of the conversations that were sent a misleading version, corrected or not.
fn misled_conversations(db: State) -> List<Text> {
  claim every id: Text {
    if owed.needs_correcting(db, id) { result.has(id) }
  }

  claim result.all_distinct(id => id)

  marked = db.marks.all().keys()
  ids = marked.flat_map(key => reached_ids(db, key))
  prove every use: Use {
    if owed.is_outstanding(db, use) { marked.has(use.version) }
  }

  prove every key in marked {
    every id in reached_ids(db, key) { ids.has(id) }
  }

  prove every use: Use {
    if owed.is_outstanding(db, use) { ids.has(use.conversation_id) }
  }

  Set.of(ids).into_list()
}

// The conversation's id for each time that a version was sent.
fn reached_ids(db: State, key: VersionKey) -> List<Text> {
  claim every use: Use {
    if owed.is_saved(db, use) and use.was_sent and use.version == key {
      result.has(use.conversation_id)
    }
  }

  db.uses.all_with_key(it => it.sent_version, key).values().map(use => copy use.conversation_id)
}

fn waiting_among(
  db: State,
  maintainer: Maintainer,
  team: Map<Text, Teammate>,
  ids: [Text],
) -> List<Waiting> {
  claim succeeds and every id: Text {
    (ids.has(id) and owed.needs_correcting(db, id))
      == (any row in result { row.conversation_id == id })
  }

  claim if succeeds and ids.all_distinct(id => id) { result.all_distinct(it => it.conversation_id) }
  claim if succeeds {
    every row in result { row.is_right(db) }
  }

  ids.filter_map(id => waiting_in(db, maintainer, team, id)).sorted_by(it => it.since)
}

fn retraction(db: State, key: VersionKey, mark: Mark) -> Retraction {
  sent = db.uses.all_with_key(it => it.sent_version, key).values()
  reached = owed.conversation_ids(sent).size
  left = owed.conversation_ids(sent.filter(use => owed.is_owed(db, use))).size
  Retraction {
    answer_id: key.0,
    number: key.1,
    title: db.title_of(key),
    marked_at: mark.stamp.at,
    reached,
    corrected: reached - left,
  }
}

// Returns none if the conversation needs no correction.
fn waiting_in(db: State, maintainer: Maintainer, team: Map<Text, Teammate>, id: Text) -> Waiting? {
  claim succeeds and (result is not none) == owed.needs_correcting(db, id)
  claim if succeeds and result is some(row) { row.conversation_id == id and row.is_right(db) }

  uses = owed.in_conversation(db, id)
  since = try uses.map(use => owed_since(db, use)).min()
  conversation = access.conversation(db, maintainer.viewer, id)
  correctors =
    owed.correctors_of(db, uses).map(user_id => corrector(db, team, conversation, user_id))
  Waiting {
    conversation_id: id,
    reference: conversation.reference,
    helpers: correctors.map(it => copy it.person.name).join(", "),
    needs_someone: correctors.any(it => it.request is not none)
      or not correctors.any(it => it.person.is_active),
    correctors,
    since,
    choice: handovers.choice_of(db, maintainer, conversation),
  }
}

fn corrector(
  db: State,
  team: Map<Text, Teammate>,
  conversation: Conversation,
  user_id: Str,
) -> Corrector {
  claim result.person.id == user_id
  claim (result.request is not none) == cover.is_asking(db, user_id, conversation.id)

  // Anyone who isn't in `team` has joined, and been active, since that was read a moment ago.
  person = match team.get(user_id) {
    some(known) => Teammate { ..known, id: user_id }
    none => Teammate { id: user_id, name: account.name_of(db, user_id), is_active: true }
  }

  Corrector {
    person,
    request: cover.open_request(db, user_id, conversation.id)
      .map(saved => access.reason(conversation, saved)),
  }
}

fn owed_since(db: State, use: Use) -> Moment { max(db.mark_on(use.version).stamp.at, use.stamp.at) }
