// What maintainers see of how the team is getting on with its corrections.
import fields
import server/backend { User }
import ./access { Maintainer }
import ./account
import ./owed
import ./records { Mark, Use, VersionKey }
import ./state { State }

// `retractions` has the newest first, and `waiting` has the longest wait first.
pub data Progress { retractions: List<Retraction>, waiting: List<Waiting>, corrected: Int }

// A misleading version. The two counts are of conversations.
pub data Retraction {
  answer_id: Text,
  number: Int,
  title: Text,
  marked_at: Moment,
  reached: Int,
  corrected: Int,
}

// A conversation that needs correcting, and the helpers whose lists it's on.
pub data Waiting { conversation_id: Text, reference: Text, helpers: Text, since: Moment }

pub Waiting is fields.Fields

export query overview(user: User, db: State) -> Progress {
  maintainer = access.maintainer_for(user)
  marks = db.marks.all().to_list().sorted_by(((_, mark)) => mark.stamp.step).reversed()
  misled = Set.of(marks.flat_map(((key, _)) => db.reached_by(key).into_list()))
  waiting = misled.filter_map(id => waiting_in(db, maintainer, id))
  Progress {
    retractions: marks.map(((key, mark)) => retraction(db, key, mark)),
    corrected: misled.size - waiting.size,
    waiting: waiting.sorted_by(it => it.since),
  }
}

fn retraction(db: State, key: VersionKey, mark: Mark) -> Retraction {
  sent = db.uses.all_with_key(it => it.sent_version, key).values()
  reached = owed.conversation_ids(sent).size
  left = owed.conversation_ids(sent.filter(use => owed.is_owed(db, use))).size
  Retraction {
    answer_id: key.0,
    number: key.1,
    title: db.title_of(key),
    marked_at: mark.stamp.at,
    reached,
    corrected: reached - left,
  }
}

// Returns none if the conversation needs no correction.
fn waiting_in(db: State, maintainer: Maintainer, id: Text) -> Waiting? {
  uses = owed.in_conversation(db, id)
  since = try uses.map(use => owed_since(db, use)).min()
  helper_ids = Set.of(uses.map(use => copy use.stamp.user_id))
  Waiting {
    conversation_id: id,
    reference: access.conversation(db, maintainer.viewer, id).reference,
    helpers: helper_ids.map(user_id => account.name_of(db, user_id)).join(", "),
    since,
  }
}

fn owed_since(db: State, use: Use) -> Moment {
  mark = db.marks.get(use.version) else panic("only a marked version needs correcting")
  max(mark.stamp.at, use.stamp.at)
}
