// Who may do what. Queries and mutations get their rows from these functions, and don't test the
// user themselves.
import calls
import server/backend { Staff, User }
import server/members { Member }
import server/private_rows { Private }
import ./owed
import ./records { Answer, FollowUp, Mark, Reason, Reference, Use, Version, VersionKey }
import ./roles { Role }
import ./state { State }

// Someone who has been let in. Only this module can make one, so an export can't skip the check.
pub check Viewer { pub readonly id: Text, pub readonly is_maintainer: Bool }

pub fn viewer_for(user: User) -> Viewer {
  claim succeeds == (user.role >= Role.helper.rank())
  claim if succeeds {
    result.id == user.id and result.is_maintainer == (user.role >= Role.maintainer.rank())
  }

  if user.role < Role.helper.rank() {
    fail calls.forbidden("A maintainer has to let you in first.").with_code("newcomer")
  }

  Viewer { id: user.id, is_maintainer: is_maintainer(user) }
}

// An admin is one too.
pub fn is_maintainer(user: User) -> Bool { user.role >= Role.maintainer.rank() }

pub check Maintainer { pub readonly viewer: Viewer } where viewer.is_maintainer

pub fn maintainer_for(user: User) -> Maintainer {
  claim succeeds == (user.role >= Role.maintainer.rank())

  viewer = viewer_for(user)
  if not viewer.is_maintainer { fail calls.forbidden("Only a maintainer can do that.") }
  Maintainer { viewer }
}

pub fn is_active(member: Member) -> Bool {
  member.role >= Role.helper.rank() and not member.disabled and not member.invited
}

pub fn is_active_maintainer(member: Member) -> Bool {
  is_active(member) and member.role >= Role.maintainer.rank()
}

// ## Accounts

// This is only for what the People screen offers. Stet's accounts enforce it themselves, by
// `store_options` in state.stet.
pub fn may_change(staff: Staff, member: Member) -> Bool {
  member.role < staff.role
    or (member.role == staff.role and staff.role >= Role.admin.rank() and member.id != staff.id)
}

pub fn check_may_give_roles(staff: Staff) {
  if staff.role < Role.admin.rank() { fail calls.forbidden("Only an admin can give out roles.") }
}

// ## The library
// The whole team may read all of it.

// Every answer, with its id.
pub fn answers(db: State, _viewer: Viewer) -> List<(Text, Answer)> { db.answers.all().to_list() }

pub fn answer(db: State, _viewer: Viewer, id: Str) -> Answer {
  db.answers.get(id) else fail calls.not_found("There's no such answer in the library.")
}

pub fn version(db: State, _viewer: Viewer, key: VersionKey) -> Version {
  db.versions.get(key) else fail calls.not_found("That answer has no such version.")
}

pub fn mark(db: State, _maintainer: Maintainer, key: VersionKey) -> Mark {
  db.marks.get(key) else fail calls.not_found("That version is no longer marked as misleading.")
}

// A helper may mend her own words, but not undo a maintainer's fix to them.
pub fn may_revise(viewer: Viewer, current: Version) -> Bool {
  viewer.is_maintainer or current.author_id == viewer.id
}

pub fn answer_to_revise(db: State, viewer: Viewer, id: Str) -> Answer {
  found = answer(db, viewer, id)
  if not may_revise(viewer, db.version((id, found.current))) {
    fail calls.forbidden("Only a maintainer can fix an answer that someone else wrote last.")
  }

  found
}

// ## Conversations
// A helper sees those that she has recorded a use in or been handed, and a maintainer sees them
// all.

// This is the only way to look inside a saved reference, as main.stet claims.
pub fn reference(viewer: Viewer, saved: Private<Reference>) -> Reference? {
  claim (result is not none) == (viewer.is_maintainer or saved.owner == viewer.id)

  owner = if viewer.is_maintainer { saved.owner } else { viewer.id }
  copy try saved.read(private_rows.read_as(owner))
}

// A conversation that a viewer may see. A helper gets its reference as she typed it herself, or
// else as it was handed to her.
pub check Conversation {
  pub readonly id: Text,
  pub readonly reference: Text,
  pub readonly may_follow_up: Bool,
}

spec fn is_sent_to(db: State, use: Use, conversation_id: Str) -> Bool {
  owed.is_saved(db, use) and use.was_sent and use.conversation_id == conversation_id
}

// Whether she sent something there, and hasn't struck it out.
pub spec fn has_sent_to(db: State, user_id: Str, conversation_id: Str) -> Bool {
  any use: Use {
    is_sent_to(db, use, conversation_id) and use.stamp.user_id == user_id
  }
}

pub spec fn has_recorded_in(db: State, user_id: Str, conversation_id: Str) -> Bool {
  any use: Use {
    owed.is_saved(db, use)
      and use.conversation_id == conversation_id
      and use.stamp.user_id == user_id
  }
}

pub spec fn was_handed(db: State, user_id: Str, conversation_id: Str) -> Bool {
  any step: Int { owed.hands_to(db, user_id, conversation_id, step) }
}

fn may_follow_up(db: State, viewer: Viewer, conversation_id: Text) -> Bool {
  viewer.is_maintainer
    or db.has_standing_use(viewer.id, conversation_id)
    or owed.lasting_handover(db, conversation_id)?.taker_id == viewer.id
}

// Whether her ticks there outlast a strike-out that she has just made. Being its taker lets her
// tick, but doesn't count here.
pub fn keeps_follow_ups(db: State, viewer: Viewer, conversation_id: Str) -> Bool {
  claim result == (viewer.is_maintainer or has_sent_to(db, viewer.id, conversation_id))

  viewer.is_maintainer or db.has_standing_use(viewer.id, conversation_id)
}

// The reference that she was last handed a conversation by.
fn handed_reference(db: State, viewer: Viewer, id: Str) -> Private<Reference>? {
  claim (result is not none) == was_handed(db, viewer.id, id)
  claim if result is some(found) {
    found.owner == viewer.id and any step: Int {
      owed.hands_to(db, viewer.id, id, step)
        and db.handovers.row((id, step))?.taker?.reference == found
    }
  }

  keys = db.handovers.all().under(id).keys()
  prove every step: Int {
    if owed.hands_to(db, viewer.id, id, step) { keys.has((id, step)) }
  }

  last = try keys.last_where(key => db.handovers.get(key)?.taker?.id == viewer.id)
  prove owed.hands_to(db, viewer.id, id, last.1)
  db.handovers.get(last)?.taker?.reference
}

pub fn find_conversation(db: State, viewer: Viewer, id: Str) -> Conversation? {
  claim (result is not none)
    == (was_handed(db, viewer.id, id) or any use: Use {
      owed.is_saved(db, use)
        and use.conversation_id == id
        and (viewer.is_maintainer or use.stamp.user_id == viewer.id)
    })

  claim if result is some(found) {
    found.id == id
      and found.may_follow_up
        == (viewer.is_maintainer
          or has_sent_to(db, viewer.id, id)
          or owed.is_taker(db, viewer.id, id))
  }

  // It's known by a reference that something was sent to, if the viewer may read one. For a
  // maintainer who was handed it, that has to be one of his own.
  claim if result is some(found) {
    every use: Use {
      if is_sent_to(db, use, id)
          and reference(viewer, use.reference) is not none
          and (use.stamp.user_id == viewer.id or not was_handed(db, viewer.id, id)) {
        any named: Use {
          is_sent_to(db, named, id) and reference(viewer, named.reference) == found.reference
        }
      }
    }
  }

  // A helper never knows it by any but one that she typed, or else one that she was handed.
  claim if result is some(found) and not viewer.is_maintainer {
    if has_recorded_in(db, viewer.id, id) {
      any own: Use {
        owed.is_saved(db, own)
          and own.conversation_id == id
          and own.stamp.user_id == viewer.id
          and reference(viewer, own.reference) == found.reference
      }
    } else {
      any step: Int {
        db.handovers.row((id, step))?.taker is some(taker)
          and taker.id == viewer.id
          and reference(viewer, taker.reference) == found.reference
      }
    }
  }

  handed = handed_reference(db, viewer, id)
  sees_all = viewer.is_maintainer and handed is none
  visible = owed.uses_in(db, id).filter(use => sees_all or is_own_use(viewer, use))
  first = visible.first_where(use => use.was_sent) else visible.first()
  Conversation {
    id,
    reference: try reference(viewer, first?.reference else try handed),
    may_follow_up: may_follow_up(db, viewer, id),
  }
}

pub fn conversation(db: State, viewer: Viewer, id: Str) -> Conversation {
  find_conversation(db, viewer, id)
    else fail calls.not_found("That isn't one of your conversations.")
}

// This is the only way to look inside a saved reason, as main.stet claims.
pub fn reason(seen: Conversation, saved: Private<Reason>) -> Reason {
  claim saved.owner == seen.id

  copy saved.read(private_rows.read_as(seen.id))
    else panic("a reason is saved for its conversation")
}

pub fn conversation_on_list(db: State, viewer: Viewer, id: Text) -> Conversation {
  found = conversation(db, viewer, id)
  if not owed.correctors_in(db, id).has(viewer.id) {
    fail calls.forbidden("That conversation isn't on your list.")
  }

  found
}

pub fn conversation_to_follow_up(db: State, viewer: Viewer, id: Str) -> Conversation {
  found = conversation(db, viewer, id)
  if not found.may_follow_up {
    fail calls.forbidden(
      "Only a maintainer, its taker, or a helper who sent something there can tick that off."
    )
  }

  found
}

pub fn may_undo(viewer: Viewer, follow_up: FollowUp) -> Bool {
  viewer.is_maintainer or follow_up.stamp.user_id == viewer.id
}

pub fn follow_up_to_undo(db: State, viewer: Viewer, id: Str) -> FollowUp {
  if db.follow_ups.get(id) is some(follow_up) and may_undo(viewer, follow_up) { return follow_up }
  fail calls.not_found("That follow-up has already been undone, or isn't yours.")
}

// The uses whose references the viewer may read, with their ids.
pub fn listed_uses(db: State, viewer: Viewer) -> List<(Text, Use)> {
  if viewer.is_maintainer { return db.uses.all().to_list() }
  db.uses.all_with_key(it => it.user, viewer.id).to_list()
}

pub fn is_own_use(viewer: Viewer, use: Use) -> Bool { use.stamp.user_id == viewer.id }

pub fn own_use(db: State, viewer: Viewer, id: Str) -> Use {
  if db.uses.get(id) is some(use) and is_own_use(viewer, use) { return use }
  fail calls.not_found("That isn't a use that you recorded.")
}
