// What the server saves, and the rules that it follows. Rows are held in memory, and each change is
// synced to a log on disk before the reply is sent.
import unicode
import server/members
import server/saved_state
import server/store
import ./records {
  Answer, FollowUp, Handover, Mark, Request, Stamp, Use, UserName, Version, VersionKey,
}
import ./roles { Role }

pub type State {
  // By user id. Show these to others, and not email addresses.
  pub names: store.Table<Text, UserName> = store.Table(),

  // The id of whoever last invited someone, by the invitee's id. It stays once she has accepted.
  pub inviters: store.Table<Text, Text> = store.Table(),
  pub answers: store.Table<Text, Answer> = store.Table(),
  pub versions: store.Table<VersionKey, Version> = store.Table(),
  pub marks: store.Table<VersionKey, Mark> = store.Table(),
  pub uses: store.Table<Text, Use, store.InMemory, UseIndexes> = store.Table(),
  pub follow_ups: store.Table<Text, FollowUp, store.InMemory, FollowUpIndexes> = store.Table(),

  // By the conversation's id and the stamp's step.
  pub handovers: store.Table<(Text, Int), Handover, store.InMemory, HandoverIndexes> =
    store.Table(),

  // By the conversation's id, the helper's id and the stamp's step.
  pub requests: store.Table<(Text, Text, Int), Request> = store.Table(),
  pub readonly last_step: Int = 0,
}

pub State is store.Tables

pub data UseIndexes {
  user: store.Index<Text>,
  conversation: store.Index<Text>,
  sent_version: store.Index<VersionKey>,
}

pub UseIndexes is store.Indexes<Text, Use> {
  fn add_keys(edit self, _id: Text, use: Use) {
    @user.add(use.stamp.user_id)
    @conversation.add(use.conversation_id)
    if use.was_sent { @sent_version.add(use.version) }
  }
}

pub data FollowUpIndexes {
  user: store.Index<Text>,
  conversation: store.Index<Text>,
  conversation_step: store.Index<(Text, Int)>,
}

pub FollowUpIndexes is store.Indexes<Text, FollowUp> {
  fn add_keys(edit self, _id: Text, follow_up: FollowUp) {
    @user.add(follow_up.stamp.user_id)
    @conversation.add(follow_up.conversation_id)
    @conversation_step.add((follow_up.conversation_id, follow_up.stamp.step))
  }
}

pub data HandoverIndexes { taker: store.Index<Text> }

pub HandoverIndexes is store.Indexes<(Text, Int), Handover> {
  fn add_keys(edit self, _key: (Text, Int), handover: Handover) {
    if handover.taker is some(taker) { @taker.add(taker.id) }
  }
}

pub fn State.next_stamp(edit self, tx: saved_state.Tx) -> Stamp {
  @last_step += 1
  Stamp { user_id: tx.user_id, at: tx.now, step: @last_step }
}

// The ids of the conversations that a version was sent to.
pub fn State.reached_by(self, key: VersionKey) -> Set<Text> {
  Set.of(@uses.all_with_key(it => it.sent_version, key).map(row => row.value().conversation_id))
}

// Whether she has a use in a conversation that she hasn't struck out.
pub fn State.has_standing_use(self, user_id: Str, conversation_id: Str) -> Bool {
  claim result == any id: Text {
    @uses.row(id) is some(use)
      and use.was_sent
      and use.stamp.user_id == user_id
      and use.conversation_id == conversation_id
  }

  uses = @uses.all_with_key(it => it.conversation, conversation_id).values()
  uses.any(use => use.was_sent and use.stamp.user_id == user_id)
}

// The ids of the follow-ups that she has made in a conversation.
pub fn State.follow_ups_by(self, user_id: Str, conversation_id: Str) -> List<Text> {
  claim every id: Text {
    result.has(id)
      == (@follow_ups.row(id) is some(saved)
        and saved.stamp.user_id == user_id
        and saved.conversation_id == conversation_id)
  }

  ids = @follow_ups.all_with_key(it => it.conversation, conversation_id).keys()
  ids.filter(id => @follow_ups.get(id)?.stamp.user_id == user_id)
}

// The step of a conversation's latest handover or taking back.
pub fn State.last_handover_step(self, conversation_id: Str) -> Int? {
  claim if result is some(last) { @handovers.row((conversation_id, last)) is not none }
  claim every step: Int {
    if @handovers.row((conversation_id, step)) is not none { result is some(last) and step <= last }
  }

  @handovers.all().under(conversation_id).reversed().limit(1).keys().first()?.1
}

// The step of her latest request or withdrawal in a conversation.
pub fn State.last_request_step(self, user_id: Str, conversation_id: Str) -> Int? {
  claim if result is some(last) { @requests.row((conversation_id, user_id, last)) is not none }
  claim every step: Int {
    if @requests.row((conversation_id, user_id, step)) is not none {
      result is some(last) and step <= last
    }
  }

  @requests.all().under((conversation_id, user_id)).reversed().limit(1).keys().first()?.2
}

// This is for a key that came from a saved row, since a version is never deleted.
pub fn State.version(self, key: VersionKey) -> Version {
  @versions.get(key) else panic("a saved row names a version that doesn't exist")
}

pub fn State.title_of(self, key: VersionKey) -> Text {
  @answers.get(key.0)?.title else panic("a saved row names an answer that doesn't exist")
}

pub const database = saved_state.Database<State>.new()

// Users sign in with an email address that they've shown is theirs. Their session is in a cookie.
pub const store_options: saved_state.Options = saved_state.Options {
  members: members.Options {
    token_transport: :cookie,
    names: :confirmed_emails,
    // So that an admin who leaves can be removed by another. Any admin can then demote or disable
    // the rest, so say that in your README.
    top_role: Role.admin.rank(),
  },
}

pub State is saved_state.Stored {
  keeps_members = true
  keeps_jobs = true
  staff_role = Role.maintainer.rank()  // The lowest rank for an export that takes `Staff`.

  // This runs after every change, whichever mutation, job or sign-up made it. If a rule is broken,
  // nothing is saved. A `proved require` shows that no mutation can break its rule.
  fn rules(before: State, after: State, edit tx: saved_state.Tx) {
    State {
      names,
      inviters,
      answers,
      versions,
      marks,
      uses: _,
      follow_ups: _,
      handovers,
      requests: _,
      last_step: _,
    } = after

    only_own_name = names.all_changes(before.names, (member_id, _, _) => member_id == tx.user_id)
    tx.guard_rule(
      "only a maintainer can set someone else's name",
      only_own_name or tx.role >= Role.maintainer.rank(),
    )

    is_sender = inviters.all_changes(before.inviters, (_, _, id) => id is none or id == tx.user_id)
    kept_senders = tx.keeps_rule("nobody sends an invitation in someone else's name", is_sender)
    proved require kept_senders

    answers_stay = answers.all_changes(before.answers, (_, _, answer) => answer is not none)
    kept_answers = tx.keeps_rule("an answer is never deleted", answers_stay)
    proved require kept_answers

    kept_editors = tx.keeps_rule(
      "a helper only revises what she wrote last, and never retires or restores it",
      tx.role >= Role.maintainer.rank() or changes_only_own_answers(before, after, tx),
    )
    proved require kept_editors

    versions_stay = versions.all_old_rows(before.versions, _ => false)
    kept_versions = tx.keeps_rule("a version is never changed or deleted", versions_stay)
    proved require kept_versions

    is_author = versions.all_new_values(before.versions, it => it.author_id, id => id == tx.user_id)
    kept_authors = tx.keeps_rule("nobody writes a version in someone else's name", is_author)
    proved require kept_authors

    kept_uses = tx.keeps_rule(
      "a use is added or struck out only by its helper",
      uses_are_honest(before, after, tx),
    )
    proved require kept_uses

    only_maintainers_mark =
      marks.all_changes(before.marks, (_, _, _) => tx.role >= Role.maintainer.rank())
    kept_markers =
      tx.keeps_rule("only a maintainer can mark a version, or change a mark", only_maintainers_mark)
    proved require kept_markers

    marks_are_fresh = marks.all_new_values(
      before.marks,
      mark => mark.stamp,
      stamp => is_fresh(stamp, before, after, tx),
    )
    kept_marks = tx.keeps_rule("a mark is stamped by its maintainer", marks_are_fresh)
    proved require kept_marks

    kept_credits = tx.keeps_rule(
      "a correction is credited to whoever last changed its words",
      credits_are_honest(before, after, tx),
    )
    proved require kept_credits

    // This is proved and never run, since it compares every pair of an answer's versions.
    if not tx.skips_proof {
      proved require leaves_no_words_unmarked(before, after)
    }

    kept_follow_ups = tx.keeps_rule(
      "a follow-up is never forged or edited",
      follow_ups_are_honest(before, after, tx),
    )
    proved require kept_follow_ups

    kept_ticks = tx.keeps_rule(
      "a helper who strikes out her last use in a conversation leaves no tick there",
      tx.role >= Role.maintainer.rank() or leaves_no_stray_tick(before, after),
    )
    proved require kept_ticks

    only_maintainers_hand_over =
      handovers.all_changes(before.handovers, (_, _, _) => tx.role >= Role.maintainer.rank())
    kept_handers =
      tx.keeps_rule("only a maintainer can hand over or take back", only_maintainers_hand_over)
    proved require kept_handers

    kept_handovers = tx.keeps_rule(
      "a handover is never forged, changed or deleted",
      handovers_are_honest(before, after, tx),
    )
    proved require kept_handovers

    kept_requests = tx.keeps_rule(
      "a request for cover is never forged, changed or deleted",
      requests_are_honest(before, after, tx),
    )
    proved require kept_requests
  }

  // A release also tests these on the rows that it starts with.
  fn invariants(before: State, after: State, edit checks: saved_state.Checks) {
    // This can be broken from either side, by changing an answer or by adding a mark.
    offers_no_marked = after.answers.all_changes(before.answers, (id, _, new_answer) => {
      answer = new_answer else return true
      answer.is_retired or not after.marks.has((id, answer.current))
    })

    marks_no_offered = after.marks.all_changes(before.marks, (key, old_mark, _) => {
      old_mark is not none or not after.offers(key)
    })

    kept_offers = checks.keeps_rule(
      "the library never offers a misleading version",
      offers_no_marked and marks_no_offered,
    )
    proved require kept_offers

    in_order = after.last_step >= before.last_step
      and after.follow_ups.all_new_values(
        before.follow_ups,
        it => it.stamp.step,
        step => step <= after.last_step,
      )
    kept_order =
      checks.keeps_rule("the steps never go back, and no follow-up is ahead of them", in_order)
    proved require kept_order
    proved require if before.follow_ups_are_past() and checks.have_passed() {
      after.follow_ups_are_past()
    }

    uses_in_order =
      after.uses.all_new_values(before.uses, it => it.stamp.step, step => step <= after.last_step)
    kept_use_order = checks.keeps_rule("no use is ahead of the steps", uses_in_order)
    proved require kept_use_order
    proved require if before.uses_are_past() and checks.have_passed() { after.uses_are_past() }

    marks_in_order =
      after.marks.all_new_values(before.marks, it => it.stamp.step, step => step <= after.last_step)
    kept_mark_order = checks.keeps_rule("no mark is ahead of the steps", marks_in_order)
    proved require kept_mark_order
    proved require if before.marks_are_past() and checks.have_passed() { after.marks_are_past() }

    handovers_in_order =
      after.handovers.all_changes(before.handovers, (key, _, _) => key.1 <= after.last_step)
    kept_handover_order = checks.keeps_rule("no handover is ahead of the steps", handovers_in_order)
    proved require kept_handover_order
    proved require if before.handovers_are_past() and checks.have_passed() {
      after.handovers_are_past()
    }

    requests_in_order =
      after.requests.all_changes(before.requests, (key, _, _) => key.2 <= after.last_step)
    kept_request_order = checks.keeps_rule("no request is ahead of the steps", requests_in_order)
    proved require kept_request_order
    proved require if before.requests_are_past() and checks.have_passed() {
      after.requests_are_past()
    }
  }
}

fn changes_only_own_answers(before: State, after: State, tx: saved_state.Tx) -> Bool {
  after.answers.all_changes(before.answers, (id, old_answer, new_answer) => {
    was = old_answer else return true
    before.versions.get((id, was.current))?.author_id == tx.user_id
      and new_answer?.is_retired == was.is_retired
  })
}

// A use is stamped by its helper, for a version that exists. After that she can only strike it out.
fn uses_are_honest(before: State, after: State, tx: saved_state.Tx) -> Bool {
  are_stamped = after.uses.all_new_values(
    before.uses,
    use => (use.stamp, use.version),
    ((stamp, key)) => is_fresh(stamp, before, after, tx) and before.versions.has(key),
  )
  are_stamped and after.uses.all_changes(before.uses, (_, old_use, new_use) => {
    saved = old_use else return true
    saved.stamp.user_id == tx.user_id and new_use == Use { ..saved, was_sent: false }
  })
}

fn credits_are_honest(before: State, after: State, tx: saved_state.Tx) -> Bool {
  after.marks.all_changes(before.marks, (_, old_mark, new_mark) => {
    mark = new_mark else return true
    if old_mark is some(was) and was.correction == mark.correction {
      return mark.worded() == was.worded()
    }

    is_fresh(mark.worded(), before, after, tx)
  })
}

// When a version is newly marked, no version of that answer with the same words is left unmarked.
spec fn leaves_no_words_unmarked(before: State, after: State) -> Bool {
  every key: VersionKey {
    every other: VersionKey {
      if before.marks.row(key) is none
          and after.marks.row(key) is not none
          and after.have_same_words(key, other) {
        after.marks.row(other) is not none
      }
    }
  }
}

// They're versions of one answer, and differ at most in the space at their ends.
pub spec fn State.have_same_words(self, key: VersionKey, other: VersionKey) -> Bool {
  key.0 == other.0
    and @versions.row(key) is some(first)
    and @versions.row(other) is some(second)
    and unicode.trim(first.text) == unicode.trim(second.text)
}

// A follow-up is stamped by whoever made it, and only they or a maintainer can undo it.
fn follow_ups_are_honest(before: State, after: State, tx: saved_state.Tx) -> Bool {
  is_maintainer = tx.role >= Role.maintainer.rank()
  after.follow_ups.all_changes(before.follow_ups, (_, old_row, new_row) => {
    match (old_row, new_row) {
      (none, some(added)) => is_fresh(added.stamp, before, after, tx)
      (some(undone), none) => undone.stamp.user_id == tx.user_id or is_maintainer
      else => false
    }
  })
}

fn handovers_are_honest(before: State, after: State, tx: saved_state.Tx) -> Bool {
  after.handovers.all_changes(before.handovers, (key, old_row, new_row) => {
    added = new_row else return false
    old_row is none and key.1 == added.stamp.step and is_fresh(added.stamp, before, after, tx)
  })
}

fn requests_are_honest(before: State, after: State, tx: saved_state.Tx) -> Bool {
  after.requests.all_changes(before.requests, (key, old_row, new_row) => {
    added = new_row else return false
    old_row is none
      and key.1 == tx.user_id
      and key.2 == added.stamp.step
      and is_fresh(added.stamp, before, after, tx)
  })
}

fn leaves_no_stray_tick(before: State, after: State) -> Bool {
  after.uses.all_old_rows(before.uses, use => {
    not use.was_sent
      or after.has_standing_use(use.stamp.user_id, use.conversation_id)
      or after.follow_ups_by(use.stamp.user_id, use.conversation_id).is_empty()
  })
}

// Whether a stamp is in the caller's name, and comes after everything that was saved before.
fn is_fresh(stamp: Stamp, before: State, after: State, tx: saved_state.Tx) -> Bool {
  stamp.user_id == tx.user_id and before.last_step < stamp.step <= after.last_step
}

// Whether this is the version that the library hands out for its answer.
pub fn State.offers(self, key: VersionKey) -> Bool {
  @answers.get(key.0) is some(answer) and not answer.is_retired and answer.current == key.1
}

// No row is ahead of its time. So a new follow-up covers every mark and use so far, and none covers
// one that's still to come. `invariants` proves each part of this for every saved State.
pub spec fn State.is_in_order(self) -> Bool {
  @follow_ups_are_past()
    and @uses_are_past()
    and @marks_are_past()
    and @handovers_are_past()
    and @requests_are_past()
}

spec fn State.follow_ups_are_past(self) -> Bool {
  every id: Text {
    if @follow_ups.row(id) is some(saved) { saved.stamp.step <= @last_step }
  }
}

spec fn State.uses_are_past(self) -> Bool {
  every id: Text {
    if @uses.row(id) is some(use) { use.stamp.step <= @last_step }
  }
}

spec fn State.marks_are_past(self) -> Bool {
  every key: VersionKey {
    if @marks.row(key) is some(mark) { mark.stamp.step <= @last_step }
  }
}

spec fn State.handovers_are_past(self) -> Bool {
  every key: (Text, Int) {
    if @handovers.row(key) is not none { key.1 <= @last_step }
  }
}

spec fn State.requests_are_past(self) -> Bool {
  every key: (Text, Text, Int) {
    if @requests.row(key) is not none { key.2 <= @last_step }
  }
}

pub proof fn new_state_is_in_order() { claim State {}.is_in_order() }
