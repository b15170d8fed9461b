// Tells a helper by email that she has conversations to correct, since a volunteer may not open the
// app for weeks, and tells maintainers when she asks for cover. No mail has a reference or a
// reason.
import error
import smtp
import server/backend { Tx }
import server/jobs
import server/members { Member }
import ./access
import ./cover
import ./mail_settings
import ./owed
import ./records { Use, VersionKey }
import ./state { database, State }

data Message { subject: Text, text: Text }

// A kind of mail, with a queue whose jobs each hold a member's id. Each kind needs its own queue,
// since a maintainer can have one of each waiting. Renaming a queue would strand its jobs.
trait Notice: jobs.Queue of Text {
  // This runs afresh at each try, and returns none if there's no longer anything to tell them.
  write(db: State, member: Member, site_url: Href) -> Message?
}

// One mail covers everything of its kind, so this replaces any that's still waiting.
fn add<N: Notice>(notice: N, edit tx: Tx, user_id: Str) {
  notice.remove_for(edit tx, user_id)
  notice.add(edit tx, user_id, user_id)
}

// Sends one kind until the server stops. account_mail logs what's wrong with the settings.
pub fn send_all<N: Notice>(notice: N) {
  mailer = mail_settings.mailer() catch _ { return }

  // Nobody has more than one waiting, and it ends once there's nothing to tell them.
  options = jobs.Options { give_up: :not_ever }
  notice.run_calls(database, :one_peer, job => send<N>(mailer, job.value), options)
}

fn send<N: Notice>(mailer: mail_settings.Mailer, user_id: Text) {
  member = database.members().get(user_id) else return
  message = N.write(database.state(), member, mailer.site_url) else return
  address =
    smtp.Address.parse_international(member.name) else fail jobs.give_up(error.other("bad address"))
  mailer.send(address, message.subject, message.text)
}

fn conversations(count: Int) -> Text { count.with_noun("conversation", "conversations") }

// ## Corrections to make

pub data CorrectionNotice {}

pub CorrectionNotice is jobs.Queue { name = "correction_notices" }

pub CorrectionNotice is Notice {
  fn write(db: State, member: Member, site_url: Href) -> Message? {
    ids = owed.list_for_helper(db, member.id)
    if ids.is_empty() or not access.is_active(member) { return none }

    is_taker = ids.any(id => owed.lasting_handover(db, id)?.taker_id == member.id)
    subject = if is_taker {
      "You have corrections to make, including what was handed to you"
    } else {
      "An answer that you sent has been taken back"
    }

    link: Href = "{site_url}/corrections"
    text = "You have {conversations(ids.size)} to go back to. The corrections are ready to copy:\n\n{link}\n"
    Message { subject, text }
  }
}

// Call this in the change that puts something on her list.
pub fn notify(edit tx: Tx, user_id: Str) { add(CorrectionNotice {}, edit tx, user_id) }

// Tells whoever has to correct these uses.
pub fn notify_correctors(db: State, edit tx: Tx, uses: [Use]) {
  for user_id in owed.correctors_of(db, uses) { notify(edit tx, user_id) }
}

// Call this in the change that marks a version.
pub fn notify_of_mark(db: State, edit tx: Tx, key: VersionKey) {
  notify_correctors(db, edit tx, db.uses.all_with_key(it => it.sent_version, key).values())
}

// ## Requests for cover

pub data CoverNotice {}

pub CoverNotice is jobs.Queue { name = "cover_notices" }

pub CoverNotice is Notice {
  fn write(db: State, member: Member, site_url: Href) -> Message? {
    count = cover.asked_about(db).size
    if count == 0 or not access.is_active_maintainer(member) { return none }

    link: Href = "{site_url}/progress"
    text = "Cover has been asked for in {conversations(count)}. You can hand corrections over here:\n\n{link}\n"
    Message { subject: "A helper has asked for cover", text }
  }
}

// Call this in the change that asks for cover.
pub fn notify_maintainers(edit tx: Tx) {
  for member in tx.members.list().items.filter(access.is_active_maintainer) {
    add(CoverNotice {}, edit tx, member.id)
  }
}
