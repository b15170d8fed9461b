// Tells a helper by email that she has conversations to correct, since a volunteer may not open the
// app for weeks, and tells maintainers when she asks for cover. No mail has a reference or a
// reason.
import error
import smtp
import server/backend { Tx }
import server/jobs
import server/mail
import server/members { Member }
import ./access
import ./cover
import ./mail_settings { Mailer }
import ./owed
import ./records { Use, VersionKey }
import ./state { database, State }

// Each job holds a helper's id.
data Notices {}

Notices is jobs.Queue { name = "correction_notices" }

// Each job holds a maintainer's id.
data CoverNotices {}

CoverNotices is jobs.Queue { name = "cover_notices" }

// Call this in the change that puts something on her list.
pub fn notify(edit tx: Tx, user_id: Str) {
  // One mail covers her whole list, so this replaces any that's still waiting.
  Notices {}.remove_for(edit tx, user_id)
  Notices {}.add(edit tx, user_id, user_id)
}

// Tells whoever has to correct these uses.
pub fn notify_correctors(db: State, edit tx: Tx, uses: [Use]) {
  for user_id in owed.correctors_of(db, uses) { notify(edit tx, user_id) }
}

// Call this in the change that marks a version.
pub fn notify_of_mark(db: State, edit tx: Tx, key: VersionKey) {
  notify_correctors(db, edit tx, db.uses.all_with_key(it => it.sent_version, key).values())
}

// Call this in the change that asks for cover. One mail counts all of the requests.
pub fn notify_maintainers(edit tx: Tx) {
  for member in tx.members.list().items.filter(access.is_active_maintainer) {
    CoverNotices {}.remove_for(edit tx, member.id)
    CoverNotices {}.add(edit tx, member.id, member.id)
  }
}

// Sends the notices until the server stops. account_mail logs what's wrong with the settings.
pub fn send_notices() {
  (mailer, site_url) = (mail_settings.mailer(), mail_settings.site_url()) catch _ { return }

  // A helper has only one notice waiting, and it ends once her list is empty or she's disabled.
  options = jobs.Options { give_up: :not_ever }
  Notices {}.run_calls(
    database,
    :one_peer,
    job => send_notice(mailer, site_url, job.value),
    options,
  )
}

pub fn send_cover_notices() {
  (mailer, site_url) = (mail_settings.mailer(), mail_settings.site_url()) catch _ { return }
  CoverNotices {}.run_calls(
    database,
    :one_peer,
    job => send_cover_notice(mailer, site_url, job.value),
    jobs.Options { give_up: :not_ever },
  )
}

// This counts her list afresh at each try, since it may have been dealt with meanwhile.
fn send_notice(mailer: Mailer, site_url: Href, user_id: Text) {
  member = database.members().get(user_id) else return
  ids = owed.list_for_helper(database.state(), user_id)
  if ids.is_empty() or not access.is_active(member) { return }

  is_taker = ids.any(id => owed.lasting_handover(database.state(), id)?.taker_id == user_id)
  subject = if is_taker {
    "You have corrections to make, including what was handed to you"
  } else {
    "An answer that you sent has been taken back"
  }

  link: Href = "{site_url}/corrections"
  text = "You have {ids.size.with_noun("conversation", "conversations")} to go back to. The corrections are ready to copy:\n\n{link}\n"
  send(mailer, member, subject, text)
}

// This too counts afresh, and the notice ends once no request counts.
fn send_cover_notice(mailer: Mailer, site_url: Href, user_id: Text) {
  member = database.members().get(user_id) else return
  count = cover.asked_about(database.state()).size
  if count == 0 or not access.is_active_maintainer(member) { return }

  link: Href = "{site_url}/progress"
  text = "Cover has been asked for in {count.with_noun("conversation", "conversations")}. You can hand corrections over here:\n\n{link}\n"
  send(mailer, member, "A helper has asked for cover", text)
}

fn send(mailer: Mailer, member: Member, subject: Str, text: Str) {
  address =
    smtp.Address.parse_international(member.name) else fail jobs.give_up(error.other("bad address"))
  message = smtp.Mail {
    sender: smtp.Mailbox { name: "", address: mailer.sender },
    to: [smtp.Mailbox { name: "", address }],
    subject,
    text,
  }

  with mail.Transport = mailer.relay { jobs.require_sent(mail.try_send("", message)) }
}
