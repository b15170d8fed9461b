// Tells a helper by email that she has conversations to correct, since a volunteer may not open the
// app for weeks. The mail has no references in it.
import error
import smtp
import server/backend { Tx }
import server/jobs
import server/mail
import ./mail_settings { Mailer }
import ./owed
import ./records { VersionKey }
import ./roles { Role }
import ./state { database, State }

// Each job holds a helper's id.
data Notices {}

Notices is jobs.Queue { name = "correction_notices" }

// Call this in the change that marks a version.
pub fn notify_senders(db: State, edit tx: Tx, key: VersionKey) {
  uses = db.uses.all_with_key(it => it.sent_version, key).values()
  for user_id in Set.of(uses.map(use => copy use.stamp.user_id)) {
    // One mail covers her whole list, so this replaces any that's still waiting.
    Notices {}.remove_for(edit tx, user_id)
    Notices {}.add(edit tx, user_id, user_id)
  }
}

// Sends the notices until the server stops. account_mail logs what's wrong with the settings.
pub fn send_notices() {
  (mailer, site_url) = (mail_settings.mailer(), mail_settings.site_url()) catch _ { return }

  // A helper has only one notice waiting, and it ends once her list is empty or she's disabled.
  options = jobs.Options { give_up: :not_ever }
  Notices {}.run_calls(
    database,
    :one_peer,
    job => send_notice(mailer, site_url, job.value),
    options,
  )
}

// This counts her list afresh at each try, since it may have been dealt with meanwhile.
fn send_notice(mailer: Mailer, site_url: Href, user_id: Text) {
  member = database.members().get(user_id) else return
  count = owed.count_for_helper(database.state(), user_id)
  if count == 0 or member.disabled or member.role < Role.helper.rank() { return }

  address =
    smtp.Address.parse_international(member.name) else fail jobs.give_up(error.other("bad address"))
  link: Href = "{site_url}/corrections"
  message = smtp.Mail {
    sender: smtp.Mailbox { name: "", address: mailer.sender },
    to: [smtp.Mailbox { name: "", address }],
    subject: "An answer that you sent has been taken back",
    text: "You have {count.with_noun("conversation", "conversations")} to go back to. The corrections are ready to copy:\n\n{link}\n",
  }

  with mail.Transport = mailer.relay { jobs.require_sent(mail.try_send("", message)) }
}
