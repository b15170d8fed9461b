// The helpers that several test files share, and `play` is in main.tests. Look here before you
// write another. Test files import helpers from these two alone, and never from each other.
//
// `Server.FILE.NAME(…)` makes the call that the page would. A client's `send` sends it and returns
// the result, or fails as it would on the page. `post_call` returns the whole reply.
import calls { Edit, Seen }
import test_tabs { BrowserTab }
import server/scenarios {
  Checkpoint, Reply, TestClient, anonymous, as_user, becomes_true, checkpoint, last_as_reply, wait,
}
import ../share/joining { anyone_may_join }
import ./account
import ./answers { ShownMark }
import ./conversations { History }
import ./corrections { Due }
import ./cover { NewReason }
import ./handovers { Choice }
import ./marking
import ./people
import ./progress
import ./records { AnswerText, Correction, Reference, Title, Topics }
import ./references { conversation_id }
import ./reset
import ./roles { Role }
import ./uses { Receipt }
import ./writing { Content }

// ## People

pub fn joined(name: Str) -> TestClient {
  if not anyone_may_join { return invited(name).0 }
  since = checkpoint()
  _ = post_join(name, none)
  as_user(name).with_login(post_join(name, mailed_code(name, since)))
}

pub fn post_join(name: Str, code: Text?) -> Reply {
  anonymous().post_call(Server.account.join(name, "{name}@example.com", "a-password", code))
}

// The settings in `play` add an admin, who is `signed_in("admin")`.
pub fn signed_in(name: Str) -> TestClient {
  signing_in = Server.account.sign_in("{name}@example.com", "a-password")
  as_user(name).with_login(anonymous().post_call(signing_in))
}

// Returns someone whom the admin has invited, and their account's id.
pub fn invited(name: Str, role: Role = :helper) -> (TestClient, Text) {
  (admin, since) = (signed_in("admin"), checkpoint())
  admin.send(Server.people.invite(name, "{name}@example.com", role))
  anonymous().send(Server.reset.set_password(mailed_code(name, since), "a-password"))
  (signed_in(name), id_of(admin, name))
}

pub fn new_helper(name: Str) -> TestClient { invited(name).0 }
pub fn new_maintainer(name: Str) -> TestClient { invited(name, :maintainer).0 }

pub fn id_of(staff: TestClient, name: Str) -> Text {
  everyone = staff.send(Server.people.list())
  copy (everyone.first_where(it => it.email == "{name}@example.com") else panic("not listed")).id
}

pub fn give_role(name: Str, role: Role) {
  admin = signed_in("admin")
  admin.send(Server.people.set_role(id_of(admin, name), role))
}

pub fn join_by_form(tab: BrowserTab, name: Str) {
  if not anyone_may_join {
    _ = invited(name)
    return sign_in_by_form(tab, name, "a-password")
  }

  tab.click("Create an account")
  tab.type("Email", "{name}@example.com")
  tab.type("Name", name)
  tab.type("Password", "a-password")
  since = checkpoint()
  tab.click("Join")
  tab.type("Code", mailed_code(name, since))
  tab.click("Join")
}

pub fn sign_in_by_form(tab: BrowserTab, name: Str, password: Str) {
  tab.type("Email", "{name}@example.com")
  tab.type("Password", password)
  tab.click("Sign in")
}

// ## Mail

// Returns the code in the newest mail to them, which starts with that or with a link that ends in
// it.
pub fn mailed_code(name: Str, since: Checkpoint) -> Text {
  to_them: Text = "MAIL {name.lower_ascii()}@example.com"
  expect becomes_true(20s, () => not since.outgoing_calls(to_them).is_empty())
  line = copy last_as_reply(since.outgoing_calls(to_them)).body.lines()[0]
  Text(line.cut('#').1 else line)
}

// Waits for the mail that's on its way, so that what's sent afterwards can be told from it.
pub fn quiet_point() -> Checkpoint {
  wait(1m)
  checkpoint()
}

// Who has been mailed since, with a name for each mail.
pub fn mailed(since: Checkpoint) -> List<Text> {
  wait(1m)
  everyone: List<Text> = ["admin", "ann", "bo", "cy", "mel", "mo"]
  everyone.flat_map(name => since.outgoing_calls("MAIL {name}@example.com").map(_ => copy name))
}

// ## Answers and marks

pub fn add_answer(author: TestClient, title: Title, text: AnswerText, topics: Topics = []) -> Text {
  author.send(Server.writing.add(Content { title, topics, text }))
}

// Publishes a new version.
pub fn rewrite(editor: TestClient, id: Str, text: AnswerText) {
  saved = editor.send(Server.writing.content_to_fix(id))
  _ = editor.send(Server.writing.revise(id, Edit.of(saved, Content { ..saved, text })))
}

// Returns the id of an answer that has two versions.
pub fn add_fixed_answer(maintainer: TestClient, title: Title = "Slow build") -> Text {
  id = add_answer(maintainer, title, "Delete the cache.")
  rewrite(maintainer, id, "Prune the cache.")
  id
}

pub fn mark_misleading(maintainer: TestClient, id: Str, number: Int, correction: Correction) {
  maintainer.send(Server.marking.mark(id, [number], correction))
}

pub fn mark_on(reader: TestClient, id: Str, number: Int) -> ShownMark {
  copy reader.send(Server.answers.one(id)).versions[number - 1].mark else panic("it isn't marked")
}

pub fn reword_correction(
  maintainer: TestClient,
  id: Str,
  number: Int,
  correction: Correction,
  marks_again: Bool = false,
) {
  change = Edit.of(mark_on(maintainer, id, number).correction, correction)
  saved = maintainer.send(Server.marking.reword(id, number, change, marks_again))
  expect saved == correction
}

// The correction keeps its words.
pub fn mark_again(maintainer: TestClient, id: Str, number: Int) {
  correction = mark_on(maintainer, id, number).correction
  reword_correction(maintainer, id, number, correction, marks_again: true)
}

pub fn remove_mark(maintainer: TestClient, id: Str, number: Int) {
  maintainer.send(Server.marking.unmark(Seen.of(mark_on(maintainer, id, number))))
}

// ## Uses and ticks

pub fn send_to(
  person: TestClient,
  reference: Reference,
  answer_id: Str,
  number: Int = 1,
) -> Receipt {
  person.send(Server.uses.record(answer_id, number, reference))
}

pub fn history_of(reader: TestClient, reference: Str) -> History {
  reader.send(Server.conversations.history(conversation_id(reference)))
}

// The id of her first use there that she could still strike out.
pub fn first_use(person: TestClient, reference: Str) -> Text {
  events = history_of(person, reference).events
  copy (events.first_where(it => it.what is :sent(_) and it.may_undo) else panic("she has none")).id
}

pub fn to_correct(person: TestClient) -> List<Text> {
  person.send(Server.corrections.mine()).map(listed => copy listed.reference)
}

pub fn first_due(person: TestClient) -> Seen<Due> {
  Seen.of(person.send(Server.corrections.mine())[0].due)
}

pub fn tick_first(person: TestClient) -> Text {
  person.send(Server.corrections.follow_up(first_due(person)))
}

// Who made each of a conversation's follow-ups, and with what corrections, oldest first.
pub fn follow_ups_in(reader: TestClient, reference: Str) -> List<Text> {
  history_of(reader, reference).events.filter_map(event => match event.what {
    :followed_up(texts) => some("{event.person}: {texts.join(" ")}")
    else => none
  })
}

// ## Cover and handovers

pub fn ask_about(person: TestClient, reference: Str, reason: NewReason = "The thread is locked") {
  person.send(Server.cover.ask(conversation_id(reference), reason))
}

pub fn ask_by_form(tab: BrowserTab, button: Str, reason: Str) {
  tab.click(button)
  tab.type("Why can't you correct it?", reason)
  tab.click("Ask the maintainers")
}

pub fn withdraw_from(person: TestClient, reference: Str) {
  person.send(Server.cover.withdraw(conversation_id(reference)))
}

// Every waiting conversation, as the maintainer now sees it.
pub fn choose_all(maintainer: TestClient) -> List<Choice> {
  maintainer.send(Server.progress.overview()).waiting.map(it => copy it.choice)
}

// Hands over the conversations with these references, or else all that are waiting.
pub fn hand_to(maintainer: TestClient, name: Str, only: List<Text>? = none) {
  var chosen = choose_all(maintainer)
  if only is some(wanted) {
    chosen.retain(it => wanted.any(reference => conversation_id(reference) == it.conversation_id))
    expect chosen.size == wanted.size
  }

  maintainer.send(Server.handovers.hand_over(chosen, id_of(maintainer, name)))
}

// The handover on the maintainer's screen of a conversation.
pub fn seen_handover(maintainer: TestClient, reference: Str) -> Seen<Int> {
  Seen.of(history_of(maintainer, reference).handover?.step else panic("no handover lasts"))
}

pub fn take_handover_back(person: TestClient, reference: Str, seen: Seen<Int>) {
  person.send(Server.handovers.take_back(conversation_id(reference), seen))
}

// ## The scene that most tests begin with

// Ann and Bo are helpers, and Mo is a maintainer. `id` is that of their answer, "Slow build".
pub data Scene { ann: TestClient, bo: TestClient, mo: TestClient, id: Text }

// Ann and Bo have sent version 1 to these references. Mo has then marked it, with the correction
// "Don't delete it."
pub fn set_up_correction(anns: [Reference] = ["#41"], bos: [Reference] = []) -> Scene {
  (ann, bo, mo) = (new_helper("ann"), new_helper("bo"), new_maintainer("mo"))
  id = add_fixed_answer(mo)
  for reference in anns { _ = send_to(ann, reference, id) }
  for reference in bos { _ = send_to(bo, reference, id) }
  mark_misleading(mo, id, 1, "Don't delete it.")
  Scene { ann, bo, mo, id }
}
