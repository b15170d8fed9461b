// Plays generated histories on the real server, and compares each person's list with a plain model.
// The model has no steps. It keeps a flag on each use, which a mark raises and a follow-up lowers.
import calls { Edit, Seen }
import server/scenarios { TestClient, kill, start }
import ./answers
import ./corrections { to_correct }
import ./main { play }
import ./marking { add_fixed_answer, take_back }
import ./people { new_helper, new_maintainer }
import ./progress
import ./uses { send_to }
import ./writing { rewrite }

type Person = ann | bo
type Thread = forum | chat
type Number = Int where 1 <= it <= 2

type Action =
  | send(person: Person, thread: Thread, number: Number)
  | mark(Number)
  | tick(person: Person, thread: Thread, is_undone: Bool)
  | rare(Mishap)

type Mishap = unmark(Number) | strike_out_latest | restart
type Actions = List<Action> where it.size <= 24

data Team { helpers: List<TestClient>, maintainer: TestClient, answer_id: Text }
data ModelUse { id: Text, person: Person, thread: Thread, number: Int, is_flagged: Bool }
data Model { sent: List<ModelUse> = [], marked: Set<Int> = Set() }

// Every history starts with these, so that even a short one has something to correct.
const opening: List<Action> = [
  :send(:ann, :forum, 1), :send(:bo, :forum, 2), :send(:bo, :chat, 1), :mark(1),
]

test "everyone's list agrees with a plain model" (actions: Actions) with scenarios {
  set_time_limit(5m)
  play(() => {
    maintainer = new_maintainer("mo")
    answer_id = add_fixed_answer(maintainer)
    rewrite(maintainer, answer_id, "Upgrade.")
    team = Team { helpers: [new_helper("ann"), new_helper("bo")], maintainer, answer_id }
    var model = Model {}
    for step in opening + actions {
      act(team, edit model, step)
      compare(team, model)
    }
  })
}

fn act(team: Team, edit model: Model, step: Action) {
  match step {
    :send(person, thread, number) => {
      id = send_to(team.helpers[Int(person)], thread.name, team.answer_id, number).use_id
      model.sent.push(ModelUse { id, person, thread, number, is_flagged: model.marked.has(number) })
    }
    :mark(number) => mark_or_mark_again(team, edit model, number)
    :tick(person, thread, is_undone) =>
      tick(team.helpers[Int(person)], edit model, thread, is_undone)
    :rare(:unmark(number)) => remove_mark(team, edit model, number)
    :rare(:strike_out_latest) => if model.sent.pop() is some(latest) {
      team.helpers[Int(latest.person)].send(Server.uses.strike_out(latest.id))
    }
    :rare(:restart) => {
      kill()
      start([])
    }
  }
}

fn mark_or_mark_again(team: Team, edit model: Model, number: Int) {
  if model.marked.has(number) {
    again = Server.marking.reword(team.answer_id, number, Edit.of("Don't.", "Don't."), true)
    _ = team.maintainer.send(again)
  } else {
    take_back(team.maintainer, team.answer_id, number, "Don't.")
  }

  model.marked.add(number)
  for edit use in model.sent {
    if use.number == number { use.is_flagged = true }
  }
}

fn remove_mark(team: Team, edit model: Model, number: Int) {
  versions = team.maintainer.send(Server.answers.one(team.answer_id)).versions
  shown = versions[number - 1].mark else return
  team.maintainer.send(Server.marking.unmark(Seen.of(shown)))
  _ = model.marked.swap_remove(number)
  for edit use in model.sent {
    if use.number == number { use.is_flagged = false }
  }
}

fn tick(person: TestClient, edit model: Model, thread: Thread, is_undone: Bool) {
  listed = person.send(Server.corrections.mine())
  item = listed.first_where(it => it.reference == thread.name) else return
  id = person.send(Server.corrections.follow_up(Seen.of(item.due)))
  if is_undone { return person.send(Server.corrections.undo(id)) }
  for edit use in model.sent {
    if use.thread == thread { use.is_flagged = false }
  }
}

fn compare(team: Team, model: Model) {
  flagged = model.sent.filter(use => use.is_flagged)
  for person in Person.all {
    expected = thread_names(flagged.filter(use => use.person == person))
    expect to_correct(team.helpers[Int(person)]).sorted() == expected
  }

  waiting = team.maintainer.send(Server.progress.overview()).waiting
  expect waiting.map(it => copy it.reference).sorted() == thread_names(flagged)
}

fn thread_names(sent: [ModelUse]) -> List<Text> {
  Thread.all.filter(it => sent.any(use => use.thread == it)).map(it => Text(it.name)).sorted()
}
