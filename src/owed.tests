// Plays generated histories on the real server, and compares each person's list, the progress
// figures and every refusal with a plain model. The model has no steps. It replays what happened,
// keeping a flag on each use, which a mark raises and a follow-up lowers. A second replay says who
// holds each use, and who is asking for cover.
import calls { Edit, Seen }
import server/scenarios { Reply, TestClient, kill, move_clock, start }
import ./answers
import ./batches { Outcome, BatchDue }
import ./conversations
import ./corrections { Due }
import ./cover { NewReason }
import ./handovers { Choice }
import ./helpers { add_answer, invited, mark_on, send_to }
import ./main { play }
import ./marking { Correction }
import ./progress
import ./references
import ./uses
import ./writing { Content }

// ## Histories

type Person = ann | bo | mo  // Mo is the maintainer.
type Thread = forum | chat
type Question = slow_build | full_disk

// Chooses among the versions, marks, uses, ticks or screens so far, counting back from the newest.
type Age = Int where 0 <= it <= 3

type Action =
  | send(person: Person, thread: Thread, question: Question, age: Age)
  | fix(question: Question, marks_previous: Bool)
  | go_back(question: Question, age: Age, marks_previous: Bool)
  | mark(question: Question, age: Age)
  | reword(age: Age, has_new_words: Bool, marks_again: Bool)
  | tick(person: Person, thread: Thread)
  | tick_old_screen(Age)
  | tick_together(person: Person, age: Age)  // From a version's page that she once had.
  | undo(person: Person, age: Age)
  | retire_or_restore(Question)
  | ask(person: Person, thread: Thread)
  | hand_over(taker: Person, thread: Thread?, age: Age)  // With no thread, all that were waiting.
  | go_back_on(Promise)
  | rare(Mishap)

type Promise = request(person: Person, thread: Thread) | handover(Thread)
type Mishap = unmark(Age) | strike_out(Age) | restart | set_clock_back
type Actions = List<Action> where it.size <= 30

// Every history starts with these, so that even a short one has something to correct and to undo.
const opening: List<Action> = [
  :send(:ann, :forum, :slow_build, 0),
  :send(:bo, :forum, :full_disk, 0),
  :send(:bo, :chat, :slow_build, 0),
  :fix(:slow_build, true),
  :fix(:full_disk, false),
  :tick(:bo, :chat),
]

test "everyone's list agrees with a plain model" (actions: Actions) with scenarios {
  set_time_limit(5m)
  play_history(actions)
}

test "the model agrees on histories that are seldom generated" with scenarios {
  match each(0..7) {
    // Two ticks are undone much later, the older one first in vain.
    0 => play_history([
      :reword(0, false, true), :tick(:mo, :chat), :undo(:bo, 1), :undo(:bo, 0), :undo(:mo, 0),
      :undo(:bo, 0),
    ])
    // A retired answer's current version is marked, and it's only offered again after a fix.
    1 => play_history([
      :mark(:full_disk, 0), :retire_or_restore(:full_disk), :send(:mo, :chat, :full_disk, 0),
      :mark(:full_disk, 0), :retire_or_restore(:full_disk), :fix(:full_disk, false),
      :retire_or_restore(:full_disk), :tick(:mo, :chat),
    ])
    // A screen goes out of date, and is right again once the new use is struck out.
    2 => play_history([
      :send(:ann, :forum, :slow_build, 1), :tick_old_screen(2), :rare(:strike_out(0)),
      :tick_old_screen(2),
    ])
    // Bo strikes out his only use in the forum. Both of his ticks there go, but not his other one.
    3 => play_history([
      :tick(:bo, :forum), :send(:ann, :forum, :slow_build, 1), :tick(:bo, :forum),
      :rare(:strike_out(2)), :undo(:bo, 0),
    ])
    // Mo's later tick still covers what Bo's did, until that's undone too.
    4 => play_history([
      :tick(:bo, :forum), :send(:mo, :forum, :slow_build, 1), :tick(:mo, :forum),
      :rare(:strike_out(2)), :rare(:strike_out(0)), :undo(:mo, 0),
    ])
    // Versions 1 and 3 are marked together, and after that each goes its own way.
    5 => play_history([
      :go_back(:full_disk, 1, false), :send(:ann, :chat, :full_disk, 0), :mark(:full_disk, 2),
      :fix(:full_disk, true), :tick(:ann, :chat), :reword(0, true, true), :rare(:unmark(0)),
      :mark(:full_disk, 3), :go_back(:full_disk, 1, false),
    ])
    // A mark is removed and made again, so neither the earlier tick nor its screen counts.
    else => play_history([:rare(:unmark(0)), :mark(:slow_build, 1), :tick_old_screen(2)])
  }
}

test "the model agrees on handovers and requests that are seldom generated" with scenarios {
  match each(0..3) {
    // An undone tick has ended neither Bo's handover nor his request, but the next handover does.
    0 => play_history([
      :hand_over(:bo, :forum, 0), :ask(:bo, :forum), :tick(:ann, :forum), :undo(:ann, 0),
      :hand_over(:mo, :forum, 0), :go_back_on(:request(:bo, :forum)),
      :go_back_on(:handover(:forum)), :hand_over(:bo, :forum, 1),
    ])
    // Ann takes the chat, where she sent nothing. Her tick there goes with a use that she strikes
    // out.
    1 => play_history([
      :undo(:bo, 0), :hand_over(:ann, none, 0), :tick(:ann, :chat),
      :send(:ann, :chat, :slow_build, 0), :rare(:strike_out(0)), :tick(:ann, :chat),
      :reword(0, false, true), :tick(:ann, :chat),
    ])
    // Bo's request stops counting with the handover, and counts again once he sends bad advice.
    else => play_history([
      :hand_over(:bo, :forum, 0), :ask(:bo, :forum), :go_back_on(:handover(:forum)),
      :rare(:restart), :send(:bo, :forum, :slow_build, 1), :go_back_on(:request(:bo, :forum)),
    ])
  }
}

test "the model agrees on ticking together from pages that are out of date" with scenarios {
  match each(0..3) {
    // Bo's use wasn't on Ann's page, until he strikes it out.
    0 => play_history([
      :send(:bo, :forum, :slow_build, 1), :tick_together(:ann, 1), :rare(:strike_out(0)),
      :tick_together(:ann, 1), :tick_together(:ann, 0), :undo(:ann, 0),
    ])
    // Mo takes both, and loses one before he ticks.
    1 => play_history([
      :undo(:bo, 0), :hand_over(:mo, none, 0), :go_back_on(:handover(:chat)),
      :tick_together(:ann, 0), :tick_together(:mo, 1), :tick_together(:bo, 0),
    ])
    // The forum comes to need a second correction, which only her newer page shows.
    else => play_history([:mark(:full_disk, 1), :tick_together(:ann, 1), :tick_together(:ann, 0)])
  }
}

fn play_history(actions: [Action]) {
  play(() => {
    accounts = [invited("ann"), invited("bo"), invited("mo", :maintainer)]
    people = accounts.map(it => copy it.0)
    answer_ids = Question.all.map(it => add_answer(people[2], it.name, "Try 1."))
    team = Team { people, user_ids: accounts.map(it => copy it.1), answer_ids }
    var model = Model {}
    for step in opening + actions {
      act(team, edit model, step)
      compare_lists(team, edit model)
      compare_pages(team, edit model)
      compare_progress(team, edit model)
    }
  })
}

// ## The model

type Wording = (Question, Int)

// `words` has a number for each version, which is the same if their words are.
data ModelAnswer { words: List<Int> = [1], is_retired: Bool = false }

data ModelUse { id: Text, person: Person, thread: Thread, version: Wording }
data ModelTick { id: Text, person: Person, thread: Thread }

// `serial` is new whenever the version is marked, or marked again.
data ModelMark { version: Wording, correction: Correction, serial: Int }

type Event =
  | sent(ModelUse)
  | marked(Wording)
  | unmarked(Wording)
  | ticked(ModelTick)
  | asked(person: Person, thread: Thread, reason: Text?)
  | handed(thread: Thread, taker: Person?)

// Who has taken each thread and each use, and who is asking for cover.
data Cover {
  takers: Map<Thread, Person> = Map(),
  holders: Map<Text, Person> = Map(),
  reasons: Map<(Person, Thread), Text> = Map(),
}

// A row that was once on the progress screen, and how often it had been handed over or taken back.
data Row { thread: Thread, choice: Choice, handings: Int }

// A card that was once on someone's list, and what the model said was needed then.
data Screen { person: Person, thread: Thread, due: Due, needed: List<(ModelUse, ModelMark)> }

// A version's page that someone once had, and a card for each conversation that it listed.
data Page { person: Person, shown: BatchDue, cards: List<Screen> }

// Striking out a use or undoing a tick takes it out of `events`, as if it had never happened.
data Model {
  answers: List<ModelAnswer> = [ModelAnswer {}, ModelAnswer {}],
  marks: List<ModelMark> = [],
  events: List<Event> = [],
  screens: List<Screen> = [],
  pages: List<Page> = [],
  overviews: List<List<Row>> = [],
  serial: Int = 0,
}

fn Model.sent(self) -> List<ModelUse> {
  @events.filter_map(event => if event is :sent(use) { some(copy use) } else { none })
}

fn Model.ticks(self) -> List<ModelTick> {
  @events.filter_map(event => if event is :ticked(tick) { some(copy tick) } else { none })
}

fn Model.cover(self) -> Cover {
  var now = Cover {}, so_far = List<ModelUse>()
  for event in @events {
    ending: (Thread, Person?, Bool) = match event {
      :sent(use) => {
        so_far.push(use)
        now.holders[use.id] = use.person
        continue
      }
      :asked(person, thread, reason) => {
        _ = now.reasons.swap_remove((person, thread))
        if reason is some(words) { now.reasons[(person, thread)] = words }
        continue
      }
      :handed(thread, taker) => (thread, taker, taker is not none)
      :ticked(tick) => (tick.thread, none, true)
      else => continue
    }

    (thread, taker, ends_requests) = ending
    _ = now.takers.swap_remove(thread)
    if taker is some(person) { now.takers[thread] = person }
    for use in so_far.filter(it => it.thread == thread) {
      now.holders[use.id] = taker else use.person
    }

    if ends_requests { now.reasons.retain((key, _) => key.1 != thread) }
  }

  now
}

fn Model.list_of(self, person: Person) -> List<Thread> {
  holders = @cover().holders
  threads_of(@flagged().filter(use => holders[use.id] == person))
}

fn Model.handings_in(self, thread: Thread) -> Int {
  @events.count(event => event is :handed(there, _) and there == thread)
}

fn Model.may_tick(self, person: Person, thread: Thread) -> Bool {
  @keeps_ticks(person, thread) or @cover().takers.get(thread) == person
}

fn Model.keeps_ticks(self, person: Person, thread: Thread) -> Bool {
  person == :mo or @sent().any(use => use.person == person and use.thread == thread)
}

fn Model.mark_on(self, version: Wording) -> ModelMark? {
  copy @marks.first_where(mark => mark.version == version)
}

fn Model.flagged(self) -> List<ModelUse> {
  var flags = List<(ModelUse, Bool)>(), misleading = Set<Wording>()
  for event in @events {
    match event {
      :sent(use) => flags.push((use, misleading.has(use.version)))
      :marked(version) => {
        misleading.add(version)
        for edit flag in flags {
          if flag.0.version == version { flag.1 = true }
        }
      }
      :unmarked(version) => {
        misleading.swap_remove(version)
        for edit flag in flags {
          if flag.0.version == version { flag.1 = false }
        }
      }
      :ticked(tick) => for edit flag in flags {
        if flag.0.thread == tick.thread { flag.1 = false }
      }
      :asked(_, _, _) | :handed(_, _) => {}
    }
  }

  flags.filter(flag => flag.1).map(flag => copy flag.0)
}

fn Model.needed_in(self, thread: Thread) -> List<(ModelUse, ModelMark)> {
  there = @flagged().filter(use => use.thread == thread)
  there.map(use => (copy use, @mark_on(use.version) else panic("a flagged use is marked")))
}

fn Model.add_mark(edit self, version: Wording, correction: Correction) {
  @marks.retain(mark => mark.version != version)
  @marks.push(ModelMark { version, correction, serial: @serial })
  @events.push(:marked(version))
}

fn Model.words_of(self, version: Wording) -> Int { @answers[Int(version.0)].words[version.1 - 1] }

fn Model.mark_words(edit self, version: Wording, correction: Correction) {
  @add_mark(version, correction)
  for number in 1..=@version_at(version.0, 0).1 {
    other = (version.0, number)
    if @words_of(other) == @words_of(version) and @mark_on(other) is none {
      @add_mark(other, correction)
    }
  }
}

fn Model.offers_bad_words(self) -> Bool {
  @marks.any(mark => {
    question = mark.version.0
    not @answers[Int(question)].is_retired
      and @words_of(mark.version) == @words_of(@version_at(question, 0))
  })
}

// Each version ends in more space than the last, so even the same words make a new one.
fn Model.content_of(self, question: Question) -> Content {
  current = @version_at(question, 0)
  Content { title: question.name, text: "Try {@words_of(current)}.{" ".repeat(current.1 - 1)}" }
}

fn Model.version_at(self, question: Question, age: Age) -> Wording {
  current = @answers[Int(question)].words.size
  (question, current - age % current)
}

fn Model.new_correction(self) -> Correction { "Correction {@serial}." }

fn pick<T: Copy>(items: [T], age: Age) -> T? {
  if items.is_empty() { none } else { copy items[items.size - 1 - age % items.size] }
}

// ## Taking each action on both the server and the model

data Team { people: List<TestClient>, user_ids: List<Text>, answer_ids: List<Text> }

fn Team.client(self, person: Person) -> read TestClient { @people[Int(person)] }
fn Team.id_of(self, question: Question) -> Text { @answer_ids[Int(question)] }

fn id_of(thread: Thread) -> Text { references.conversation_id(thread.name) }

// Returns whether a call was accepted, once that agrees with the model. A refusal mustn't be a 500.
fn is_accepted(reply: Reply, should_be: Bool) -> Bool {
  expect if should_be { reply.status() == 200 } else { 400 <= reply.status() < 500 }
  should_be
}

fn act(team: Team, edit model: Model, step: Action) {
  model.serial += 1
  match step {
    :send(person, thread, question, age) => {
      version = model.version_at(question, age)
      receipt = send_to(team.client(person), thread.name, team.id_of(question), version.1)
      expect receipt.is_misleading == (model.mark_on(version) is not none)
      model.events.push(:sent(ModelUse { id: receipt.use_id, person, thread, version }))
    }
    :fix(question, marks_previous) =>
      fix(team, edit model, question, model.version_at(question, 0).1 + 1, marks_previous)
    :go_back(question, age, marks_previous) => {
      words = model.words_of(model.version_at(question, age))
      fix(team, edit model, question, words, marks_previous)
    }
    :mark(question, age) => mark_version(team, edit model, model.version_at(question, age))
    :reword(age, has_new_words, marks_again) => if pick(model.marks, age) is some(mark) {
      words = if has_new_words { model.new_correction() } else { copy mark.correction }
      reword(team, edit model, mark, words, marks_again)
    }
    :tick(person, thread) => {
      // Mo's screen has every conversation, so this also tries ticks that aren't allowed.
      opening_it = Server.conversations.history(id_of(thread))
      (to_do, needed) = (team.client(:mo).send(opening_it).to_do, model.needed_in(thread))
      expect (to_do is none) == needed.is_empty()
      if to_do is some(item) {
        tick_from(team, edit model, Screen { person, thread, due: item.due, needed })
      }
    }
    :tick_old_screen(age) => if pick(model.screens, age) is some(screen) {
      tick_from(team, edit model, screen)
    }
    :tick_together(person, age) => if pick(model.pages.filter(it => it.person == person), age)
        is some(page) {
      tick_together(team, edit model, page)
    }
    :undo(person, age) => if pick(model.ticks(), age) is some(tick) {
      undo(team, edit model, person, tick)
    }
    :retire_or_restore(question) => retire_or_restore(team, edit model, question)
    :ask(person, thread) => {
      reason: NewReason = "Reason {model.serial}."
      reply = team.client(person).post_call(Server.cover.ask(id_of(thread), reason))
      if is_accepted(reply, model.list_of(person).has(thread)) {
        model.events.push(:asked(person, thread, reason))
      }
    }
    :go_back_on(:request(person, thread)) => {
      reply = team.client(person).post_call(Server.cover.withdraw(id_of(thread)))
      if is_accepted(reply, model.cover().reasons.has((person, thread))) {
        model.events.push(:asked(person, thread, none))
      }
    }
    :hand_over(taker, thread, age) => if pick(model.overviews, age) is some(rows) {
      hand_over(team, edit model, taker, rows.filter(row => thread is none or thread == row.thread))
    }
    :go_back_on(:handover(thread)) => {
      shown = team.client(:mo).send(Server.conversations.history(id_of(thread))).handover
      taker = copy model.cover().takers.get(thread)
      expect shown?.taker == taker.map(person => Text(person.name))
      taking_back = Server.handovers.take_back(id_of(thread), Seen.of(shown?.step else 0))
      if is_accepted(team.client(:mo).post_call(taking_back), taker is not none) {
        model.events.push(:handed(thread, none))
      }
    }
    :rare(:unmark(age)) => if pick(model.marks, age) is some(mark) {
      unmark(team, edit model, mark.version)
    }
    :rare(:strike_out(age)) => if pick(model.sent(), age) is some(use) {
      strike_out(team, edit model, use)
    }
    :rare(:restart) => {
      kill()
      start([])
    }
    :rare(:set_clock_back) => move_clock(-40s)
  }
}

// The new version has the words that were first given this number.
fn fix(team: Team, edit model: Model, question: Question, words: Int, marks_previous: Bool) {
  (previous, correction) = (model.version_at(question, 0), model.new_correction())
  var fixed = copy model
  fixed.answers[Int(question)].words.push(words)
  if marks_previous { fixed.mark_words(previous, correction) }

  change = Edit.of(model.content_of(question), fixed.content_of(question))
  fixing = if marks_previous {
    Server.writing.revise(team.id_of(question), change, "", [previous.1], correction)
  } else {
    Server.writing.revise(team.id_of(question), change)
  }

  is_valid =
    (not marks_previous or model.mark_on(previous) is none) and not fixed.offers_bad_words()
  if is_accepted(team.client(:mo).post_call(fixing), is_valid) { model = fixed }
}

fn mark_version(team: Team, edit model: Model, version: Wording) {
  ((question, number), correction) = (version, model.new_correction())
  var marked = copy model
  marked.mark_words(version, correction)
  is_valid = model.mark_on(version) is none and not marked.offers_bad_words()
  reply =
    team.client(:mo).post_call(Server.marking.mark(team.id_of(question), [number], correction))
  if is_accepted(reply, is_valid) { model = marked }
}

fn reword(team: Team, edit model: Model, mark: ModelMark, words: Correction, marks_again: Bool) {
  ((question, number), change) = (mark.version, Edit.of(mark.correction, words))
  _ = team.client(:mo)
    .send(Server.marking.reword(team.id_of(question), number, change, marks_again))
  if marks_again { return model.add_mark(mark.version, words) }
  for edit saved in model.marks {
    if saved.version == mark.version { saved.correction = words }
  }
}

fn unmark(team: Team, edit model: Model, version: Wording) {
  versions = team.client(:mo).send(Server.answers.one(team.id_of(version.0))).versions
  shown = versions[version.1 - 1].mark else panic("the server has lost a mark")
  team.client(:mo).send(Server.marking.unmark(Seen.of(shown)))
  model.marks.retain(mark => mark.version != version)
  model.events.push(:unmarked(version))
}

fn retire_or_restore(team: Team, edit model: Model, question: Question) {
  (current, is_retired) =
    (model.version_at(question, 0).1, not model.answers[Int(question)].is_retired)
  var changed = copy model
  changed.answers[Int(question)].is_retired = is_retired
  setting = Server.marking.set_retired(team.id_of(question), Seen.of(current), is_retired)
  if is_accepted(team.client(:mo).post_call(setting), not changed.offers_bad_words()) {
    model = changed
  }
}

fn tick_from(team: Team, edit model: Model, screen: Screen) {
  Screen { person, thread, due, needed } = screen
  reply = team.client(person).post_call(Server.corrections.follow_up(Seen.of(due)))
  if is_accepted(reply, model.may_tick(person, thread) and needed == model.needed_in(thread)) {
    model.events.push(:ticked(ModelTick { id: reply.text_at(""), person, thread }))
  }
}

fn tick_together(team: Team, edit model: Model, page: Page) {
  hers = page.cards.filter(card => model.list_of(page.person).has(card.thread))
  ticked = hers.filter(card => model.needed_in(card.thread).all(it => card.needed.has(it)))
  expect team.client(page.person).send(Server.batches.follow_up(page.shown))
    == Outcome { ticked: ticked.size, changed: hers.size - ticked.size }
  for card in ticked {
    events = team.client(:mo).send(Server.conversations.history(id_of(card.thread))).events
    last = events[events.size - 1]
    expect last.what is :followed_up(_) and last.person == page.person.name
    model.events.push(:ticked(ModelTick { id: last.id, person: page.person, thread: card.thread }))
  }
}

fn undo(team: Team, edit model: Model, person: Person, tick: ModelTick) {
  is_latest = model.ticks().last_where(other => other.thread == tick.thread) == tick
  reply = team.client(person).post_call(Server.corrections.undo(tick.id))
  if is_accepted(reply, is_latest and (person == :mo or person == tick.person)) {
    model.events.retain(event => event != :ticked(tick))
  }
}

fn hand_over(team: Team, edit model: Model, taker: Person, rows: [Row]) {
  is_valid = not rows.is_empty() and rows.all(row => {
    not model.needed_in(row.thread).is_empty() and row.handings == model.handings_in(row.thread)
  })

  handing = Server.handovers.hand_over(rows.map(row => copy row.choice), team.user_ids[Int(taker)])
  if is_accepted(team.client(:mo).post_call(handing), is_valid) {
    for row in rows { model.events.push(:handed(row.thread, taker)) }
  }
}

fn strike_out(team: Team, edit model: Model, use: ModelUse) {
  model.events.retain(event => event != :sent(use))
  hers = model.ticks().filter(tick => tick.person == use.person and tick.thread == use.thread)
  undone = hers.filter(tick => not model.keeps_ticks(tick.person, tick.thread))
  model.events.retain(event => not undone.any(tick => event == :ticked(tick)))
  expect team.client(use.person).send(Server.uses.strike_out(use.id)) == not undone.is_empty()
}

// ## Comparing them

// This also keeps each new card, for a later tick from an old screen.
fn compare_lists(team: Team, edit model: Model) {
  for person in Person.all {
    (threads, now) = (model.list_of(person), model.cover())
    listed = team.client(person).send(Server.corrections.mine())
    expect listed.map(item => copy item.reference) == threads.map(thread => Text(thread.name))
    for i, thread in threads {
      screen = Screen { person, thread, due: listed[i].due, needed: model.needed_in(thread) }
      compare_card(team, screen)
      expect listed[i].request == now.reasons.get((person, thread))
      expect (listed[i].handed_by == "mo") == (now.takers.get(thread) == person)
      if not model.screens.has(screen) { model.screens.push(screen) }
    }
  }
}

// This also keeps each new page, for ticking together later.
fn compare_pages(team: Team, edit model: Model) {
  holders = model.cover().holders
  for version in model.marks.map(mark => mark.version) {
    sent = model.flagged().filter(use => use.version == version)
    for person in Person.all {
      hers = threads_of(sent.filter(use => holders[use.id] == person))
      threads = model.list_of(person).filter(thread => hers.has(thread))
      batch = team.client(person).send(Server.batches.for_version(team.id_of(version.0), version.1))
      expect batch.tasks.map(item => copy item.reference) == threads.map(it => Text(it.name))
      var page = Page { person, shown: batch.shown, cards: [] }
      for i, thread in threads {
        card = Screen { person, thread, due: batch.tasks[i].due, needed: model.needed_in(thread) }
        compare_card(team, card)
        page.cards.push(card)
      }

      if not threads.is_empty() and not model.pages.has(page) { model.pages.push(page) }
    }
  }
}

fn compare_card(team: Team, screen: Screen) {
  shown = screen.due.corrections.flat_map(it => {
    it.sendings.map(sending => "{it.answer_id} {it.number} {sending.sender} {it.text}")
  })

  expected = screen.needed.map(((use, mark)) => {
    "{team.id_of(use.version.0)} {use.version.1} {use.person.name} {mark.correction}"
  })

  expect shown.sorted() == expected.sorted()
}

// This also keeps each new set of rows, for a later handover from an old screen.
fn compare_progress(team: Team, edit model: Model) {
  (overview, flagged) = (team.client(:mo).send(Server.progress.overview()), model.flagged())
  (now, waiting) = (model.cover(), threads_of(flagged))
  expect overview.waiting.size == waiting.size
  var rows = List<Row>()
  for thread in waiting {
    row = overview.waiting.first_where(it => it.reference == thread.name)
      else panic("it isn't waiting")
    holders = Set.of(flagged.filter(use => use.thread == thread).map(use => now.holders[use.id]))
    reasons = holders.map(person => copy now.reasons.get((person, thread)))
    expect row.helpers == holders.map(person => person.name).join(", ")
    expect row.correctors.map(it => copy it.request) == reasons
    expect row.needs_someone == reasons.any(reason => reason is not none)
    rows.push(Row { thread, choice: row.choice, handings: model.handings_in(thread) })
  }

  if not rows.is_empty() and model.overviews.last() != rows { model.overviews.push(rows) }

  misled = model.sent().filter(use => model.mark_on(use.version) is not none)
  expect overview.corrected == threads_of(misled).size - waiting.size

  figures = model.marks.reversed().map(mark => {
    reached = threads_of(misled.filter(use => use.version == mark.version)).size
    left = threads_of(flagged.filter(use => use.version == mark.version)).size
    "{mark.version.0.name} {mark.version.1}: {reached - left} of {reached}"
  })

  expect overview.retractions.map(it => "{it.title} {it.number}: {it.corrected} of {it.reached}")
    == figures
}

// Each once, in the order of its first use.
fn threads_of(sent: [ModelUse]) -> List<Thread> { Set.of(sent.map(use => use.thread)).into_list() }
