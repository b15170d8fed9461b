// The conversations where a misleading version is the reader's to correct, and the button that
// ticks them all off.
import icons { Icon }
import widgets/dialog
import widgets/toasts
import ../../src/answers { ShownMark }
import ../../src/batches { Batch, Outcome, Shown, ShownCorrection }
import ../../src/corrections { DueCorrection, Task }
import ./reference { short_name }
import ./reply_text { ReplyText }
import ./task_card { Senders }

// Draw this for as long as she has the version open, even while it has no mark, since it remembers
// what she has seen.
pub view BatchList(mark: ShownMark?) {
  var opened_with = mark

  // What has been on her list all along, since she opened the version or last pressed. More can
  // come while she's away posting the correction, so the question tells her if it has.
  // `calls.deciding_on` would also stop her when a conversation has merely left the list.
  var noticed: Shown? = none

  if mark is some(current) {
    <MarkedList mark={current} opened_with={@opened_with} noticed={edit @noticed}/>
  }
}

view MarkedList(mark: ShownMark, opened_with: ShownMark?, edit noticed: Shown?) {
  live found = Server.batches.for_version(mark.answer_id, mark.number)
  var asking: Question? = none

  task forget_what_has_gone {
    restart on @found

    batch = @found else return
    @noticed = in_both(@noticed else first_noticed(batch.shown, opened_with), batch.shown)
  }

  fn press(batch: Batch) {
    detail = warnings(batch, mark, @noticed != batch.shown)
    @noticed = batch.shown
    @asking = Question { shown: batch.shown, detail }
  }

  action save(shown: Shown) {
    skip if running

    @asking = none
    report(await Server.batches.follow_up(shown))
  }

  if @found is some(batch) and not batch.tasks.is_empty() {
    <BatchCard batch={batch} mark={mark} is_saving={save.running} on.press={press(batch)}/>
  }

  // `dialog.confirm` would withdraw its question if the list emptied, and not say that none is
  // left.
  if @asking is some(question) {
    title = "Tick off {conversations(question.shown.conversation_ids.size)}?"
    <dialog.AlertDialog aria-label={title} on.close={@asking = none}>
      <h2>{title}</h2>
      <p>{question.detail}</p>
      <footer>
        <button type="button" on.click={@asking = none}>"Cancel"</button>
        <button class="primary" on.click={save(question.shown)}>"Tick off"</button>
      </footer>
    </dialog.AlertDialog>
  }
}

// `shown` is the list as it was when she pressed.
data Question { shown: Shown, detail: Text }

view BatchCard(batch: Batch, mark: ShownMark, is_saving: Bool, on.press) {
  <section class="card stack batch">
    <div class="row">
      <h2>"{conversations(batch.tasks.size)} for you to correct"</h2>
      <button class="primary end" disabled={is_saving} on.click={on.press()}>
        <Icon name={icons.check_check}/>
        "I've followed up in all of these"
      </button>
    </div>

    // This has no pages, since she has to be shown all that she ticks.
    <ul class="list">
      for item in batch.tasks key item.due.conversation_id { <BatchRow item={item} mark={mark}/> }
    </ul>
  </section>
}

// The first list comes after the page's notice, and the mark may have changed in between.
fn first_noticed(first: Shown, opened_with: ShownMark?) -> Shown {
  if opened_with is some(mark) and first.corrections.has(ShownCorrection {
    version: (mark.answer_id, mark.number),
    text: mark.correction,
    marked_step: mark.step,
  }) {
    return first
  }

  Shown { conversation_ids: [], use_steps: [], corrections: [] }
}

// This is all of `now` unless that has something new.
fn in_both(earlier: Shown, now: Shown) -> Shown {
  (ids, steps) = (Set.of(earlier.conversation_ids), Set.of(earlier.use_steps))
  Shown {
    conversation_ids: now.conversation_ids.filter(id => ids.has(id)),
    use_steps: now.use_steps.filter(step => steps.has(step)),
    corrections: now.corrections.filter(it => earlier.corrections.has(it)),
  }
}

fn warnings(batch: Batch, mark: ShownMark, has_grown: Bool) -> Text {
  var lines = List<Text>()
  if has_grown {
    lines.push("Something has been added or reworded since you opened this list.")
  }

  with_others = batch.tasks.count(item => not other_corrections(item, mark).is_empty())
  if with_others > 0 {
    lines.push("This also ticks off the other corrections shown for {conversations(with_others)}.")
  }

  lines.push("Follow-ups can only be undone one at a time.")
  lines.join(" ")
}

fn report(outcome: Outcome) {
  ticked: Text = "Ticked off {conversations(outcome.ticked)}."
  if outcome.changed > 0 {
    toasts.show(
      "{ticked} Skipped {conversations(outcome.changed)} whose corrections have changed since you pressed. Read those again before you tick them off.",
      kind: :warning,
      duration: 0s,
    )
  } else if outcome.ticked == 0 {
    toasts.show("None of those was left on your list, so nothing was ticked off.")
  } else {
    toasts.show(ticked, kind: :success)
  }
}

view BatchRow(item: Task, mark: ShownMark) {
  <li>
    <div>
      <a class="reference" href="/conversations/{item.due.conversation_id}">
        {short_name(item.reference)}
      </a>
      for correction in item.due.corrections key correction.marked_step {
        if is_for(mark, correction) {
          <small>"Sent" <Senders sendings={correction.sendings}/></small>
        }
      }
      for correction in other_corrections(item, mark) key correction.marked_step {
        <div class="stack other">
          <strong>"It needs this correction too"</strong>
          <small>
            "Version {correction.number} of {correction.title}, sent"
            <Senders sendings={correction.sendings}/>
          </small>
          <div class="correction"><ReplyText text={correction.text}/></div>
        </div>
      }
    </div>
  </li>
}

fn is_for(mark: ShownMark, correction: DueCorrection) -> Bool {
  (correction.answer_id, correction.number) == (mark.answer_id, mark.number)
}

// Those that the page's notice doesn't show. It comes from another query, and so may be behind.
fn other_corrections(item: Task, mark: ShownMark) -> List<DueCorrection> {
  item.due.corrections.filter(it => not is_for(mark, it) or it.text != mark.correction)
}

fn conversations(count: Int) -> Text { count.with_noun("conversation", "conversations") }
