// The conversations where a misleading version is the reader's to correct, and the button that
// ticks them all off.
import icons { Icon }
import widgets/dialog
import widgets/toasts
import ../../src/answers { ShownMark }
import ../../src/batches { Batch, BatchDue, Outcome }
import ../../src/corrections { DueCorrection, ShownCorrection, Task }
import ./noticing { Noticed }
import ./reference { short_name }
import ./reply_text { ReplyText }
import ./shown_corrections { from_due, from_mark }
import ./task_card { Senders }

// Draw this for as long as she has the version open, even while it has no mark, since it remembers
// what she has seen.
pub view BatchList(mark: ShownMark?) {
  var noticed = Noticed(mark.map(from_mark))

  if mark is some(current) {
    <MarkedList notice={from_mark(current)} noticed={edit @noticed}/>
  }
}

// `notice` is the correction that the page shows above this list.
view MarkedList(notice: ShownCorrection, edit noticed: Noticed) {
  live found = Server.batches.for_version(notice.version.0, notice.version.1)
  var asking: Question? = none

  task follow_list {
    restart on @found

    if @found is some(batch) { @noticed.follow(batch.shown) }
  }

  fn press(batch: Batch) {
    has_news = @noticed.catch_up(batch.shown)
    @asking = Question { shown: batch.shown, detail: warnings(batch, notice, has_news) }
  }

  action save(shown: BatchDue) {
    skip if running

    @asking = none
    report(await Server.batches.follow_up(shown))
  }

  if @found is some(batch) and not batch.tasks.is_empty() {
    <BatchCard batch={batch} notice={notice} is_saving={save.running} on.press={press(batch)}/>
  }

  // `dialog.confirm` would withdraw its question if the list emptied, and not say that none is
  // left.
  if @asking is some(question) {
    title = "Tick off {conversations(question.shown.conversation_ids.size)}?"
    <dialog.AlertDialog aria-label={title} on.close={@asking = none}>
      <h2>{title}</h2>
      <p>{question.detail}</p>
      <footer>
        <button type="button" on.click={@asking = none}>"Cancel"</button>
        <button class="primary" on.click={save(question.shown)}>"Tick off"</button>
      </footer>
    </dialog.AlertDialog>
  }
}

// `shown` is the list as it was when she pressed.
data Question { shown: BatchDue, detail: Text }

view BatchCard(batch: Batch, notice: ShownCorrection, is_saving: Bool, on.press) {
  <section class="card stack batch">
    <div class="row">
      <h2>"{conversations(batch.tasks.size)} for you to correct"</h2>
      <button class="primary end" disabled={is_saving} on.click={on.press()}>
        <Icon name={icons.check_check}/>
        "I've followed up in all of these"
      </button>
    </div>

    // This has no pages, since she has to be shown all that she ticks.
    <ul class="list">
      for item in batch.tasks key item.due.conversation_id {
        <BatchRow item={item} notice={notice}/>
      }
    </ul>
  </section>
}

fn warnings(batch: Batch, notice: ShownCorrection, has_news: Bool) -> Text {
  var lines = List<Text>()
  if has_news {
    lines.push("Something has been added or reworded since you opened this list.")
  }

  with_others = batch.tasks.count(item => not other_corrections(item, notice).is_empty())
  if with_others > 0 {
    lines.push("This also ticks off the other corrections shown for {conversations(with_others)}.")
  }

  lines.push("Follow-ups can only be undone one at a time.")
  lines.join(" ")
}

fn report(outcome: Outcome) {
  ticked: Text = "Ticked off {conversations(outcome.ticked)}."
  if outcome.changed > 0 {
    toasts.show(
      "{ticked} Skipped {conversations(outcome.changed)} whose corrections have changed since you pressed. Read those again before you tick them off.",
      kind: :warning,
      duration: 0s,
    )
  } else if outcome.ticked == 0 {
    toasts.show("None of those was left on your list, so nothing was ticked off.")
  } else {
    toasts.show(ticked, kind: :success)
  }
}

view BatchRow(item: Task, notice: ShownCorrection) {
  <li>
    <div>
      <a class="reference" href="/conversations/{item.due.conversation_id}">
        {short_name(item.reference)}
      </a>
      for correction in item.due.corrections key correction.marked_step {
        if from_due(correction).version == notice.version {
          <small>"Sent" <Senders sendings={correction.sendings}/></small>
        }
      }
      for correction in other_corrections(item, notice) key correction.marked_step {
        <div class="stack other">
          <strong>"It needs this correction too"</strong>
          <small>
            "Version {correction.number} of {correction.title}, sent"
            <Senders sendings={correction.sendings}/>
          </small>
          <div class="correction"><ReplyText text={correction.text}/></div>
        </div>
      }
    </div>
  </li>
}

// Those that the page's notice doesn't show. It comes from another query, and so may be behind.
fn other_corrections(item: Task, notice: ShownCorrection) -> List<DueCorrection> {
  item.due.corrections.filter(
    it => from_due(it).version != notice.version or it.text != notice.text
  )
}

fn conversations(count: Int) -> Text { count.with_noun("conversation", "conversations") }
