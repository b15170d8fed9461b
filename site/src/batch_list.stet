// The conversations where a misleading version is the reader's to correct.
import ../../src/answers { ShownMark }
import ../../src/batches
import ../../src/corrections { DueCorrection, Task }
import ./reference { short_name }
import ./task_card { CorrectionSlip, Senders }

pub view BatchList(mark: ShownMark) {
  live found = Server.batches.for_version(mark.answer_id, mark.number)

  if @found is some(batch) and not batch.tasks.is_empty() {
    <section class="card stack batch">
      <h2>"{conversations(batch.tasks.size)} for you to correct"</h2>

      // This has no pages, since she has to be shown all that she ticks.
      <ul class="list">
        for item in batch.tasks key item.due.conversation_id { <BatchRow item={item} mark={mark}/> }
      </ul>
    </section>
  }
}

view BatchRow(item: Task, mark: ShownMark) {
  <li>
    <div>
      <a class="reference" href="/conversations/{item.due.conversation_id}">
        {short_name(item.reference)}
      </a>
      for correction in item.due.corrections key correction.marked_step {
        if is_for(mark, correction) {
          <small class="senders">"Sent" <Senders sendings={correction.sendings}/></small>
        }
      }
      for correction in other_corrections(item, mark) key correction.marked_step {
        <div class="stack other">
          <strong>"It needs this correction too"</strong>
          <CorrectionSlip item={item} correction={correction}/>
        </div>
      }
    </div>
  </li>
}

fn is_for(mark: ShownMark, correction: DueCorrection) -> Bool {
  (correction.answer_id, correction.number) == (mark.answer_id, mark.number)
}

// Those that the page's notice doesn't show. It comes from another query, and so may be behind.
fn other_corrections(item: Task, mark: ShownMark) -> List<DueCorrection> {
  item.due.corrections.filter(it => not is_for(mark, it) or it.text != mark.correction)
}

fn conversations(count: Int) -> Text { count.with_noun("conversation", "conversations") }
