// A conversation that needs correcting, with what to tell it and the button that ticks it off.
import calls
import icons { Icon }
import widgets/relative_time { RelativeTime }
import widgets/toasts
import ../../src/corrections { Due, DueCorrection, Sending, Task }
import ./copying { CopyButton }
import ./cover_request { AskButton, RequestNotice }
import ./reference { OutsideLink, short_name }
import ./reply_text { ReplyText }

// `children` is the card's heading.
pub view TaskCard(item: Task, children: view()) {
  live decision = calls.deciding_on(item.due)

  fn tick() {
    reference = copy item.reference
    id = await Server.corrections.follow_up(@decision.seen)
    offer_undo(id, reference)
  }

  <article class="card stack task" tabindex="-1">
    <h2>children()</h2>
    if item.handed_by is some(maintainer) {
      <p class="handed muted">"Handed over to you by {maintainer}"</p>
    }
    for correction in item.due.corrections key correction.marked_step {
      <CorrectionSlip item={item} correction={correction}/>
    }
    if item.request is some(reason) { <RequestNotice item={item} reason={reason}/> }
    <div class="row">
      <CopyButton text={message_for(item.due)} label="Copy the correction"/>
      <OutsideLink reference={item.reference}/>
      if item.is_on_list { <AskButton item={item}/> }
      if item.may_follow_up {
        <button
          class="primary end"
          aria-label="I've followed up in {item.reference}"
          on.click={await tick()}
        >
          <Icon name={icons.check}/>
          "I've followed up"
        </button>
      }
    </div>
  </article>
}

// This is outside the card, since the card goes as soon as it's ticked.
action offer_undo(follow_up_id: Text, reference: Text) {
  overlap if running

  if await toasts.show_with_button("Ticked off {short_name(reference)}.", "Undo", kind: :success) {
    await Server.corrections.undo(follow_up_id)
  }
}

view CorrectionSlip(item: Task, correction: DueCorrection) {
  <div class="stack slip">
    <div class="source">
      <a href="/answers/{correction.answer_id}?version={correction.number}">{correction.title}</a>
      <small class="muted">
        "Version {correction.number}, sent"
        <Senders sendings={correction.sendings}/>
      </small>
    </div>
    <div class="correction"><ReplyText text={correction.text}/></div>
    if item.fixed_answer_ids.has(correction.answer_id) {
      <a
        class="fixed"
        href="/answers/{correction.answer_id}?conversation={item.due.conversation_id}"
      >
        "Send the fixed answer too"
      </a>
    }
  </div>
}

// This follows the word "sent".
pub view Senders(sendings: [Sending]) {
  for i, sending in sendings key i {
    if i > 0 { ", and" }
    " by {sending.sender} "
    <RelativeTime at={sending.at} is_past={true}/>
  }
}

// Versions that were marked together share a correction, which only has to be said once.
fn message_for(due: Due) -> Text {
  Set.of(due.corrections.map(correction => copy correction.text)).into_list().join("\n\n")
}
