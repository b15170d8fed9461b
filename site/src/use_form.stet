// Where a helper notes a conversation, and gets the text to paste there.
import icons { Icon }
import ../../src/answers { AnswerPage, ShownVersion }
import ../../src/uses { Receipt, Reference }
import ./copying { CopyButton }
import ./layout { Field }
import ./reference { short_name }
import ./striking_out { strike_out }

data Recorded { number: Int, reference: Text, receipt: Receipt, is_copied: Bool }

pub view UseForm(answer: AnswerPage, version: ShownVersion, suggestion: Str) {
  var typed = Text(suggestion)

  // The uses whose replies have come since her last press. Slow saves can overlap.
  var latest = List<Recorded>()

  // Text that mustn't be sent can still be recorded, since she may have sent it already.
  live is_withdrawn = answer.is_retired or version.mark is not none

  fn record(reference: Reference) {
    @latest.clear()
    (number, text, wants_copy) = (version.number, copy version.text, not @is_withdrawn)
    receipt = await Server.uses.record(answer.id, number, reference)
    may_send = not receipt.is_misleading and not receipt.is_retired
    is_copied = wants_copy and may_send and await Clipboard.write(text)
    if is_copied {
      for edit earlier in @latest { earlier.is_copied = false }
    }

    @latest.push(Recorded { number, reference, receipt, is_copied })
    if @typed == reference { @typed = "" }
  }

  <form
    key={version.number}
    on.submit={
      await record(form)
      form.reset()  // Otherwise the browser shows the emptied field as a mistake.
    }
  >
    <Field
      label={if @is_withdrawn { "Already sent it? Say where" } else { "Where are you sending it?" }}
      name="reference"
      value={edit @typed}
      placeholder="A link to the thread, or a ticket number"
      required
      autocomplete="off"
      aria-describedby="reference-hint"
    />
    if @is_withdrawn {
      <button>"Record that I sent it"</button>
    } else {
      <button class="primary"><Icon name={icons.clipboard_copy}/>"Record and copy"</button>
    }
    <small id="reference-hint" class="muted">
      "A link is safer than a number, since the same number in two trackers counts as one conversation."
    </small>
  </form>
  for recorded in @latest key recorded.receipt.use_id {
    <Outcome
      recorded={recorded}
      answer={answer}
      on.struck_out={@latest.retain(it => it.receipt != recorded.receipt)}
    />
  }
}

// This is about the version that was recorded, which needn't be the one that she's reading.
view Outcome(recorded: Recorded, answer: AnswerPage, on.struck_out) {
  live version = answer.versions.first_where(it => it.number == recorded.number)
    else panic("a version is never deleted")
  live is_misleading = recorded.receipt.is_misleading or @version.mark is not none
  live may_send = not (@is_misleading or recorded.receipt.is_retired or answer.is_retired)

  <div class="alert notice" class.danger={@is_misleading} class.success={@may_send} role="status">
    <p>
      "Version {recorded.number} was recorded for {short_name(recorded.reference)}. "
      if @is_misleading {
        "That version has been taken back, so the conversation is now on your list to correct."
      } else if not @may_send {
        "This answer has been retired."
      } else if recorded.is_copied {
        "It's copied and ready to paste."
      } else {
        "The text hasn't been copied."
      }
    </p>
    if @may_send { <CopyButton text={@version.text} label="Copy the text"/> }
    <button
      class="small"
      on.click={
        await strike_out(recorded.receipt.use_id)
        await on.struck_out()
      }
    >
      "I didn't send it"
    </button>
  </div>
}
