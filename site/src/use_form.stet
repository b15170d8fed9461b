// Where a helper notes a conversation, and gets the text to paste there.
import icons { Icon }
import ../../src/answers { AnswerPage, ShownVersion }
import ../../src/uses { Receipt, Reference }
import ./copying { CopyButton }
import ./layout { Field }
import ./reference { short_name }
import ./striking_out { strike_out }

data Recorded { reference: Text, receipt: Receipt, is_copied: Bool }

pub view UseForm(answer: AnswerPage, version: ShownVersion, edit typed: Text) {
  var latest: Recorded? = none

  // Text that mustn't be sent can still be recorded, since she may have sent it already.
  live is_withdrawn = answer.is_retired or version.mark is not none

  fn record(reference: Reference) {
    @latest = none
    (text, wants_copy) = (copy version.text, not @is_withdrawn)
    receipt = await Server.uses.record(answer.id, version.number, reference)
    may_send = not receipt.is_misleading and not receipt.is_retired
    is_copied = wants_copy and may_send and await Clipboard.write(text)
    @latest = Recorded { reference, receipt, is_copied }
  }

  <form
    key={version.number}
    on.submit={
      await record(form)
      form.reset()  // Otherwise the browser shows the emptied field as a mistake.
      @typed = ""
    }
  >
    <Field
      label={if @is_withdrawn { "Already sent it? Say where" } else { "Where are you sending it?" }}
      name="reference"
      value={edit @typed}
      placeholder="A link to the thread, or a ticket number"
      required
      autocomplete="off"
    />
    if @is_withdrawn {
      <button>"Record that I sent it"</button>
    } else {
      <button class="primary"><Icon name={icons.clipboard_copy}/>"Record and copy"</button>
    }
  </form>
  if @latest is some(recorded) {
    <Outcome recorded={recorded} answer={answer} version={version} on.struck_out={@latest = none}/>
  }
}

view Outcome(recorded: Recorded, answer: AnswerPage, version: ShownVersion, on.struck_out) {
  live is_misleading = recorded.receipt.is_misleading or version.mark is not none
  live may_send = not (@is_misleading or recorded.receipt.is_retired or answer.is_retired)

  <div class="alert notice" class.danger={@is_misleading} class.success={@may_send} role="status">
    <p>
      "Recorded for {short_name(recorded.reference)}. "
      if @is_misleading {
        "This version has been taken back, so that conversation is now on your list to correct."
      } else if not @may_send {
        "This answer has been retired."
      } else if recorded.is_copied {
        "It's copied and ready to paste."
      } else {
        "The text hasn't been copied."
      }
    </p>
    if @may_send { <CopyButton text={version.text} label="Copy the text"/> }
    <button
      class="small"
      on.click={
        await strike_out(recorded.receipt.use_id)
        await on.struck_out()
      }
    >
      "I didn't send it"
    </button>
  </div>
}
