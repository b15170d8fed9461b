// Where a helper notes a conversation, and gets the text to paste there.
import icons { Icon }
import widgets/toasts
import ../../src/answers { ShownVersion }
import ../../src/uses { Receipt, Reference }
import ./copying { CopyButton }
import ./layout { Field }

data Recorded { reference: Text, receipt: Receipt, is_copied: Bool }

pub view UseForm(answer_id: Text, version: ShownVersion) {
  var latest: Recorded? = none

  fn record(reference: Reference) {
    @latest = none
    text = copy version.text
    receipt = await Server.uses.record(answer_id, version.number, reference)
    is_copied = await Clipboard.write(text)
    @latest = Recorded { reference, receipt, is_copied }
  }

  <form
    key={version.number}
    on.submit={
      await record(form)
      form.reset()
    }
  >
    <Field
      label="Where are you sending it?"
      name="reference"
      placeholder="A link to the conversation, or its ticket number"
      required
      autocomplete="off"
    />
    <button class="primary"><Icon name={icons.clipboard_copy}/>"Record and copy"</button>
  </form>
  if @latest is some(recorded) {
    <Outcome recorded={recorded} text={version.text} on.struck_out={@latest = none}/>
  }
}

view Outcome(recorded: Recorded, text: Str, on.struck_out) {
  <div class="alert success row notice" role="status">
    <p>
      "Recorded for {recorded.reference}. "
      if recorded.is_copied { "It's copied and ready to paste." } else { "Now copy the text." }
    </p>
    <CopyButton text={text} label="Copy the text"/>
    <button
      class="small"
      on.click={
        await Server.uses.strike_out(recorded.receipt.use_id)
        toasts.show("That use has been struck out.")
        await on.struck_out()
      }
    >
      "I didn't send it"
    </button>
  </div>
}
