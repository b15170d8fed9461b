// Asking for cover on a conversation's card, and withdrawing that.
import icons { Icon }
import widgets/dialog
import ../../src/corrections { Task }
import ../../src/cover
import ./layout { Field }

pub view AskButton(item: Task) {
  var is_open = false
  live label = if item.request is none { "Ask for cover" } else { "Ask again" }

  <button class="small" aria-label="{@label} in {item.reference}" on.click={@is_open = true}>
    <Icon name={icons.hand}/>{@label}
  </button>
  if @is_open {
    <dialog.Dialog aria-label="Ask for cover" on.close={@is_open = false}>
      <form
        key={item.due.conversation_id}
        on.submit={
          await Server.cover.ask(item.due.conversation_id, form)
          @is_open = false
        }
      >
        <h2>"Ask for cover"</h2>
        <p class="muted">
          "It stays on your list until a maintainer hands it over. Anyone with a part in this conversation can read your reason."
        </p>
        <Field label="Why can't you correct it?" name="reason" required autocomplete="off"/>
        <footer>
          <button type="button" on.click={@is_open = false}>"Cancel"</button>
          <button class="primary">"Ask the maintainers"</button>
        </footer>
      </form>
    </dialog.Dialog>
  }
}

pub view RequestNotice(item: Task, reason: Str) {
  <div class="alert warning notice request">
    <p>"You asked for cover: {reason}"</p>
    <button
      class="small"
      aria-label="Withdraw my request in {item.reference}"
      on.click={await Server.cover.withdraw(item.due.conversation_id)}
    >
      "Withdraw"
    </button>
  </div>
}
