// Striking out a use, which both an answer's screen and a conversation's offer.
import widgets/toasts
import ../../src/uses

pub fn strike_out(use_id: Text) {
  if await Server.uses.strike_out(use_id) {
    toasts.show(
      "That use has been struck out. Your follow-up there was undone, since you have no other use in that conversation.",
      kind: :warning,
      duration: 0s,  // She didn't ask for that, so it stays until she dismisses it.
    )
  } else {
    toasts.show("That use has been struck out.")
  }
}
