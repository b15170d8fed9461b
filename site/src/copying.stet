import icons { Icon }
import widgets/toasts

pub view CopyButton(text: Str, label: Str) {
  <button type="button" class="small" on.click={copy_text(text)}>
    <Icon name={icons.clipboard_copy}/>
    {label}
  </button>
}

action copy_text(text: Text) {
  restart if running

  if await Clipboard.write(text) {
    toasts.show("Copied.", kind: :success)
  } else {
    toasts.show(
      "This browser wouldn't copy it. Select the text and copy it by hand.",
      kind: :warning,
    )
  }
}
