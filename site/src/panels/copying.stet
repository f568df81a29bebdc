// Copies an order, to send to a crew.
import icons { Icon }
import widgets/toasts

pub action copy_order(text: Text) {
  skip if running

  if await Clipboard.write(text) {
    toasts.show("The work order is copied.", kind: :success)
  } else {
    toasts.show("This browser wouldn't copy it.", kind: :error)
  }
}

pub view CopyButton(...button) {
  <button ...><Icon name={icons.clipboard_copy}/>"Copy the work order"</button>
}
