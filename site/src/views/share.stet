// The button that copies a link to the stack.
import browser
import icons { Icon }
import widgets/toasts

import ../rules/link
import ../setup

action copy_link() {
  skip if running

  address = window.location.origin
    + window.location.pathname
    + "{link.query(setup.stack, setup.lean, setup.dare)}"
  if await Clipboard.write(address) {
    toasts.show("A link to this stack is on your clipboard.", kind: :success)
  } else {
    toasts.show("This browser wouldn't copy the link: {address}", kind: :warning, duration: 0s)
  }
}

pub view ShareButton() {
  <button
    class="ghost icon"
    aria-label="Copy a link to this stack"
    data-tip="Copy a link to this stack"
    on.click={copy_link()}
  >
    <Icon name={icons.link}/>
  </button>
}
