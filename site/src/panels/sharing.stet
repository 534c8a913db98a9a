// Ways to take a station away from the page.
import browser
import icons { Icon }
import widgets/toasts
import ../link { address_of }
import ../saving
import ../state

pub view Sharing() {
  <h2>"Show a friend"</h2>
  <div class="button-row">
    <button class="small" on.click={copy_link()}><Icon name={icons.link}/>"Copy link"</button>
    <button class="small" on.click={saving.save_drawing()}>
      <Icon name={icons.download}/>"Save drawing"
    </button>
  </div>
}

action copy_link() {
  skip if running

  if await Clipboard.write("{window.origin}{window.location.pathname}{address_of(state.wanted)}") {
    toasts.show("The link is copied.", kind: :success)
  } else {
    toasts.show("This browser wouldn’t copy it. The link is in the address bar.", kind: :warning)
  }
}
