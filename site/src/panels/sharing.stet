// Ways to take a station away from the page.
import browser
import icons { Icon }
import widgets/toasts
import ../camera
import ../drawing/paint { night }
import ../link { address_of }
import ../state

pub view Sharing() {
  <h2>"Show a friend"</h2>
  <div class="button-row">
    <button class="small" on.click={copy_link()}><Icon name={icons.link}/>"Copy link"</button>
    <button class="small" on.click={save_drawing()}>
      <Icon name={icons.download}/>"Save drawing"
    </button>
  </div>
}

action copy_link() {
  skip if running

  if await Clipboard.write("{window.origin}{window.location.pathname}{address_of(state.wanted)}") {
    toasts.show("The link is copied.", kind: :success)
  } else {
    toasts.show("This browser wouldn’t copy it. The link is in the address bar.", kind: :warning)
  }
}

pub live is_saving = save_drawing.running

// The cutaway takes no colors from a style sheet, so its markup stands alone as a file.
action save_drawing() {
  skip if running

  // The next draw is the one for the file. Just after a slider has moved, it would be a draft.
  state.stop_sliding()
  await next_draw()

  cutaway = document.get_element_by_id("cutaway") else panic("the cutaway is always drawn")
  drawing = """
    <svg xmlns="http://www.w3.org/2000/svg" viewBox="0 0 2000 2000">
    <rect width="2000" height="2000" fill="{night}"/>
    <g transform="rotate({camera.turn} 1000 1000)">
    {XMLSerializer().serialize_to_string(cutaway)}
    </g>
    </svg>
    """
  Files.download(File([drawing], "ring-station.svg"))
}
