// The key to the drawing's colors. Each entry is also the way to those rooms.
import ../camera
import ../rules/parts { Part }
import ../rules/station { Station }
import ./swatch { Swatch }

pub view Directory(station: Station) {
  on_board = Part.all.filter(part => station.rooms_built(part) > 0)

  if on_board.is_empty() { return }

  <h2>"Go and see"</h2>
  <div class="directory">
    for part in on_board {
      <button class="small ghost" on.click={camera.go_and_see_next(part)}>
        <Swatch part={part}/>
        "{part.label} "
        <span class="muted">"{station.rooms_built(part)}"</span>
      </button>
    }
  </div>
}
