// Every room that's kept, whether it's in its place or waiting.
import icons { Icon }
import ../camera
import ../rules/station { Station }
import ../rules/waiting { kept_rooms }
import ../state
import ../words { kept_at, name_and_place }
import ./name_tag { NameTag }
import ./swatch { Swatch }

pub view KeptList(station: Station) {
  live rooms = kept_rooms(station)

  // This takes the focus from a button that goes.
  <div class="kept-rooms" tabindex="-1">
    if not @rooms.is_empty() {
      <header>
        <h2>"Kept rooms"</h2>
        <button class="small" on.click={state.release_all()}>"Release all"</button>
      </header>
      <ul>
        for room in @rooms {
          place = station.place_of(room.site)
          <li>
            <button
              class="small ghost visit"
              aria-label="Visit {name_and_place(room)}{if room.wait is none { "" } else { " (waiting)" }}"
              disabled={place is none}
              on.click={if place is some(target) { camera.go_and_see(target) }}
            >
              <Swatch part={room.part}/>
              <span>
                <NameTag name={room.name}/>
                {kept_at(room)}
                if room.wait is not none { <span class="short">" (waiting)"</span> }
              </span>
            </button>
            <button
              class="small ghost icon"
              aria-label="Release {name_and_place(room)}"
              title="Release"
              on.click={state.release(room.site)}
            >
              <Icon name={icons.pin_off}/>
            </button>
          </li>
        }
      </ul>
    }
  </div>
}
