// Describes the room that's being visited, and has the buttons for keeping it and walking on.
import icons { Icon }
import ../camera
import ../rules/deck { Place }
import ../rules/parts { Part }
import ../rules/station { Station }
import ../rules/waiting { name_at }
import ../words { in_g, one_room, people, range_of }
import ./keep_controls { KeepControls }
import ./name_tag { NameTag }
import ./swatch { Swatch }

pub view RoomCard(station: Station, place: Place) {
  deck = station.decks[place.deck]
  segment = deck.segments[place.slot]
  title = if segment is some(room) { one_room(room.part) } else { "Vacant" }

  <aside class="room-card" aria-label="This room">
    <div role="status">
      <h2><Swatch part={segment?.part}/><NameTag name={name_at(station, place)}/>{title}</h2>
      <p class="address">
        "{station.levels[place.deck].name.label}, segment {place.slot + 1} of {deck.segments.size} · {in_g(deck.gravity)} · 70 kg feels like {(70 * deck.gravity + 50) / 100} kg"
      </p>
      <p>{story_of(segment?.part)}</p>
      if segment is some(room) {
        capacity = if room.beds > 0 {
          room.beds.with_noun("bed", "beds")
        } else {
          "Serves {people(room.part.serves)}"
        }
        <small class="muted">
          "{capacity} · weighs {room.part.tonnes} t · allows {range_of(room.part)}"
        </small>
      }
    </div>
    <div class="pad">
      <button
        class="icon up"
        aria-label="Go up a deck"
        disabled={place.deck == station.decks.size - 1}
        on.click={camera.climb(1)}
      >
        <Icon name={icons.arrow_up}/>
      </button>
      <button class="icon left" aria-label="Walk left" on.click={camera.walk_left(1)}>
        <Icon name={icons.arrow_left}/>
      </button>
      <button
        class="icon"
        aria-label="Go down a deck"
        disabled={place.deck == 0}
        on.click={camera.climb(-1)}
      >
        <Icon name={icons.arrow_down}/>
      </button>
      <button class="icon" aria-label="Walk right" on.click={camera.walk_left(-1)}>
        <Icon name={icons.arrow_right}/>
      </button>
    </div>
    <KeepControls station={station} place={place}/>
  </aside>
}

table story_of(part: Part?) -> Str {
  none               => "Bare bracing, ready for when the town grows."
  some(:bedrooms)    => "Bones stay strong only near their Earth weight."
  some(:air_works)   => "Columns of algae turn stale breath into fresh air."
  some(:water_tanks) => "Every drop here has been tea at least once."
  some(:farms)       => "Roots need a little weight to know which way is down."
  some(:reactor)     => "Its shielding is too much to carry at full weight."
  some(:docks)       => "Pilots will only land where the floor hardly pulls."
  some(:clinic)      => "Drips have to drip, and wounds have to drain."
  some(:canteens)    => "Poured soup falls in a curve. The cooks allow for it."
  some(:orchards)    => "An apple that drops lands a little behind its tree."
  some(:pool)        => "The water curves up with the wheel, and never spills."
  some(:school)      => "Children who grow up at this weight can visit Earth."
  some(:workshops)   => "Satellites are easy to lift here, yet screws stay put."
  some(:gym)         => "The one room where more weight is the whole point."
  some(:theater)     => "Tonight’s play is about a thing called weather."
  some(:flying_hall) => "Strap on a pair of wings. Up here, they work."
  some(:observatory) => "The telescope turns backward to hold the stars still."
}
