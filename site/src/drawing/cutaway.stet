// The wheel, with its near wall taken off.
import ../rules/deck { Deck }
import ../rules/station { Station }
import ../words { people }
import ./geometry { Curve, units_a_meter }
import ./paint { wall_color }
import ./structure { Structure }

// The distance from the axle to the edge of the picture.
pub fn reach(radius: Int) -> Int { radius * units_a_meter * 106 / 100 + 50 }

pub view Cutaway(station: Station) {
  edge = reach(station.design.radius)

  <svg
    id="cutaway"
    viewBox="{-edge} {-edge} {2 * edge} {2 * edge}"
    role="img"
    aria-label="A cutaway of a ring station with beds for {people(station.beds())}"
  >
    <Structure levels={station.levels}/>
    for index, deck in station.decks key index { <Ring index={index} deck={deck}/> }
  </svg>
}

view Ring(index: Int, deck: Deck) {
  outline = Curve.of(deck).outline()

  <g class="deck" data-deck={index}>
    for slot, segment in deck.segments key slot {
      <g class="segment" data-part={segment?.part} transform="rotate({deck.angle_of(slot)})">
        <path d={outline} fill={wall_color(segment?.part)}/>
      </g>
    }
  </g>
}
