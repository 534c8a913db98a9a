// The notes in the corners of the picture, which stay put while the wheel turns.
import ../rules/station { Station }
import ../rules/vector { Vector }
import ../words { in_g, people }
import ./geometry { reach, units_a_meter, written }
import ./paint { amber, glow, ink, night, red, silver, steel, white }

const axle = Vector { x: 500.0, y: 500.0 }
const elbow_radius = 496.0
const dot_size = 8.6

// A deck's marker mustn't hide a bed, so it lies in the gap between a bedroom's two floors of
// bunks, and its leader is much narrower than a bed is long. These are in meters.
const marker_height = 3.1
const thickest_marker = 1.6
const widest_leader = 0.6

pub view Annotations(station: Station) {
  <svg class="annotations" viewBox="0 0 1000 1000" pointer-events="none" aria-hidden="true">
    <Notes station={station}/>
  </svg>
}

// The same notes in the wheel's own units, turned back by its `turn` so that they're upright. These
// are for a file, which has no style sheet to give them a font.
pub view NotesOnWheel(station: Station, turn: F64) {
  scale = F64(reach(station.design.radius)) / axle.x

  <g
    class="notes"
    transform="rotate({-turn}) scale({scale} {scale}) translate({-axle.x} {-axle.y})"
    font-family="sans-serif"
  >
    <Notes station={station}/>
  </g>
}

view Notes(station: Station) {
  meter = axle.x * F64(units_a_meter) / F64(reach(station.design.radius))
  leader_width = min(2.0, widest_leader * meter)

  <g font-size="16" fill={silver}>
    for index, deck in station.decks key index {
      y = 20 + 22 * index

      // A leader runs level until it's just outside the wheel, and then straight toward the axle.
      angle = ((F64(y) - axle.y) / elbow_radius).acos().to_degrees()
      elbow = axle.plus(Vector.polar(elbow_radius, angle))
      on_deck = axle.plus(Vector.polar((F64(deck.radius) - marker_height) * meter, angle))
      leader = "M128 {y}L{written(elbow)}L{written(on_deck)}"
      <g class="callout">
        <text x="12" y={y + 5}>{station.levels[index].name.label}</text>
        <text x="122" y={y + 5} text-anchor="end" fill={amber}>{in_g(deck.gravity)}</text>
        <path d={leader} fill="none" stroke={night} stroke-width={leader_width}/>
        <path d={leader} fill="none" stroke={silver} stroke-width={leader_width * 0.4}/>
        <DeckMarker
          center={on_deck}
          angle={angle}
          thickness={min(dot_size, thickest_marker * meter)}
        />
      </g>
    }
    <path class="scale-bar" d="M14 978v6h{20.0 * meter}v-6" fill="none" stroke={steel}/>
    <text x="14" y="970" fill={steel}>"20 m"</text>
    if station.unhoused > 0 { <Ferry passengers={station.unhoused}/> }
  </g>
}

// Where there's no room for a dot, it's drawn out along the deck so that it still catches the eye.
// Its class is `pin` in saved drawings, but it has nothing to do with a kept room's pin.
view DeckMarker(center: Vector, angle: F64, thickness: F64) {
  line = "M{thickness - dot_size} 0H{dot_size - thickness}"

  <g class="pin" transform="translate({written(center)}) rotate({angle})" stroke-linecap="round">
    <path d={line} stroke={night} stroke-width={thickness}/>
    <path d={line} stroke={amber} stroke-width={max(thickness - 2.8, thickness / 3.0)}/>
  </g>
}

// Those who have no bed wait on the ship that brought them.
view Ferry(passengers: Int) {
  <g transform="translate(850 84)">
    <path d="M112 -6L142 0L112 6Z" fill={glow} opacity="0.7"/>
    <path d="M76 -12L104 -28H112L104 0L112 28H104L76 12Z" fill={red}/>
    <path d="M102 -5L114 -9V9L102 5Z" fill={steel}/>
    <path d="M0 3Q8 -14 32 -14H104V14H18Q0 14 0 3Z" fill={white}/>
    <path d="M8 -2Q13 -9 24 -10V-2Z" fill={ink}/>
    for x in 36..100 by 12 {
      <circle cx={x} cy="-2" r="3.4" fill={amber} stroke={ink}/>
    }
  </g>
  <text class="waiting" x="988" y="38" text-anchor="end" font-size="20" fill="#ff9d8a">
    "{people(passengers)} waiting for a bed"
  </text>
}
