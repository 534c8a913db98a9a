// Hangs a sign at each kept room that has a name. A sign mustn't hide a bed, so it's bent to the
// narrow band between the top bunks and the floor above.
import unicode
import ../rules/deck { Place }
import ../rules/parts { Part }
import ../rules/station { Station }
import ../rules/vector { Vector }
import ../rules/waiting { name_at }
import ./geometry { Curve, ceiling, written }
import ./marks { Pin }
import ./paint { magenta, night, white }

const board_height = 16.0
const font_size = 12.0

// The letters are all one width, so a name can be fitted to its board without being measured.
const letter_width = 7.2
const narrowest_readable = 5.8

// What a board needs beside its lettering, at the end that has the pin and at the other.
const pin_margin = 17.0
const end_margin = 6.0

// `turn` is how far the wheel has been turned, in degrees.
pub view Signs(station: Station, visited: Place?, turn: F64) {
  // The visited room's sign may reach over those beside it, so it's drawn last.
  for place in station.places_of(Part.all).sorted_by(place => place == visited) key place {
    name = name_at(station, place) else continue
    <Sign station={station} place={place} name={name} is_visited={place == visited} turn={turn}/>
  }
}

view Sign(station: Station, place: Place, name: Str, is_visited: Bool, turn: F64) {
  deck = station.decks[place.deck]
  (curve, angle) = (Curve.of(deck), deck.angle_of(place.slot))

  // The hub's ceiling is too short for a sign, but there's no deck under its floor.
  height = if station.levels[place.deck].name == :hub { -7 } else { ceiling - 1 }
  radius = curve.radius - F64(height)
  space = radius * curve.degrees.to_radians() - 2.0 - pin_margin - end_margin
  letters = F64(max(unicode.display_width(name), 1))
  fitted = min(letters * letter_width, space)
  lettering = if is_visited { max(fitted, letters * narrowest_readable) } else { fitted }

  // At the top of the wheel the room is upside down, and its sign is turned to be read.
  way = if 90.0 < (angle + turn).floor_mod(360.0) < 270.0 { -1.0 } else { 1.0 }
  end = way * (pin_margin + lettering + end_margin - board_height) / 2.0
  middle = way * (pin_margin - end_margin) / 2.0
  board = arc(radius, angle_from_middle(-end, radius), angle_from_middle(end, radius))
  baseline = arc(
    radius + way * 0.35 * font_size,
    angle_from_middle(middle - way * lettering, radius),
    angle_from_middle(middle + way * lettering, radius),
  )

  <g
    class="sign"
    data-sign="{place.deck}-{place.slot}"
    transform="rotate({angle})"
    fill="none"
    stroke-linecap="round"
    pointer-events="none"
    font-family="Menlo, Consolas, monospace"
    font-size={font_size}
    font-weight="700"
    text-anchor="middle"
    text-rendering="geometricPrecision"
  >
    <path class="board" d={board} stroke={magenta} stroke-width={board_height}/>
    <path d={board} stroke={night} stroke-width={board_height - 2.0}/>
    <g transform="rotate({angle_from_middle(-end, radius)}) translate(0 {radius}) scale({way * 0.75} {way * 0.75})">
      <Pin/>
    </g>
    <path id="sign-{place.deck}-{place.slot}" d={baseline}/>
    <text
      unicode-bidi="plaintext"
      fill={white}
      textLength={lettering}
      lengthAdjust="spacingAndGlyphs"
    >
      <textPath href="#sign-{place.deck}-{place.slot}" startOffset="50%">{name}</textPath>
    </text>
  </g>
}

// The angle of the point that's `x` to the right of a room's middle.
fn angle_from_middle(x: F64, radius: F64) -> F64 { (-x / radius).to_degrees() }

fn arc(radius: F64, from: F64, to: F64) -> Text {
  (start, end) = (Vector.polar(radius, from), Vector.polar(radius, to))
  "M{written(start)}A{radius} {radius} 0 0 {if to > from { 1 } else { 0 }} {written(end)}"
}
