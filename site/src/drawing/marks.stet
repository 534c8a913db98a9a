// Marks the kept rooms. A mark mustn't hide a bed, so its frame lies on the bulkheads and slabs
// round the room, and its pin hangs in the aisle between a bedroom's bunks. A named room's pin is
// on its sign instead.
import ../rules/deck { Place }
import ../rules/hull { Level }
import ../rules/station { Station }
import ../rules/waiting { name_at }
import ./geometry { Curve, ceiling, reach, sector, span, units_a_meter }
import ./paint { magenta, night, white }

const pin = "M-4 -6.5h8v2l-1.5 1v3l2.5 2.5v1.5h-4l-1 5l-1 -5h-4v-1.5l2.5 -2.5v-3l-1.5 -1z"

pub view Marks(station: Station) {
  // On a large ring the frames are faint, so each has an arrow that's sized to the whole picture.
  arrow = reach(station.design.radius) / 32

  for index, deck in station.decks key index {
    curve = Curve.of(deck)
    (inner, outer) = (curve.radius - F64(ceiling + 3), curve.radius + 3.0)
    frame = sector(inner, outer, curve.angle_at(F64(span)), curve.angle_at(0.0))
    tip = outside_hull(station.levels, station.levels[index])
    for slot, part in deck.kept key slot {
      if part is none { continue }
      <g
        class="kept-mark"
        data-kept="{index}-{slot}"
        transform="rotate({deck.angle_of(slot)})"
        fill={magenta}
        pointer-events="none"
      >
        <path d={frame} fill="none" stroke={magenta} stroke-width="7"/>
        <g transform={curve.fit((span / 2, ceiling - 5))}>
          if name_at(station, Place { deck: index, slot }) is none { <Pin/> }
        </g>
        <path d="M0 {tip}L{arrow / 2} {tip + arrow}L{-arrow / 2} {tip + arrow}Z"/>
      </g>
    }
  }
}

pub view Pin() {
  <circle r="10" fill={magenta} stroke={night}/>
  <path d={pin} fill={white}/>
}

// How far from the axle it's clear of the wheel that a level is in.
fn outside_hull(levels: [Level], level: Level) -> Int {
  lowest = levels.first_where(other => other.name.wheel == level.name.wheel) else level
  lowest.radius * units_a_meter + 16
}
