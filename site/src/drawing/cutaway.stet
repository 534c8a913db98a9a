// The wheel, with its near wall taken off.
import ../rules/census { Hour, headcounts }
import ../rules/deck { Place }
import ../rules/station { Station }
import ../words { people }
import ./annotations { NotesOnWheel }
import ./beds { BedShape }
import ./geometry { Curve, reach }
import ./marks { Marks }
import ./paint { amber }
import ./residents { Figures }
import ./ring { Ring }
import ./signs { Signs }
import ./structure { Structure }

// The children are drawn over the rooms. For a file, it also has the notes from the picture's
// corners, and no sign reaches over another.
pub view Cutaway(
  station: Station,
  hour: Hour,
  is_draft: Bool,
  is_for_file: Bool,
  visited: Place?,
  turn: F64,
  children: view(),
  on.visit: Place,
) {
  live counts = headcounts(station, hour)

  edge = reach(station.design.radius)

  <svg
    id="cutaway"
    viewBox="{-edge} {-edge} {2 * edge} {2 * edge}"
    overflow="visible"
    role="img"
    aria-label="A cutaway of a ring station with beds for {people(station.beds())}"
  >
    <defs><BedShape/><Figures/></defs>
    <Structure levels={station.levels}/>
    for index, deck in station.decks key index {
      <Ring
        index={index}
        deck={deck}
        headcounts={@counts[index]}
        hour={hour}
        is_draft={is_draft}
        on.visit={on.visit(Place { deck: index, slot: value })}
      />
    }
    children()
    <Marks station={station}/>
    if visited is some(place) {
      deck = station.decks[place.deck]
      <path
        class="visited"
        d={Curve.of(deck).outline()}
        transform="rotate({deck.angle_of(place.slot)})"
        fill="none"
        stroke={amber}
        stroke-width="3"
      />
    }
    if is_for_file { <NotesOnWheel station={station} turn={turn}/> }
    <Signs station={station} visited={if is_for_file { none } else { visited }} turn={turn}/>
  </svg>
}
