// The wheel, with its near wall taken off.
import ../rules/census { headcounts }
import ../rules/station { Station }
import ../words { people }
import ./beds { BedShape }
import ./geometry { units_a_meter }
import ./residents { Figures }
import ./ring { Ring }
import ./structure { Structure }

// The distance from the axle to the edge of the picture.
pub fn reach(radius: Int) -> Int { radius * units_a_meter * 106 / 100 + 50 }

pub view Cutaway(station: Station) {
  live counts = headcounts(station, :day)

  edge = reach(station.design.radius)

  <svg
    id="cutaway"
    viewBox="{-edge} {-edge} {2 * edge} {2 * edge}"
    role="img"
    aria-label="A cutaway of a ring station with beds for {people(station.beds())}"
  >
    <defs><BedShape/><Figures/></defs>
    <Structure levels={station.levels}/>
    for index, deck in station.decks key index {
      <Ring index={index} deck={deck} headcounts={@counts[index]} hour={:day}/>
    }
  </svg>
}
