// Says of each kept room whether it's in its place, and if not, why it waits.
import ./gravity { Gravity }
import ./hull { Site }
import ./parts { Part }
import ./station { Station }

pub type Wait = no_deck | no_segment(segments: Int) | unsuited(Gravity) | unticked | too_few_rooms

pub data KeptRoom { key site: Site, part: Part, wait: Wait? }

// Lists them from the rim inward.
pub fn kept_rooms(station: Station) -> List<KeptRoom> {
  station.design.kept_in_order()
    .map(((site, part)) => KeptRoom { site, part, wait: wait_of(station, site, part) })
}

pub fn waiting_rooms(station: Station) -> List<KeptRoom> {
  kept_rooms(station).filter(room => room.wait is not none)
}

fn wait_of(station: Station, site: Site, part: Part) -> Wait? {
  at = station.levels.find_where(level => level.name == site.deck) else return :no_deck
  deck = station.decks[at]
  if site.segment > deck.segments.size { return :no_segment(deck.segments.size) }
  if not part.allows(deck.gravity) { return :unsuited(deck.gravity) }
  if not station.design.parts.has(part) { return :unticked }
  if deck.kept[site.segment - 1] is none { :too_few_rooms } else { none }
}
