// What can be kept in a segment.
import ./deck { Place }
import ./design { Design }
import ./parts { Part }
import ./planner { keep_where_it_stands }
import ./station { Station }

pub fn choices_at(station: Station, place: Place) -> List<Part> {
  station.design.parts.filter(part => part.allows(station.decks[place.deck].gravity))
}

// Gives the design with a room kept there, or none if the part's rooms are all kept elsewhere. A
// room that waits isn't one of those, since the station is planned without it.
pub fn design_after_keeping(station: Station, place: Place, part: Part) -> Design? {
  (deck, site, design) = (station.decks[place.deck], station.site_of(place), station.design)
  if deck.kept[place.slot] == part { return design }
  if station.rooms_kept(part) == design.rooms_needed(part) { return none }
  if deck.segments[place.slot]?.part != part { return design.with_kept(site, part) }
  keep_where_it_stands(design, station.anchors, site, part)
}
