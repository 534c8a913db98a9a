// What can be kept in a segment.
import ./deck { Place }
import ./design { Design }
import ./parts { Part }
import ./station { Station }

pub fn choices_at(station: Station, place: Place) -> List<Part> {
  station.design.parts.filter(part => part.allows(station.decks[place.deck].gravity))
}

// Gives the design with a room kept there, or none if the part's rooms are all kept elsewhere. A
// room that waits isn't one of those, since the station is planned without it.
pub fn with_room_kept(station: Station, place: Place, part: Part) -> Design? {
  is_there = station.decks[place.deck].kept[place.slot] == part
  if not is_there and station.rooms_kept(part) == station.design.rooms_needed(part) { return none }

  station.design.with_kept(station.site_of(place), part)
}
