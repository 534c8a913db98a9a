// Says of each kept room whether it's in its place, and if not, why it waits.
import ./deck { Deck, Place }
import ./gravity { Gravity }
import ./hull { Site }
import ./keeping { kept_ahead_of }
import ./names { Name }
import ./parts { Part }
import ./station { Station }

pub type Wait = no_deck | no_segment(segments: Int) | unsuited(Gravity) | unticked | too_few_rooms

pub data KeptRoom { key site: Site, part: Part, name: Name?, wait: Wait? }

// Lists them from the rim inward.
pub fn kept_rooms(station: Station) -> List<KeptRoom> {
  // None is lost, none is made up, and what's said of each is true.
  claim result.size == station.design.kept.size
  claim every site, kept in station.design.kept {
    any room in result {
      room.site == site and room.part == kept.part and room.name == kept.name
    }
  }

  claim every room in result { is_true(station, room.site, room.part, room.wait) }
  claim every room in result {
    (room.wait is none) == stands_at(station, room.site, room.part)
  }

  station.design.kept_in_order().map(((site, kept)) => KeptRoom {
    site,
    part: kept.part,
    name: kept.name,
    wait: wait_of(station, site, kept.part),
  })
}

pub fn waiting_rooms(station: Station) -> List<KeptRoom> {
  // The harm is that a room vanishes without a word, or is called missing while it's there.
  claim every site, kept in station.design.kept {
    stands_at(station, site, kept.part) or any room in result {
      room.site == site and room.part == kept.part and room.name == kept.name
    }
  }

  claim every room in result { not stands_at(station, room.site, room.part) }
  claim never panics

  kept_rooms(station).filter(room => room.wait is not none)
}

// The name of the room that's in a segment, and never that of one that waits to come back there.
pub fn name_at(station: Station, place: Place) -> Name? {
  require station.has(place)
  spec site = station.site_of(place)
  spec kept = station.design.kept.get(site)
  claim result
    == if kept is some(room) and stands_at(station, site, room.part) { room.name } else { none }

  // The harm is a sign on the wrong room.
  claim if result is not none {
    station.decks[place.deck].segments[place.slot]?.part == kept?.part
  }

  // No other deck has that name. A room that stands where it was asked for is kept there.
  prove every other, level in station.levels { other == place.deck or level.name != site.deck }
  prove if kept is some(room) {
    is_true(station, site, room.part, wait_of(station, site, room.part))
  }

  if station.decks[place.deck].kept[place.slot] is none { return none }
  station.design.kept.get(station.site_of(place))?.name
}

fn wait_of(station: Station, site: Site, part: Part) -> Wait? {
  proved require station.design.kept.get(site)?.part == part
  claim is_true(station, site, part, result)
  claim (result is none) == stands_at(station, site, part)

  at = station.levels.find_where(level => level.name == site.deck) else return :no_deck
  deck = station.decks[at]

  // No other deck has that name, so the room could only be here.
  prove every other, level in station.levels { other == at or level.name != site.deck }
  prove stands_at(station, site, part)
    == (site.segment <= deck.segments.size and deck.segments[site.segment - 1]?.part == part)
  proof counts_every_room(station.decks, at, site.segment - 1, part)
  prove station.decks.sum(other => other.rooms_of(part)) <= station.design.rooms_needed(part)

  if site.segment > deck.segments.size { return :no_segment(deck.segments.size) }
  if not part.allows(deck.gravity) { return :unsuited(deck.gravity) }
  if not station.design.parts.has(part) { return :unticked }
  if deck.kept[site.segment - 1] is none { :too_few_rooms } else { none }
}

spec fn is_true(station: Station, site: Site, part: Part, wait: Wait?) -> Bool {
  if wait == :no_deck {
    return every level in station.levels { level.name != site.deck }
  }

  slot = site.segment - 1
  any at, deck in station.decks {
    station.levels[at].name == site.deck and match wait {
      none =>
        slot < deck.segments.size and deck.segments[slot]?.part == part and deck.kept[slot] == part
      some(:no_deck) => false
      some(:no_segment(segments)) => segments == deck.segments.size and site.segment > segments
      some(:unsuited(gravity)) =>
        gravity == deck.gravity and not part.lightest <= gravity <= part.heaviest
      some(:unticked) => not station.design.parts.has(part)
      some(:too_few_rooms) => slot < deck.segments.size
        and kept_ahead_of(station.decks, at, slot, part) == station.design.rooms_needed(part)
    }
  }
}

spec fn stands_at(station: Station, site: Site, part: Part) -> Bool {
  any at, deck in station.decks {
    station.levels[at].name == site.deck
      and site.segment <= deck.segments.size
      and deck.segments[site.segment - 1]?.part == part
  }
}

// If a room of a part stands at a place, the part has more rooms than are kept ahead of it.
proof fn counts_every_room(decks: [Deck], at: Int, slot: Int, part: Part) {
  require 0 <= at < decks.size
  claim if 0 <= slot < decks[at].segments.size and decks[at].segments[slot]?.part == part {
    kept_ahead_of(decks, at, slot, part) < decks.sum(deck => deck.rooms_of(part))
  }
}
