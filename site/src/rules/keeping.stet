// Gives the kept rooms their floor, before any other room has a turn.
import ./deck { Deck }
import ./design { Design, Room }
import ./hull { Level, Site }

// The decks have only the kept rooms on them, and `rest` is what's left of the wish list.
pub data Groundwork { levels: List<Level>, decks: List<Deck>, rest: List<Room> }

// Each kept room is the first of its part that's still on the wish list. So if a part runs out of
// rooms, those that stay are the ones that are reached first, from the rim inward.
pub fn lay_groundwork(design: Design) -> Groundwork {
  levels = hull.levels(design.radius)
  var decks = levels.map(level => Deck(level.radius, design.spin)), rest = design.wish_list()
  for at, level in levels {
    for slot in 0..decks[at].segments.size {
      part = design.kept.get(level.site(slot)) else continue
      if not part.allows(decks[at].gravity) { continue }
      first = rest.find_where(room => room.part == part) else continue
      decks[at].keep(slot, rest.remove(first))
    }
  }

  Groundwork { levels, decks, rest }
}

// Where the kept rooms that don't wait are.
pub fn Groundwork.sites(self) -> List<Site> {
  var sites = List<Site>()
  for at, deck in @decks {
    for slot, part in deck.kept {
      if part is not none { sites.push(@levels[at].site(slot)) }
    }
  }

  sites
}
