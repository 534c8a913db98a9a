// Gives the kept rooms their floor, before any other room has a turn.
import ./deck { Deck, have_same_shapes_and_keeps, segment_count }
import ./design { Design, Room }
import ./gravity { gravity_at }
import ./hull { Level, Site }
import ./parts { Part }

// The decks have only the kept rooms on them, and `rest` is what's left of the wish list.
pub data Groundwork { levels: List<Level>, decks: List<Deck>, rest: List<Room> }

// It has the design's decks, and each room and bed that's called for is on them or is still to
// come.
pub spec fn Groundwork.is_for(self, design: Design) -> Bool {
  are_the_decks_for(@decks, design)
    and @decks.sum(deck => deck.beds()) + @rest.sum(room => room.beds)
      == (if design.parts.has(:bedrooms) { design.population } else { 0 })
    and every part: Part {
      @decks.sum(deck => deck.rooms_of(part)) + @rest.count(room => room.part == part)
        == design.rooms_needed(part)
    }
}

// Each kept room is the first of its part that's still on the wish list. So if a part runs out of
// rooms, those that stay are the ones that are reached first, from the rim inward.
pub fn lay_groundwork(design: Design) -> Groundwork {
  claim result.levels == hull.levels(design.radius) and result.is_for(design)
  claim are_kept_as_asked(design, result.levels, result.decks)
  claim never panics

  levels = hull.levels(design.radius)
  var decks = List<Deck>(), rest = design.wish_list()
  for done, level in levels {
    invariant decks.size == done
    invariant every at, deck in decks { is_at(deck, levels[at], design) }
    invariant are_kept_as_asked(design, levels, decks)
    invariant decks.sum(deck => deck.beds()) + rest.sum(room => room.beds)
      == if design.parts.has(:bedrooms) { design.population } else { 0 }
    invariant every part: Part {
      decks.sum(deck => deck.rooms_of(part)) + rest.count(room => room.part == part)
        == design.rooms_needed(part)
    }

    invariant every part: Part {
      decks.sum(deck => deck.rooms_kept(part)) + rest.count(room => room.part == part)
        == design.rooms_needed(part)
    }

    decks.push(deck_with_kept_rooms(design, level, edit rest))
  }

  Groundwork { levels, decks, rest }
}

fn deck_with_kept_rooms(design: Design, level: Level, edit rest: List<Room>) -> Deck {
  claim is_at(result, level, design)
  claim result.beds() + rest.sum(room => room.beds) == (old rest).sum(room => room.beds)
  claim every part: Part {
    result.rooms_of(part) == result.rooms_kept(part)
      and result.rooms_kept(part) + rest.count(room => room.part == part)
        == (old rest).count(room => room.part == part)
  }

  claim every slot, kept in result.kept { kept is none or kept == asked_for(design, level, slot) }
  claim every slot, kept in result.kept {
    if kept is none
        and asked_for(design, level, slot) is some(part)
        and part.allows(result.gravity) {
      result.kept[..slot].count(earlier => earlier == part)
        == (old rest).count(room => room.part == part)
    }
  }

  claim never panics

  var deck = Deck(level.radius, design.spin)
  for next in 0..deck.segments.size {
    invariant is_at(deck, level, design)
    invariant every slot in next..deck.segments.size { deck.segments[slot] is none }
    invariant deck.beds() + rest.sum(room => room.beds) == (old rest).sum(room => room.beds)
    invariant every part: Part {
      deck.rooms_of(part) == deck.rooms_kept(part)
        and deck.rooms_kept(part) + rest.count(room => room.part == part)
          == (old rest).count(room => room.part == part)
    }

    invariant every part: Part {
      deck.kept[..next].count(earlier => earlier == part) == deck.rooms_kept(part)
    }

    invariant every slot, kept in deck.kept {
      kept is none or kept == asked_for(design, level, slot)
    }

    invariant every slot in 0..next {
      if deck.kept[slot] is none
          and asked_for(design, level, slot) is some(part)
          and part.allows(deck.gravity) {
        deck.kept[..slot].count(earlier => earlier == part)
          == (old rest).count(room => room.part == part)
      }
    }

    part = design.kept.get(level.site(next))?.part else continue
    if not part.allows(deck.gravity) { continue }
    first = rest.find_where(room => room.part == part) else continue
    deck.keep(next, rest.remove(first))
  }

  deck
}

pub spec fn is_at(deck: Deck, level: Level, design: Design) -> Bool {
  deck.radius == level.radius
    and deck.segments.size == segment_count(level.radius)
    and deck.gravity == gravity_at(level.radius, design.spin)
}

pub spec fn are_the_decks_for(decks: [Deck], design: Design) -> Bool {
  levels = hull.levels(design.radius)
  decks.size == levels.size and every at, deck in decks { is_at(deck, levels[at], design) }
}

spec fn asked_for(design: Design, level: Level, slot: Size) -> Part? {
  design.kept.get(level.site(slot))?.part
}

// How many of a part's rooms are kept nearer the rim than a place, or before it on its deck.
pub spec fn kept_ahead_of(decks: [Deck], at: Int, slot: Int, part: Part) -> Int {
  decks[..at].sum(deck => deck.rooms_kept(part))
    + decks[at].kept[..slot].count(earlier => earlier == part)
}

// Only what was asked for is kept. If a room that suits its segment isn't kept there, all the rooms
// of its part are kept ahead of it.
pub spec fn are_kept_as_asked(design: Design, levels: [Level], decks: [Deck]) -> Bool {
  decks.size <= levels.size and every at, deck in decks {
    every slot, kept in deck.kept {
      asked = asked_for(design, levels[at], slot)
      if kept is not none {
        kept == asked
      } else if asked is some(part) and part.allows(deck.gravity) {
        kept_ahead_of(decks, at, slot, part) == design.rooms_needed(part)
      } else {
        true
      }
    }
  }
}

pub proof fn stay_kept_as_asked(design: Design, levels: [Level], before: [Deck], after: [Deck]) {
  require are_kept_as_asked(design, levels, before) and have_same_shapes_and_keeps(after, before)
  claim are_kept_as_asked(design, levels, after)
}

// Where the kept rooms that don't wait are.
pub fn Groundwork.sites(self) -> List<Site> {
  var sites = List<Site>()
  for at, deck in @decks {
    for slot, part in deck.kept {
      if part is not none { sites.push(@levels[at].site(slot)) }
    }
  }

  sites
}
