// Decides which deck each room goes on.
import ./bumps { bumped, find_bumps, part_at }
import ./deck {
  Deck, Place, have_same_shapes_and_keeps, have_same_segment_counts, are_rearranged_within_decks,
}
import ./design { Design, Room }
import ./parts { Part }

pub data Assignment { decks: List<Deck>, left_out: List<Room> = [] }

// How a room chooses among the decks that have space for it. An `even` layout fills them all alike.
// `heavy_inward` puts heavy rooms near the axle, where they pull least, and light ones far out.
pub type Layout = even | heavy_inward

// These count the rooms that were left out as well as those on the decks.
pub spec fn Assignment.beds(self) -> Int {
  @decks.sum(deck => deck.beds()) + @left_out.sum(room => room.beds)
}

pub spec fn Assignment.rooms_of(self, part: Part) -> Int {
  @decks.sum(deck => deck.rooms_of(part)) + @left_out.count(room => room.part == part)
}

pub spec fn Assignment.wastes_no_space(self) -> Bool {
  every room in @left_out {
    every deck in @decks { not deck.has_space_for(room.part) }
  }
}

// Every bed and room that was on `decks` or among `rooms` is on a deck of the plan, or has been
// left out for want of space.
pub spec fn adds_up(plan: Assignment, decks: [Deck], rooms: [Room]) -> Bool {
  have_same_shapes_and_keeps(plan.decks, decks)
    and plan.wastes_no_space()
    and plan.beds() == decks.sum(deck => deck.beds()) + rooms.sum(room => room.beds)
    and every part: Part {
      plan.rooms_of(part)
        == decks.sum(deck => deck.rooms_of(part)) + rooms.count(room => room.part == part)
    }
}

// Each room and bed that the design calls for is on a deck, or is left out for want of space.
pub spec fn Assignment.accounts_for_every_room(self, design: Design) -> Bool {
  @wastes_no_space()
    and @beds() == (if design.parts.has(:bedrooms) { design.population } else { 0 })
    and every part: Part { @rooms_of(part) == design.rooms_needed(part) }
}

// The rooms that aren't kept may have changed their decks, but none has joined or left the station.
pub spec fn Assignment.is_rearranged_across_decks(self, earlier: Assignment) -> Bool {
  have_same_shapes_and_keeps(@decks, earlier.decks)
    and @left_out == earlier.left_out
    and @beds() == earlier.beds()
    and (every part: Part { @rooms_of(part) == earlier.rooms_of(part) })
    and (@wastes_no_space() or not earlier.wastes_no_space())
}

// Finds a deck for one more room, or leaves it out. Rooms that came earlier may be moved for it,
// but they keep a place on board.
pub fn Assignment.add(edit self, room: Room, layout: Layout = :even) {
  claim have_same_shapes_and_keeps(@decks, old @decks)
  claim @beds() == old @beds() + room.beds
  claim every part: Part {
    @rooms_of(part) == old @rooms_of(part) + room.counts_as(part)
  }

  claim if old @wastes_no_space() { @wastes_no_space() }

  // A room that was on board is never pushed off.
  claim @left_out == old @left_out or @left_out == old @left_out + [room]
  claim never panics

  chain = find_bumps(@decks, room.part)
  var homeless = room
  for moves, place in chain {
    // The places still to come are as the search saw them, since a chain has none twice.
    invariant homeless.part == bumped(old @decks, room.part, chain, moves)
    invariant every later in moves..chain.size {
      part_at(@decks, chain[later]) == part_at(old @decks, chain[later])
    }

    invariant every at, deck in @decks { deck.vacancies() == (old @decks)[at].vacancies() }
    invariant @beds() + homeless.beds == old @beds() + room.beds
    invariant every part: Part {
      @rooms_of(part) + homeless.counts_as(part) == old @rooms_of(part) + room.counts_as(part)
    }

    spec before = @decks
    homeless = @decks[place.deck].exchange(place.slot, homeless)
    prove every other: Place {
      other == place or part_at(@decks, other) == part_at(before, other)
    }
  }

  if best_deck(@decks, homeless.part, layout) is some(index) {
    @decks[index].add(homeless)
  } else {
    @left_out.push(homeless)
  }
}

// Puts a room where `guide` has one of its part, or wherever it will go if those are all taken.
pub fn Assignment.add_as_in(edit self, guide: [Deck], room: Room) {
  proved require have_same_segment_counts(guide, @decks)
  claim have_same_shapes_and_keeps(@decks, old @decks)
  claim @beds() == old @beds() + room.beds
  claim every part: Part {
    @rooms_of(part) == old @rooms_of(part) + room.counts_as(part)
  }

  claim if old @wastes_no_space() { @wastes_no_space() }
  claim @left_out == old @left_out or @left_out == old @left_out + [room]

  if vacancy_as_in(guide, @decks, room.part) is some(place) {
    @decks[place.deck].refill(place.slot, room)
  } else {
    @add(room)
  }
}

fn vacancy_as_in(guide: [Deck], decks: [Deck], part: Part) -> Place? {
  proved require have_same_segment_counts(guide, decks)
  claim if result is some(place) {
    place.is_in(decks)
      and decks[place.deck].segments[place.slot] is none
      and part.allows(decks[place.deck].gravity)
  }

  for index, deck in decks {
    if not part.allows(deck.gravity) { continue }
    for slot, segment in deck.segments {
      if segment is none and guide[index].segments[slot]?.part == part {
        return Place { deck: index, slot }
      }
    }
  }

  none
}

pub fn Assignment.can_trade(self, one: Place, other: Place) -> Bool {
  one.is_in(@decks)
    and other.is_in(@decks)
    and @can_refill(one, @decks[other.deck].segments[other.slot])
    and @can_refill(other, @decks[one.deck].segments[one.slot])
}

// A segment may only fall vacant if it would suit no room that's left out.
fn Assignment.can_refill(self, place: Place, segment: Room?) -> Bool {
  deck = @decks[place.deck]
  deck.kept[place.slot] is none and match segment {
    some(room) => room.part.allows(deck.gravity)
    none => not @left_out.any(room => room.part.allows(deck.gravity))
  }
}

pub fn Assignment.trade(edit self, one: Place, other: Place) {
  proved require @can_trade(one, other)
  claim @is_rearranged_across_decks(old self)
  claim if one.deck == other.deck { are_rearranged_within_decks(@decks, old @decks) }

  (first, second) = (@decks[one.deck].segments[one.slot], @decks[other.deck].segments[other.slot])
  @decks[one.deck].refill(one.slot, second)
  @decks[other.deck].refill(other.slot, first)

  // Without this step, the second claim takes a long search.
  prove if one.deck == other.deck {
    @decks[one.deck].is_rearranged_within_deck((old @decks)[one.deck])
  }
}

// Of the decks that have space for `part`, finds the one that the layout favors.
fn best_deck(decks: [Deck], part: Part, layout: Layout) -> Int? {
  claim (result is none) == every deck in decks { not deck.has_space_for(part) }
  claim if result is some(index) { 0 <= index < decks.size and decks[index].has_space_for(part) }

  var best: Int? = none
  for index, deck in decks {
    if not deck.has_space_for(part) { continue }
    if best is some(rival) and layout.favor(decks[rival], part) >= layout.favor(deck, part) {
      continue
    }

    best = index
  }

  best
}

fn Layout.favor(self, deck: Deck, part: Part) -> F64 {
  match self {
    :even => F64(deck.vacancies()) / F64(deck.segments.size)
    :heavy_inward => if part.is_heavy() { -F64(deck.radius) } else { F64(deck.radius) }
  }
}
