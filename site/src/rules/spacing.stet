// Spaces the rooms of each part evenly round the wheel, whichever decks they're on.
import random
import ./deck { Deck, Place }
import ./parts { Part }

// The vacant segments come last.
const heaviest_first: List<Part?> =
  Part.all.sorted_by(part => -part.tonnes).map(part => some(part)) + [none]

// Says, for each segment of each deck, which slot of that deck its contents should move to. The
// heaviest parts choose first, so theirs is the most even spacing.
pub fn even_slots(decks: [Deck], edit rng: random.Rng) -> List<List<Int>> {
  claim result.size == decks.size
  claim every at, deck in decks { result[at].size == deck.segments.size }
  claim never panics

  var free = decks.map(deck => List.filled_by(deck.segments.size, slot => slot))
  var moves = decks.map(deck => List.filled(deck.segments.size, 0))
  for done, part in heaviest_first {
    // A deck has a free slot for each of its segments that has yet to choose one.
    invariant every at, deck in decks {
      free[at].size >= heaviest_first[done..].sum(later => segments_with(deck, later))
    }

    places = interleaved(decks, part)
    start = rng.float() * 360.0
    for turn, place in places {
      invariant every at, deck in decks {
        free[at].size + places[..turn].count(earlier => earlier.deck == at)
          >= heaviest_first[done..].sum(later => segments_with(deck, later))
      }

      prove places[..turn + 1].count(other => other.deck == place.deck)
        <= places.count(other => other.deck == place.deck)
      prove heaviest_first[done..].sum(later => segments_with(decks[place.deck], later))
        >= segments_with(decks[place.deck], part)
      prove free[place.deck].size > 0
      goal = start + 360.0 * F64(turn) / F64(places.size)
      nearest = free[place.deck].min_by(
        slot => degrees_apart(decks[place.deck].angle_of(slot), goal)
      ) else panic("a deck has as many slots as segments")
      free[place.deck].remove(free[place.deck].find(nearest) else panic("it came from this list"))
      moves[place.deck][place.slot] = nearest
    }
  }

  moves
}

// Whether the rooms of some heavy part leave a gap that's over a quarter of a turn wider than it
// would be if they were evenly spaced.
pub fn has_clump(decks: [Deck]) -> Bool {
  Part.all.any(part => part.is_heavy() and is_clumped(decks, part))
}

fn is_clumped(decks: [Deck], part: Part) -> Bool {
  angles = interleaved(decks, part)
    .map(place => decks[place.deck].angle_of(place.slot))
    .sorted_by(angle => angle.sort_key())
  for at, angle in angles {
    next = angles.get(at + 1) else angles[0] + 360.0
    if next - angle > 360.0 / F64(angles.size) + 90.0 { return true }
  }

  false
}

// Lists a part's places with the decks taking turns, so that each deck's share goes right round.
fn interleaved(decks: [Deck], part: Part?) -> List<Place> {
  claim every place in result { place.is_in(decks) }
  claim every at, deck in decks {
    result.count(place => place.deck == at) == segments_with(deck, part)
  }

  claim never panics

  var ranked = List<(Int, Place)>()
  for index, deck in decks {
    invariant every pair in ranked { pair.1.is_in(decks) }

    var slots = List<Int>()
    for slot, segment in deck.segments {
      invariant slots.size == deck.segments[..slot].count(earlier => earlier?.part == part)
      invariant every found in slots { 0 <= found < deck.segments.size }

      if segment?.part == part { slots.push(slot) }
    }

    for rank, slot in slots {
      invariant every at, other in decks {
        ranked.count(pair => pair.1.deck == at)
          == if at < index { segments_with(other, part) } else if at == index { rank } else { 0 }
      }

      thousandths_through = (1000 * rank + 500) / slots.size
      ranked.push((thousandths_through, Place { deck: index, slot }))
    }
  }

  ranked.sorted_by(pair => pair.0).map(pair => pair.1)
}

spec fn segments_with(deck: Deck, part: Part?) -> Int {
  deck.segments.count(segment => segment?.part == part)
}

fn degrees_apart(angle: F64, other: F64) -> F64 {
  ((angle - other + 180.0).floor_mod(360.0) - 180.0).abs()
}

expect degrees_apart(350.0, 370.0) == 20.0 and degrees_apart(350.0, 10.0) == 20.0
