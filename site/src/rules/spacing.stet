// Spaces the rooms of each part evenly round the wheel, whichever decks they're on.
import random
import ./deck { Deck, Place }
import ./parts { Part }

// Says, for each segment of each deck, which slot of that deck its contents should move to. The
// heaviest parts choose first, so theirs is the most even spacing.
pub fn even_slots(decks: [Deck], edit rng: random.Rng) -> List<List<Int>> {
  var free = decks.map(deck => List.filled_by(deck.segments.size, slot => slot))
  var moves = decks.map(deck => List.filled(deck.segments.size, 0))
  heaviest_first: List<Part?> = Part.all.sorted_by(part => -part.tonnes).map(part => some(part))

  for part in heaviest_first + [none] {
    places = interleaved(decks, part)
    start = rng.float() * 360.0
    for turn, place in places {
      goal = start + 360.0 * F64(turn) / F64(places.size)
      nearest = free[place.deck].min_by(
        slot => degrees_apart(decks[place.deck].angle_of(slot), goal)
      ) else panic("a deck has as many slots as segments")
      free[place.deck].retain(slot => slot != nearest)
      moves[place.deck][place.slot] = nearest
    }
  }

  moves
}

// Lists a part's places with the decks taking turns, so that each deck's share goes right round.
fn interleaved(decks: [Deck], part: Part?) -> List<Place> {
  var ranked = List<(Int, Place)>()
  for index, deck in decks {
    var slots = List<Int>()
    for slot, segment in deck.segments {
      if segment?.part == part { slots.push(slot) }
    }

    for rank, slot in slots {
      thousandths_through = (1000 * rank + 500) / slots.size
      ranked.push((thousandths_through, Place { deck: index, slot }))
    }
  }

  ranked.sorted_by(pair => pair.0).map(pair => pair.1)
}

fn degrees_apart(angle: F64, other: F64) -> F64 {
  ((angle - other + 180.0).floor_mod(360.0) - 180.0).abs()
}

expect degrees_apart(350.0, 370.0) == 20.0 and degrees_apart(350.0, 10.0) == 20.0
