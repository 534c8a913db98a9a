// When every deck that suits a room is full, one of the rooms there may be just as happy elsewhere.
import ./deck { Deck, Place }
import ./parts { Part }

// Looks for a way to make space for a room of `part`. It takes the first place in the result, the
// room that it bumps takes the second, and so on, until the last to be bumped has a vacancy to go
// to. The result is empty if there's a vacancy already, or if no such chain exists.
//
// This is the breadth-first search for an augmenting path, from bipartite matching.
pub fn find_bumps(decks: [Deck], part: Part) -> List<Place> {
  claim is_chain(decks, part, result)
  claim result.is_empty()
    or any deck in decks { deck.has_space_for(bumped(decks, part, result, result.size)) }
  claim never panics
  claim terminates

  var chains = Deque<(Part, List<Place>)>()
  var untried: List<Part> = Part.all.filter(other => other != part)
  chains.push_back((part, []))
  while chains.pop_front() is some((homeless, chain)) {
    decreases chains.size + untried.size

    if decks.any(deck => deck.has_space_for(homeless)) { return chain }

    // Each new chain uses up a part, so the search ends.
    spec steps_left = chains.size + untried.size
    for index, deck in decks {
      if not homeless.allows(deck.gravity) { continue }
      for slot, segment in deck.segments {
        invariant chains.size + untried.size <= steps_left
        invariant is_lead(decks, part, untried, homeless, chain)
        invariant every lead in chains { is_lead(decks, part, untried, lead.0, lead.1) }

        room = segment else continue
        if deck.kept[slot] is not none or not untried.has(room.part) { continue }
        untried.retain(other => other != room.part)
        chains.push_back((room.part, chain + [Place { deck: index, slot }]))
      }
    }
  }

  []
}

// This is none for a vacant segment, and for a place that isn't there.
pub spec fn part_at(decks: [Deck], place: Place) -> Part? {
  segment = try (try decks.get(place.deck)).segments.get(place.slot)
  segment?.part
}

// The part that has no place once a room of `part` has made this many of a chain's moves.
pub spec fn bumped(decks: [Deck], part: Part, chain: [Place], moves: Int) -> Part {
  if 0 < moves <= chain.size { part_at(decks, chain[moves - 1]) else part } else { part }
}

// Each place of a chain has a room that isn't kept, suits the room that moves in, and comes only
// once.
pub spec fn is_chain(decks: [Deck], part: Part, chain: [Place]) -> Bool {
  every at, place in chain {
    part_at(decks, place) is not none
      and decks[place.deck].kept[place.slot] is none
      and bumped(decks, part, chain, at).allows(decks[place.deck].gravity)
      and every earlier in 0..at { chain[earlier] != place }
  }
}

// A chain that's being followed has only bumped parts that were tried, so a room of any other part
// is in a place that it hasn't been to.
spec fn is_lead(
  decks: [Deck],
  part: Part,
  untried: [Part],
  homeless: Part,
  chain: [Place],
) -> Bool {
  is_chain(decks, part, chain)
    and homeless == bumped(decks, part, chain, chain.size)
    and every place in chain {
      part_at(decks, place) is some(moved) and not untried.has(moved)
    }
}
