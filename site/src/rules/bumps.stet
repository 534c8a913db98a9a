// When every deck that suits a room is full, one of the rooms there may be just as happy elsewhere.
import ./deck { Deck, Place }
import ./parts { Part }

// Looks for a way to make space for a room of `part`. It takes the first place in the result, the
// room that it bumps takes the second, and so on, until the last to be bumped has a vacancy to go
// to. The result is empty if there's a vacancy already, or if no such chain exists.
//
// This is the breadth-first search for an augmenting path, from bipartite matching.
pub fn find_bumps(decks: [Deck], part: Part) -> List<Place> {
  var chains = Deque<(Part, List<Place>)>(), tried: List<Part> = [part]
  chains.push_back((part, []))
  while chains.pop_front() is some((homeless, chain)) {
    if decks.any(deck => deck.has_space_for(homeless)) { return chain }

    for index, deck in decks {
      if not homeless.allows(deck.gravity) { continue }
      for slot, segment in deck.segments {
        room = segment else continue
        if tried.has(room.part) { continue }
        tried.push(room.part)
        chains.push_back((room.part, chain + [Place { deck: index, slot }]))
      }
    }
  }

  []
}
