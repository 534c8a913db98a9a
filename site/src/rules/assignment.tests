// Each of these decks has two segments, and they have 0.24, 0.32 and 0.40 g.
fn assign(parts: [Part]) -> Assignment {
  var assignment = Assignment { decks: [Deck(6, 60), Deck(8, 60), Deck(10, 60)] }
  for part in parts { assignment.add(Room { part }) }

  assignment
}

fn Assignment.names(self) -> List<Text> {
  @decks.map(deck => deck.segments.map(segment => segment?.part.name else "-").join(" "))
}

test "rooms are spread over the decks that suit them" {
  expect assign([:pool, :pool, :docks]).names() == ["docks -", "pool -", "pool -"]
}

test "a room that suits no deck is left out" {
  assignment = assign([:gym])
  expect assignment.names() == ["- -", "- -", "- -"]
  expect assignment.left_out == [Room { part: :gym }]
}

test "rooms move aside for one that has less choice" {
  assignment = assign([:farms, :farms, :pool, :docks, :docks, :canteens])
  expect assignment.names() == ["docks docks", "farms farms", "pool canteens"]
}

test "a later room never pushes an earlier one overboard" {
  assignment = assign([:farms, :farms, :farms, :farms, :farms, :farms, :docks])
  expect assignment.left_out == [Room { part: :docks }]
}

test "a room that's moved aside can move another in its turn" {
  // These decks have 0.24, 0.40 and 0.48 g.
  var assignment = Assignment { decks: [Deck(6, 60), Deck(10, 60), Deck(12, 60)] }
  for part in [Part.canteens, :observatory, :observatory, :observatory, :docks] {
    assignment.add(Room { part })
  }

  expect assignment.names() == ["docks observatory", "observatory observatory", "canteens - - -"]
}

test "a chain of moves can run across nine decks" {
  // These have from 0.24 to 1.57 g. All but the last are full of a part that can go just one
  // further.
  var decks = [6, 10, 14, 22, 26, 27, 29, 37, 39].map(radius => Deck(radius, 60))
  parts = [Part.observatory, :reactor, :workshops, :clinic, :pool, :farms, :air_works, :water_tanks]
  for at, part in parts {
    while decks[at].has_space_for(part) { decks[at].add(Room { part }) }
  }

  var assignment = Assignment { decks }
  assignment.add(Room { part: :docks })
  expect assignment.left_out.is_empty() and assignment.decks[0].rooms_of(:docks) == 1
  for at, part in parts { expect assignment.decks[at + 1].rooms_of(part) == 1 }
}
