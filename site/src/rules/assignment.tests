// Each of these decks has two segments, and they have 0.24, 0.32 and 0.40 g.
fn assign(parts: [Part]) -> Assignment {
  var assignment = Assignment { decks: [Deck(6, 60), Deck(8, 60), Deck(10, 60)] }
  for part in parts { assignment.add(Room { part }) }

  assignment
}

fn Assignment.names(self) -> List<Text> {
  @decks.map(deck => deck.segments.map(segment => segment?.part.name else "-").join(" "))
}

test "rooms are spread over the decks that suit them" {
  expect assign([:pool, :pool, :docks]).names() == ["docks -", "pool -", "pool -"]
}

test "a room that suits no deck is left out" {
  assignment = assign([:gym])
  expect assignment.names() == ["- -", "- -", "- -"]
  expect assignment.left_out == [Room { part: :gym }]
}

test "rooms move aside for one that has less choice" {
  assignment = assign([:farms, :farms, :pool, :docks, :docks, :canteens])
  expect assignment.names() == ["docks docks", "farms farms", "pool canteens"]
}

test "a later room never pushes an earlier one overboard" {
  assignment = assign([:farms, :farms, :farms, :farms, :farms, :farms, :docks])
  expect assignment.left_out == [Room { part: :docks }]
}

test "a room that's moved aside can move another in its turn" {
  // These decks have 0.24, 0.40 and 0.48 g.
  var assignment = Assignment { decks: [Deck(6, 60), Deck(10, 60), Deck(12, 60)] }
  for part in [Part.canteens, :observatory, :observatory, :observatory, :docks] {
    assignment.add(Room { part })
  }

  expect assignment.names() == ["docks observatory", "observatory observatory", "canteens - - -"]
}
