import ./station { grow }

// The seed can decide which layout is kept, and Regrow promises the same rooms.
test "both layouts leave out the same rooms" (design: Design, has_all: Bool) {
  rooms = (if has_all { Design { ..design, parts: Part.all } } else { design }).wish_list()
  decks = hull.levels(design.radius).map(level => Deck(level.radius, design.spin))
  expect lay_out(rooms, decks, :even, 1).left_out
    == lay_out(rooms, decks, :heavy_inward, 1).left_out
}

test "a second layout is only kept if it's better balanced" (design: Design) {
  decks = hull.levels(design.radius).map(level => Deck(level.radius, design.spin))
  first = lay_out(design.wish_list(), decks, :even, design.seed)
  expect counterweight(grow(design.with_all_released()).decks) <= counterweight(first.decks)
}
