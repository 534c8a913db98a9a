// A circle of radius 80 m is 503 m round, which is 31.4 rooms.
expect Deck(80, 33).segments.size == 30
expect Deck(21, 33).segments.size == 8

test "a deck takes rooms that suit its gravity until it's full" {
  var hub = Deck(21, 33)
  expect not hub.has_space_for(:bedrooms)
  for _ in 0..8 {
    if hub.has_space_for(:docks) { hub.add(Room { part: :docks }) }
  }

  expect hub.rooms_of(:docks) == 8 and not hub.has_space_for(:docks)
}
