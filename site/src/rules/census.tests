import ./design { Design }
import ./station { grow }

expect share_out(5, [4, 0, 2, 4]) == [2, 0, 1, 2]
expect share_out(0, [0, 0]) == [0, 0]

test "everyone on board is somewhere, and no room is overfull" (design: Design, hour: Hour) {
  station = grow(Design { ..design, parts: design.parts + [:bedrooms] })
  counts = headcounts(station, hour)
  expect counts.sum(deck => deck.sum()) == design.population - station.unhoused
  for index, deck in station.decks {
    for slot, segment in deck.segments {
      limit = match segment {
        none => 0
        some(room) if room.part == :bedrooms => room.beds
        some(_) => 5
      }

      expect 0 <= counts[index][slot] <= limit
    }
  }
}
