import ./samples { sample_design }

test "the first design has space for everything" {
  station = grow(Design {})
  expect station.decks.map(deck => deck.gravity) == [97, 88, 78, 54, 26]
  expect station.beds() == 420 and station.unhoused == 0 and station.left_out.is_empty()
}

test "a small ring houses as many as it can, and reports the rest" {
  // The two decks of the rim have 18 and 16 segments, and each of those holds 16 beds.
  station = grow(Design { population: 2000, radius: 50, spin: 40, parts: [:bedrooms, :pool] })
  expect station.beds() == 544 and station.unhoused == 1456
}

test "a wheel that stands still has docks, but no beds" {
  station = grow(Design { spin: 0 })
  expect station.unhoused == 420 and station.rooms_built(:docks) == 1
}

expect grow(Design { parts: [:pool] }).unhoused == 420

// By Hall's theorem, rooms can all be placed unless some set of decks has fewer segments than there
// are rooms that can go nowhere else. This tries every set, and places nothing. It leaves the
// kept segments out.
fn could_all_fit(decks: [Deck], count: fn(Part) -> Int) -> Bool {
  needs = Part.all.map(part => (suitable_set(decks, part), count(part)))
  for set in 0..(1 << decks.size) {
    var space = 0
    for at, deck in decks {
      if (set >> at) & 1 == 1 { space += deck.kept.count(part => part is none) }
    }

    confined = needs.sum(((suitable, rooms)) => if suitable & ~set == 0 { rooms } else { 0 })
    if confined > space { return false }
  }

  true
}

fn suitable_set(decks: [Deck], part: Part) -> Int {
  var set = 0
  for at, deck in decks {
    if part.lightest <= deck.gravity <= part.heaviest { set += 1 << at }
  }

  set
}

test "no rearranging would make space for a room that's left out" (design: Design, has_all: Bool) {
  expect_no_space(grow(if has_all { Design { ..design, parts: Part.all } } else { design }))
}

test "nor would any that leaves the kept rooms where they are" (seed: u16) {
  expect_no_space(grow(sample_design(seed)))
}

// Each room that isn't kept has its turn, and is built if it could fit with those before it.
test "the rest share what's left in their usual turns, however they're arranged" (seed: u16) {
  set_time_limit(5m)
  station = grow(sample_design(seed))
  var seen = [0; 16], built = [0; 16], left_out = List<Room>()
  for room in station.design.wish_list() {
    at = Int(room.part)
    seen[at] += 1
    if seen[at] <= station.rooms_kept(room.part) { continue }
    built[at] += 1
    if not could_all_fit(station.decks, part => built[Int(part)]) {
      built[at] -= 1
      left_out.push(room)
    }
  }

  expect station.left_out == left_out
}

fn expect_no_space(station: Station) {
  for missing in Part.all.filter(part => station.rooms_missing(part) > 0) {
    // A vital room mustn't have lost its place to a comfort, so for those the comforts don't count.
    expect not could_all_fit(station.decks, part => {
      if missing.is_vital and not part.is_vital { return 0 }
      station.rooms_built(part) - station.rooms_kept(part) + if part == missing { 1 } else { 0 }
    })
  }
}
