import ./advice { remedies }
import ./design { Design }
import ./parts { Part }
import ./station { Station, grow }

fn hub_with(parts: [Part]) -> List<Deck> {
  var hub = Deck(21, 33)
  for part in parts {
    if hub.has_space_for(part) { hub.add(Room { part }) }
  }

  [hub]
}

// Reactors of 800 t that are 45° apart pull like 2 × 800 × cos 22.5° tonnes.
expect counterweight(hub_with([:reactor, :reactor])).is_near(1478.2, 0.1)
expect counterweight(hub_with([])) == 0.0

test "two reactors end up opposite each other" (seed: u16) {
  var decks = hub_with([:reactor, :reactor])
  arrange(edit decks, seed)
  first = decks[0].segments.find_where(segment => segment is not none) else panic("no reactor")
  expect decks[0].segments[first + 4] == Room { part: :reactor }
}

test "lighter rooms gather to offset a heavy one" (seed: u16) {
  // At best, the tank is opposite the reactor, with the dock beside it.
  var decks = hub_with([:reactor, :water_tanks, :docks])
  arrange(edit decks, seed)
  expect counterweight(decks).is_near(153.1, 0.1)
}

test "the first design is true to a tonne, with a fair share in each quarter" {
  decks = grow(Design { seed: u16(each(0..40)) }).decks
  expect counterweight(decks) < 1.0

  var quarters = [0.0; 4]
  for deck in decks {
    for slot, segment in deck.segments {
      quarters[4 * slot / deck.segments.size] += tonnes(segment)
    }
  }

  for quarter in quarters { expect 0.15 < quarter / quarters.sum() < 0.35 }
}

test "the search ends only when it's done or no swap would help" (design: Design) {
  expect next_swap(grow(design.with_all_released()).decks) is none
}

expect grow(Design { seed: 1 }).decks != grow(Design { seed: 2 }).decks

fn angles_of(part: Part, decks: [Deck]) -> List<F64> {
  var angles = List<F64>()
  for deck in decks {
    for slot, segment in deck.segments {
      if segment?.part == part { angles.push(deck.angle_of(slot)) }
    }
  }

  angles.sorted_by(angle => angle.sort_key())
}

test "two reactors are kept apart even when they're on different decks" {
  angles = angles_of(:reactor, grow(Design { seed: u16(each(0..40)) }).decks)
  expect angles.size == 2 and 90.0 <= angles[1] - angles[0] <= 270.0
}

test "two reactors in the hub aren't put side by side to trim the balance" {
  angles = angles_of(:reactor, grow(Design { radius: 90, spin: 34 }).decks)
  expect angles.size == 2 and 90.0 <= angles[1] - angles[0] <= 270.0
}

test "two tanks are kept apart even where most tries of the search bring them together" {
  parts = Part.all.filter(part => part.is_vital or part == :observatory)
  angles =
    angles_of(:water_tanks, grow(Design { population: 101, radius: 51, spin: 35, parts }).decks)
  expect angles.size == 2 and 90.0 <= angles[1] - angles[0] <= 270.0
}

// A station that has every vital part and these comforts, on a ring where they all fit, with
// nothing kept. Some counts fit on no ring, and then it goes without them.
fn complete_station(wish: Design) -> Station {
  parts = Part.all.filter(part => part.is_vital or wish.parts.has(part))
  design = Design { ..wish.with_all_released(), parts }
  station = grow(remedies(design).first() else design)
  if station.left_out.is_empty() or wish.counts.is_empty() { return station }
  complete_station(Design { ..wish, counts: Map() })
}

test "a complete station's heavy rooms go right round the wheel" (wish: Design) {
  decks = complete_station(wish).decks
  for part in [Part.reactor, :water_tanks, :pool] {
    angles = angles_of(part, decks)

    // No gap between them is more than a quarter of a turn wider than its even share.
    for at, angle in angles {
      next = angles.get(at + 1) else angles[0] + 360.0
      expect next - angle <= 360.0 / F64(angles.size) + 90.001
    }
  }
}

test "a small crew's tank isn't hung on the rim, where nothing could offset it" {
  vital = Part.all.filter(part => part.is_vital)
  station = grow(Design { population: 60, radius: 240, spin: 24, parts: vital })
  expect station.left_out.is_empty() and counterweight(station.decks) < 1.0
}

// A small crew is the hard case, since it has few rooms to offset the tank and the reactor.
test "a complete station is within 10 t of balance" (wish: Design, is_small: Bool) {
  population = if is_small { wish.population % 100 + 1 } else { wish.population }
  expect counterweight(complete_station(Design { ..wish, population, counts: Map() }).decks) < 10.0
}

test "a count can leave a complete station with no way to balance" {
  // The rim is full of light rooms, so the heavy ones are all in the hub. Trying every order of
  // those finds nothing better than this.
  wish = Design { population: 1, radius: 50, parts: [:canteens] }.with_count(:canteens, 32)
  station = complete_station(wish)
  expect station.rooms_built(:canteens) == 32 and "{off_balance(station.decks)}" == "13.4"
}

test "the wheel is judged by the figure that's shown, and 10.0 t is balanced" {
  // An observatory of 70 t, at 33 m, pulls like 10, 10.04 and 10.09 t at these rims.
  (rim, shown, wobbles) = each((231, "10.0", false), (230, "10.0", false), (229, "10.1", true))
  var decks: List<Deck> = [Deck(rim, 0), Deck(33, 0)]
  decks[1].add(Room { part: :observatory })
  expect "{off_balance(decks)}" == shown and would_wobble(decks) == wobbles
}
