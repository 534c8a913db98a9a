import ./advice { remedies }
import ./balance { off_balance, tonnes, would_wobble }
import ./design { Design, Room }
import ./hull { DeckName }
import ./parts { Part }
import ./samples { hub_with, keeping, sample_of_chosen_rooms }
import ./station { Station, grow }

fn balanced_hub(parts: [Part], seed: Int) -> List<Deck> {
  var plan = Assignment { decks: hub_with(parts) }
  improve_balance(edit plan, :within_decks, seed)
  plan.decks
}

fn next_trade_on(station: Station, scope: Scope) -> (Place, Place)? {
  next_trade(Assignment { decks: station.decks, left_out: station.left_out }, scope)
}

test "two reactors end up opposite each other" (seed: u16) {
  decks = balanced_hub([:reactor, :reactor], seed)
  first = decks[0].segments.find_where(segment => segment is not none) else panic("no reactor")
  expect decks[0].segments[first + 4] == Room { part: :reactor }
}

test "lighter rooms gather to offset a heavy one" (seed: u16) {
  // At best, the tank is opposite the reactor, with the dock beside it.
  decks = balanced_hub([:reactor, :water_tanks, :docks], seed)
  expect counterweight(decks).is_near(153.1, 0.1)
}

test "the first design is true to a tonne, with a fair share in each quarter" {
  decks = grow(Design { seed: u16(each(0..40)) }).decks
  expect counterweight(decks) < 1.0

  var quarters = [0.0; 4]
  for deck in decks {
    for slot, segment in deck.segments {
      quarters[4 * slot / deck.segments.size] += tonnes(segment)
    }
  }

  for quarter in quarters { expect 0.15 < quarter / quarters.sum() < 0.35 }
}

test "the search ends only when it's done or no trade would help" (design: Design) {
  expect next_trade_on(grow(design.with_all_released()), :within_decks) is none
}

expect grow(Design { seed: 1 }).decks != grow(Design { seed: 2 }).decks

fn angles_of(part: Part, decks: [Deck]) -> List<F64> {
  var angles = List<F64>()
  for deck in decks {
    for slot, segment in deck.segments {
      if segment?.part == part { angles.push(deck.angle_of(slot)) }
    }
  }

  angles.sorted_by(angle => angle.sort_key())
}

test "two reactors are kept apart even when they're on different decks" {
  angles = angles_of(:reactor, grow(Design { seed: u16(each(0..40)) }).decks)
  expect angles.size == 2 and 90.0 <= angles[1] - angles[0] <= 270.0
}

test "two reactors in the hub aren't put side by side to trim the balance" {
  angles = angles_of(:reactor, grow(Design { radius: 90, spin: 34 }).decks)
  expect angles.size == 2 and 90.0 <= angles[1] - angles[0] <= 270.0
}

test "two tanks are kept apart even where most tries of the search bring them together" {
  parts = Part.all.filter(part => part.is_vital or part == :observatory)
  angles =
    angles_of(:water_tanks, grow(Design { population: 101, radius: 51, spin: 35, parts }).decks)
  expect angles.size == 2 and 90.0 <= angles[1] - angles[0] <= 270.0
}

// A station that has every vital part and these comforts, on a ring where they all fit, with
// nothing kept. Some counts fit on no ring, and then it goes without them.
fn complete_station(wish: Design) -> Station {
  parts = Part.all.filter(part => part.is_vital or wish.parts.has(part))
  design = Design { ..wish.with_all_released(), parts }
  station = grow(remedies(design).first() else design)
  if station.left_out.is_empty() or wish.counts.is_empty() { return station }
  complete_station(Design { ..wish, counts: Map() })
}

test "a complete station's heavy rooms go right round the wheel" (wish: Design) {
  decks = complete_station(wish).decks
  for part in [Part.reactor, :water_tanks, :pool] {
    angles = angles_of(part, decks)

    // No gap between them is more than a quarter of a turn wider than its even share.
    for at, angle in angles {
      next = angles.get(at + 1) else angles[0] + 360.0
      expect next - angle <= 360.0 / F64(angles.size) + 90.001
    }
  }
}

test "a small crew's tank isn't hung on the rim, where nothing could offset it" {
  vital = Part.all.filter(part => part.is_vital)
  station = grow(Design { population: 60, radius: 240, spin: 24, parts: vital })
  expect station.left_out.is_empty() and counterweight(station.decks) < 1.0
}

// A small crew is the hard case, since it has few rooms to offset the tank and the reactor.
test "a complete station is within 10 t of balance" (wish: Design, is_small: Bool) {
  population = if is_small { wish.population % 100 + 1 } else { wish.population }
  expect counterweight(complete_station(Design { ..wish, population, counts: Map() }).decks) < 10.0
}

test "a count can leave a complete station with no way to balance" {
  // The rim is full of light rooms, so the heavy ones are all in the hub. Trying every order of
  // those finds nothing better than this.
  wish = Design { population: 1, radius: 50, parts: [:canteens] }.with_count(:canteens, 32)
  station = complete_station(wish)
  expect station.rooms_built(:canteens) == 32 and "{off_balance(station.decks)}" == "13.4"
}

test "five pools in a row on the rim are balanced by the other rooms" {
  design = Design { population: each(420, 1200), seed: u16(each(0..10)) }
  expect not would_wobble(grow(keeping(design, :pool, :rim1, [1, 2, 3, 4, 5])).decks)
}

test "so is a city with all its pools and tanks on one side" {
  set_time_limit(2m)
  row = List.filled_by(20, at => at + 1)
  pools = keeping(Design { population: 2000, radius: 250, spin: 19 }, :pool, :rim1, row)
  expect not would_wobble(grow(keeping(pools, :water_tanks, :rim2, row)).decks)
}

test "a small crew's one kept room is balanced" {
  design = Design { population: each(1, 10, 25, 100), seed: u16(each(0..3)) }
  (part, deck) = each((Part.pool, DeckName.rim1), (:orchards, :rim3), (:reactor, :inner1))
  expect not would_wobble(grow(keeping(design, part, deck, [7])).decks)
}

test "a room changes its deck to offset one that's kept" {
  // The tank starts in the hub, and only balances the other from the far side of the rim.
  var plan = Assignment { decks: [Deck(80, 33), Deck(21, 33)] }
  plan.decks[0].keep(3, Room { part: :water_tanks })
  plan.decks[1].add(Room { part: :water_tanks })
  improve_balance(edit plan, :across_decks, 1)
  expect plan.decks[0].segments[18] == Room { part: :water_tanks }
}

test "a wheel that can't be balanced keeps its room in place, and would wobble" {
  station = grow(keeping(Design { population: 1, parts: [:pool, :docks] }, :pool, :rim1, [1]))

  // The dock, at 21 m, takes 52.5 t off the pool's 500.
  expect counterweight(station.decks).is_near(447.5, 0.01) and station.rooms_kept(:pool) == 1
}

test "if a wheel with chosen rooms would wobble, no trade would help" (seed: u16) {
  station = grow(sample_of_chosen_rooms(seed))
  if not would_wobble(station.decks) or keep_nothing(station.decks) { return }
  expect next_trade_on(station, :across_decks) is none
}
