import ./balance { would_wobble }
import ./deck { Deck, keep_nothing }
import ./design { Design, Room }
import ./hull { DeckName }
import ./parts { Part }
import ./samples { keeping, sample_of_chosen_rooms }
import ./station { grow }

test "five pools in a row on the rim are balanced by the other rooms" {
  design = Design { population: each(420, 1200), seed: u16(each(0..10)) }
  expect not would_wobble(grow(keeping(design, :pool, :rim1, [1, 2, 3, 4, 5])).decks)
}

test "so is a city with all its pools and tanks on one side" {
  set_time_limit(2m)
  row = List.filled_by(20, at => at + 1)
  pools = keeping(Design { population: 2000, radius: 250, spin: 19 }, :pool, :rim1, row)
  expect not would_wobble(grow(keeping(pools, :water_tanks, :rim2, row)).decks)
}

test "a small crew's one kept room is balanced" {
  design = Design { population: each(1, 10, 25, 100), seed: u16(each(0..3)) }
  (part, deck) = each((Part.pool, DeckName.rim1), (:orchards, :rim3), (:reactor, :inner1))
  expect not would_wobble(grow(keeping(design, part, deck, [7])).decks)
}

test "a room changes its deck to offset one that's kept" {
  // The tank starts in the hub, and only balances the other from the far side of the rim.
  var plan = Assignment { decks: [Deck(80, 33), Deck(21, 33)] }
  plan.decks[0].keep(3, Room { part: :water_tanks })
  plan.decks[1].add(Room { part: :water_tanks })
  trade_for_balance(edit plan, 5.0, 1)
  expect plan.decks[0].segments[18] == Room { part: :water_tanks }
}

test "a wheel that can't be balanced keeps its room in place, and would wobble" {
  station = grow(keeping(Design { population: 1, parts: [:pool, :docks] }, :pool, :rim1, [1]))

  // The dock, at 21 m, takes 52.5 t off the pool's 500.
  expect counterweight(station.decks).is_near(447.5, 0.01) and station.rooms_kept(:pool) == 1
}

test "if a wheel with chosen rooms would wobble, no trade would help" (seed: u16) {
  station = grow(sample_of_chosen_rooms(seed))
  if not would_wobble(station.decks) or keep_nothing(station.decks) { return }
  expect best_trade(Assignment { decks: station.decks, left_out: station.left_out }) is none
}
