import ./gravity { Meters }
import ./samples { hub_with }

// Reactors of 800 t that are 45° apart pull like 2 × 800 × cos 22.5° tonnes.
expect counterweight(hub_with([:reactor, :reactor])).is_near(1478.2, 0.1)
expect counterweight(hub_with([])) == 0.0

// An observatory of 70 t, at 33 m, pulls like 10, 10.04 and 10.09 t at rims of 231, 230 and 229 m.
fn with_one_observatory(rim: Meters) -> List<Deck> {
  var decks: List<Deck> = [Deck(rim, 0), Deck(33, 0)]
  decks[1].add(Room { part: :observatory })
  decks
}

test "the wheel is judged by the figure that's shown, and 10.0 t is balanced" {
  (rim, shown, wobbles) = each((231, "10.0", false), (230, "10.0", false), (229, "10.1", true))
  decks = with_one_observatory(rim)
  expect "{off_balance(decks)}" == shown and would_wobble(decks) == wobbles
}

test "but it's rebalanced by the exact figure" {
  (rim, is_rebalanced) = each((231, false), (230, true), (229, true))
  expect needs_rebalancing(with_one_observatory(rim)) == is_rebalanced
}
