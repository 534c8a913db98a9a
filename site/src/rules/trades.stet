// Finds the two segments whose trading places would help a wheel's balance most, if any would.
import ./assignment { Assignment }
import ./balance { arms_of, moment, tonnes }
import ./deck { Deck, Place }
import ./vector { Vector }

// Neighbors are tried first, since trading those does least harm to the even spacing.
pub fn best_trade_within_decks(decks: [Deck]) -> (Place, Place)? {
  for reach in [1, 3, decks[0].segments.size / 2] {
    if best_trade_within_reach(decks, reach) is some(trade) { return trade }
  }

  none
}

// Tries the segments that are on one deck, and at most `reach` apart.
fn best_trade_within_reach(decks: [Deck], reach: Size) -> (Place, Place)? {
  claim if result is some((one, other)) {
    one.is_in(decks) and other.is_in(decks) and one.deck == other.deck
  }

  before = moment(decks)

  // The margin keeps a rounding error from passing for an improvement.
  var best: (Place, Place)? = none, least = before.length() - 0.001
  for index, deck in decks {
    arms = arms_of(deck)
    for slot, segment in deck.segments {
      for step in 1..=reach {
        other_slot = (slot + step) % arms.size
        moved = tonnes(segment) - tonnes(deck.segments[other_slot])
        after = before.plus(arms[other_slot].minus(arms[slot]).times(moved)).length()
        if after < least {
          best = (Place { deck: index, slot }, Place { deck: index, slot: other_slot })
          least = after
        }
      }
    }
  }

  best
}

pub fn best_trade_across_decks(plan: Assignment) -> (Place, Place)? {
  claim if result is some((one, other)) { plan.can_trade(one, other) }

  (before, loads) = (moment(plan.decks), movable_loads(plan))

  // There are too few rooms for gains of under a thousandth ever to add up to a balance.
  var best: (Place, Place)? = none, least = before.length() * 0.999
  for one in loads {
    if one.tonnes == 0.0 { continue }
    for other in loads {
      moved = one.tonnes - other.tonnes
      if moved <= 0.0 { continue }
      after = before.plus(other.arm.minus(one.arm).times(moved)).length()
      if after < least and plan.can_trade(one.place, other.place) {
        (best, least) = ((one.place, other.place), after)
      }
    }
  }

  best
}

// A vacant segment is a load of no tonnes.
pub data Load { place: Place, arm: Vector, tonnes: F64 }

pub fn movable_loads(plan: Assignment) -> List<Load> {
  var loads = List<Load>()
  for index, deck in plan.decks {
    for slot, arm in arms_of(deck) {
      if deck.kept[slot] is not none { continue }
      loads.push(Load {
        place: Place { deck: index, slot },
        arm,
        tonnes: tonnes(deck.segments[slot]),
      })
    }
  }

  loads
}
