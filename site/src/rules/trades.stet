// Balances a wheel round its kept rooms. Any two segments that aren't kept may trade
// what's in them, even across decks, and even if that bunches heavy rooms.
import random
import ./assignment { Assignment }
import ./balance { arms_of, close_enough, counterweight, moment, tonnes }
import ./deck { Place }
import ./vector { Vector }

const most_trades = 600
const most_retries = 30
const trades_in_a_shake = 6

// A wheel that's stuck by more than any one room weighs is past help, and is the slowest to retry.
const hopeless_tonnes = 1000.0

// The search can get stuck short of its `goal`, in tonnes, so this shakes the wheel and tries
// again.
pub fn trade_for_balance(edit plan: Assignment, goal: F64, seed: Int) {
  proved require not plan.decks.is_empty()
  claim plan.is_rearranged_across_decks(old plan)
  claim never panics

  var rng = random.new(seed)
  trade_while_it_helps(edit plan)
  for _ in 0..most_retries {
    if not goal < counterweight(plan.decks) < hopeless_tonnes { break }
    var rival = copy plan
    shake(edit rival, edit rng)
    trade_while_it_helps(edit rival)
    if counterweight(rival.decks) < counterweight(plan.decks) { plan = rival }
  }
}

fn shake(edit plan: Assignment, edit rng: random.Rng) {
  proved require not plan.decks.is_empty()
  claim plan.is_rearranged_across_decks(old plan)
  claim never panics

  for _ in 0..trades_in_a_shake {
    invariant plan.is_rearranged_across_decks(old plan)

    loads = movable_loads(plan)
    one = rng.choice(loads.filter(load => load.tonnes > 0.0)) else return
    other = rng.choice(loads.filter(load => plan.can_trade(one.place, load.place))) else continue
    plan.trade(one.place, other.place)
  }
}

fn trade_while_it_helps(edit plan: Assignment) {
  proved require not plan.decks.is_empty()
  claim plan.is_rearranged_across_decks(old plan)
  claim never panics

  for _ in 0..most_trades {
    if counterweight(plan.decks) <= close_enough { break }
    (one, other) = best_trade(plan) else break
    plan.trade(one, other)
  }
}

fn best_trade(plan: Assignment) -> (Place, Place)? {
  claim if result is some((one, other)) { plan.can_trade(one, other) }

  (before, loads) = (moment(plan.decks), movable_loads(plan))

  // There are too few rooms for gains of under a thousandth ever to add up to a balance.
  var best: (Place, Place)? = none, least = before.length() * 0.999
  for one in loads {
    if one.tonnes == 0.0 { continue }
    for other in loads {
      moved = one.tonnes - other.tonnes
      if moved <= 0.0 { continue }
      after = before.plus(other.arm.minus(one.arm).times(moved)).length()
      if after < least and plan.can_trade(one.place, other.place) {
        (best, least) = ((one.place, other.place), after)
      }
    }
  }

  best
}

// A vacant segment is a load of no tonnes.
type Load { place: Place, arm: Vector, tonnes: F64 }

fn movable_loads(plan: Assignment) -> List<Load> {
  var loads = List<Load>()
  for index, deck in plan.decks {
    for slot, arm in arms_of(deck) {
      if deck.kept[slot] is not none { continue }
      loads.push(Load {
        place: Place { deck: index, slot },
        arm,
        tonnes: tonnes(deck.segments[slot]),
      })
    }
  }

  loads
}
