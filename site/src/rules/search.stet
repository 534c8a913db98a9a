// Searches for a better balance. It makes the trade that helps most, until none does. That can get
// stuck, so it then scrambles the wheel and tries again, and keeps the best of its tries.
import random
import ./assignment { Assignment }
import ./balance { counterweight }
import ./deck { Deck, Place, are_rearranged_within_decks, keep_nothing }
import ./spacing { even_slots, has_clump }
import ./trades { best_trade_across_decks, best_trade_within_decks, movable_loads }

// How far a room may move. `within_decks` is for a layout with nothing kept, and also spreads the
// heavy rooms round the wheel. `across_decks` is for offsetting kept rooms, and may bunch them.
pub table Scope | most_trades: Int {
  within_decks  | 400
  across_decks  | 600
}

// No trade is looked for once the wheel is this near balance.
const close_enough_tonnes = 0.4
const most_retries = 30

// Within decks, heavy rooms may be bunched only if that saves more than this many tonnes. Bunching
// is also the only reason for more than a few retries.
const clump_tonnes = 5.0
const a_few_retries = 5

// Across decks, a wheel is retried while it's between these two. One that's stuck by more than any
// one room weighs is past help, and is the slowest to retry.
const good_enough_tonnes = 5.0
const hopeless_tonnes = 1000.0

const trades_in_a_shake = 6

pub fn improve_balance(edit plan: Assignment, scope: Scope, seed: Int) {
  proved require scope.suits(plan)
  claim scope.allows(plan, old plan)
  claim never panics

  var rng = random.new(seed)

  // A fresh layout has yet to be spread round the wheel. A plan with kept rooms is tried as it is.
  if scope == :within_decks { scramble(edit plan, scope, edit rng) }
  trade_while_it_helps(edit plan, scope)
  for retries in 0..most_retries {
    invariant scope.allows(plan, old plan)

    if not scope.is_worth_retrying(plan.decks, retries) { break }
    var rival = copy plan
    scramble(edit rival, scope, edit rng)
    trade_while_it_helps(edit rival, scope)
    if scope.fault(rival.decks) < scope.fault(plan.decks) { plan = rival }
  }
}

spec fn Scope.suits(self, plan: Assignment) -> Bool {
  not plan.decks.is_empty()
    and plan.wastes_no_space()
    and (self == :across_decks or keep_nothing(plan.decks))
}

spec fn Scope.allows(self, plan: Assignment, earlier: Assignment) -> Bool {
  plan.is_rearranged_across_decks(earlier)
    and (self == :across_decks or are_rearranged_within_decks(plan.decks, earlier.decks))
}

// What the search tries to lessen, in tonnes.
fn Scope.fault(self, decks: [Deck]) -> F64 {
  counterweight(decks) + if self == :within_decks and has_clump(decks) { clump_tonnes } else { 0.0 }
}

fn Scope.is_worth_retrying(self, decks: [Deck], retries: Int) -> Bool {
  match self {
    :within_decks =>
      @fault(decks) > close_enough_tonnes and (retries < a_few_retries or has_clump(decks))
    :across_decks => good_enough_tonnes < @fault(decks) < hopeless_tonnes
  }
}

fn trade_while_it_helps(edit plan: Assignment, scope: Scope) {
  proved require scope.suits(plan)
  claim scope.allows(plan, old plan)
  claim never panics

  for _ in 0..scope.most_trades {
    (one, other) = next_trade(plan, scope) else break
    plan.trade(one, other)
  }
}

fn next_trade(plan: Assignment, scope: Scope) -> (Place, Place)? {
  proved require scope.suits(plan)
  claim if result is some((one, other)) {
    plan.can_trade(one, other) and (scope == :across_decks or one.deck == other.deck)
  }

  if counterweight(plan.decks) <= close_enough_tonnes { return none }
  match scope {
    :within_decks => best_trade_within_decks(plan.decks)
    :across_decks => best_trade_across_decks(plan)
  }
}

fn scramble(edit plan: Assignment, scope: Scope, edit rng: random.Rng) {
  proved require scope.suits(plan)
  claim scope.allows(plan, old plan)
  claim never panics

  match scope {
    :within_decks => spread_evenly(edit plan.decks, edit rng)
    :across_decks => shake(edit plan, edit rng)
  }
}

fn spread_evenly(edit decks: List<Deck>, edit rng: random.Rng) {
  proved require keep_nothing(decks)
  claim are_rearranged_within_decks(decks, old decks)
  claim never panics

  slots = even_slots(decks, edit rng)
  for at in 0..decks.size { decks[at].sort_by(slots[at]) }
}

fn shake(edit plan: Assignment, edit rng: random.Rng) {
  claim plan.is_rearranged_across_decks(old plan)
  claim never panics

  for _ in 0..trades_in_a_shake {
    invariant plan.is_rearranged_across_decks(old plan)

    loads = movable_loads(plan)
    one = rng.choice(loads.filter(load => load.tonnes > 0.0)) else return
    other = rng.choice(loads.filter(load => plan.can_trade(one.place, load.place))) else continue
    plan.trade(one.place, other.place)
  }
}
