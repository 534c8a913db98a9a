// Arranges each deck's rooms round the wheel so that it turns without a wobble. No room changes
// its deck here, so this can't break a rule about gravity.
import random
import ./deck { Deck, Place, are_rearranged_within_decks, keep_nothing }
import ./design { Room }
import ./spacing { even_slots, has_clump }
import ./vector { Vector }

// The search stops once a counterweight of this many tonnes, at the rim, would true the wheel.
pub const close_enough = 0.4
const most_swaps = 400
const most_retries = 5
const most_retries_for_a_clump = 30

// Heavy rooms may be bunched together only if that saves more than this many tonnes.
const clump_tonnes = 5.0

// A search by swaps can get stuck short of its goal, or undo the spread of the heavy rooms, so this
// keeps the best of a few.
pub fn arrange(edit decks: List<Deck>, seed: Int) {
  proved require not decks.is_empty() and keep_nothing(decks)
  claim are_rearranged_within_decks(decks, old decks)
  claim never panics

  var rng = random.new(seed)
  spread_and_trim(edit decks, edit rng)
  for retry in 0..most_retries_for_a_clump {
    if fault(decks) <= close_enough or (retry >= most_retries and not has_clump(decks)) { break }
    var rival = copy decks
    spread_and_trim(edit rival, edit rng)
    if fault(rival) < fault(decks) { decks = rival }
  }
}

fn fault(decks: [Deck]) -> F64 {
  counterweight(decks) + if has_clump(decks) { clump_tonnes } else { 0.0 }
}

fn spread_and_trim(edit decks: List<Deck>, edit rng: random.Rng) {
  proved require not decks.is_empty() and keep_nothing(decks)
  claim are_rearranged_within_decks(decks, old decks)
  claim never panics

  slots = even_slots(decks, edit rng)
  for at in 0..decks.size { decks[at].sort_by(slots[at]) }

  for _ in 0..most_swaps {
    swap = next_swap(decks) else break
    decks[swap.deck].swap(swap.slot, swap.other_slot)
  }
}

// The weight, in tonnes, that would bring the center of mass onto the axle if it hung at the rim.
pub fn counterweight(decks: [Deck]) -> F64 { moment(decks).length() / F64(decks[0].radius) }

pub type Tonnes = Decimal(1)

// The counterweight as the page shows it. The wheel is judged by this, so the two can't disagree.
pub fn off_balance(decks: [Deck]) -> Tonnes {
  Tonnes.read(counterweight(decks).to_fixed(1)) else panic("a counterweight is a finite number")
}

pub fn would_wobble(decks: [Deck]) -> Bool { off_balance(decks) > 10.0 }

type Swap { deck: Int, slot: Int, other_slot: Int }

// Neighbors are tried first, since trading those does least harm to the even spacing.
fn next_swap(decks: [Deck]) -> Swap? {
  if counterweight(decks) <= close_enough { return none }
  for reach in [1, 3, decks[0].segments.size / 2] {
    if best_swap(decks, reach) is some(swap) { return swap }
  }

  none
}

// Of the swaps between segments at most `reach` apart, finds the one that helps most, if any does.
fn best_swap(decks: [Deck], reach: Size) -> Swap? {
  claim if result is some(swap) {
    Place { deck: swap.deck, slot: swap.slot }.is_in(decks)
      and Place { deck: swap.deck, slot: swap.other_slot }.is_in(decks)
  }

  before = moment(decks)

  // The margin keeps a rounding error from passing for an improvement.
  var best: Swap? = none, least = before.length() - 0.001
  for index, deck in decks {
    arms = arms_of(deck)
    for slot, segment in deck.segments {
      for step in 1..=reach {
        other_slot = (slot + step) % arms.size
        moved = tonnes(segment) - tonnes(deck.segments[other_slot])
        after = before.plus(arms[other_slot].minus(arms[slot]).times(moved)).length()
        if after < least {
          (best, least) = (Swap { deck: index, slot, other_slot }, after)
        }
      }
    }
  }

  best
}

// The sum of each room's mass times its position, in tonne-meters.
pub fn moment(decks: [Deck]) -> Vector {
  var total = Vector {}
  for deck in decks {
    for slot, arm in arms_of(deck) { total = total.plus(arm.times(tonnes(deck.segments[slot]))) }
  }

  total
}

// Where the middle of each segment's floor is, from the axle.
pub fn arms_of(deck: Deck) -> List<Vector> {
  List.filled_by(deck.segments.size, slot => Vector.polar(F64(deck.radius), deck.angle_of(slot)))
}

pub fn tonnes(segment: Room?) -> F64 { F64(segment?.part.tonnes else 0) }
