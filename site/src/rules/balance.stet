// Measures how far a wheel is off balance.
import ./deck { Deck }
import ./design { Room }
import ./vector { Vector }

// The weight, in tonnes, that would bring the center of mass onto the axle if it hung at the rim.
pub fn counterweight(decks: [Deck]) -> F64 { moment(decks).length() / F64(decks[0].radius) }

pub type Tonnes = Decimal(1)

// The counterweight as the page shows it.
pub fn off_balance(decks: [Deck]) -> Tonnes {
  Tonnes.read(counterweight(decks).to_fixed(1)) else panic("a counterweight is a finite number")
}

const wobble_tonnes = 10

// The report goes by the rounded figure, so that its verdict can't disagree with what it shows.
pub fn would_wobble(decks: [Deck]) -> Bool { off_balance(decks) > Tonnes.units(10 * wobble_tonnes) }

// The planner goes by the exact figure. So it does rebalance a wheel that's 10.04 t off, though the
// report would call that balanced. Rounding here would move the rooms of links that people have.
pub fn needs_rebalancing(decks: [Deck]) -> Bool { counterweight(decks) > F64(wobble_tonnes) }

// The sum of each room's mass times its position, in tonne-meters.
pub fn moment(decks: [Deck]) -> Vector {
  var total = Vector {}
  for deck in decks {
    for slot, arm in arms_of(deck) { total = total.plus(arm.times(tonnes(deck.segments[slot]))) }
  }

  total
}

// Where the middle of each segment's floor is, from the axle.
pub fn arms_of(deck: Deck) -> List<Vector> {
  List.filled_by(deck.segments.size, slot => Vector.polar(F64(deck.radius), deck.angle_of(slot)))
}

pub fn tonnes(segment: Room?) -> F64 { F64(segment?.part.tonnes else 0) }
