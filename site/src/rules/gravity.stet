// The physics of a spinning wheel. It's done in whole numbers, so that the gravity that the page
// prints is the very number that decides where a room may go.

// A distance from the axle, in meters.
pub type Meters = Int where 0 <= it <= 250

// A rate of spin, in tenths of a turn a minute.
pub type Spin = Int where 0 <= it <= fastest_spin

// A strength of gravity, in hundredths of Earth's.
pub type Gravity = Int where it >= 0

pub const fastest_spin = 60

// This is (2π / 600)² / 9.80665 × 100, in billionths, which turns ω²r into the units above.
const pull = 1_118_244
const billion = 1_000_000_000

pub fn gravity_at(radius: Meters, spin: Spin) -> Gravity {
  // The result is ω²r, to the nearest hundredth of a g.
  claim (result * 1_000_000_000 - 1_118_244 * spin * spin * radius).abs() <= 500_000_000

  (pull * spin * spin * radius + billion / 2) / billion
}

pub fn turns_a_minute(spin: Spin) -> F64 { F64(spin) / 10.0 }

// Returns none if the wheel stands still.
pub fn seconds_a_turn(spin: Spin) -> F64? {
  if spin == 0 { none } else { 60.0 / turns_a_minute(spin) }
}
