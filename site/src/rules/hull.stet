// Where the decks are. A station has a rim, a hub, and an inner ring if there's space for one.
import ./deck { deck_height }
import ./design { Radius }
import ./gravity { Meters }

pub table Wheel | label: Str {
  rim           | "Rim"
  inner_ring    | "Inner"
  hub           | "Hub"
}

// The levels of a wheel are numbered inward, from 1.
pub data Level { wheel: Wheel, number: Int, radius: Meters }

// This is the least radius that has eight segments.
pub const hub_radius = 21

// Lists the levels from the outside in.
pub fn levels(radius: Radius) -> List<Level> {
  claim result.size >= 3 and result[0].radius == radius
  claim every level in result { level.radius >= 21 }
  claim every inner, level in result {
    every outer in 0..inner { level.radius + 8 <= result[outer].radius }
  }

  rim_decks = min(radius / 25, 4)
  stack(:rim, radius, rim_decks)
    + stack(:inner_ring, radius * 55 / 100, rim_decks - 2)
    + stack(:hub, hub_radius, 1)
}

fn stack(wheel: Wheel, radius: Int, count: Int) -> List<Level> {
  List.filled_by(count, index => Level {
    wheel,
    number: index + 1,
    radius: radius - index * deck_height,
  })
}

pub fn Level.name(self) -> Text {
  if @wheel == :hub { "Hub" } else { "{@wheel.label} {@number}" }
}

expect levels(50).map(level => level.radius) == [50, 42, 21]
expect levels(100).map(level => level.radius) == [100, 92, 84, 76, 55, 47, 21]
expect levels(80).map(level => level.name()) == ["Rim 1", "Rim 2", "Rim 3", "Inner 1", "Hub"]

test "no deck cuts into the one below it" {
  all = levels(each(50..=250))
  for at in 1..all.size { expect all[at].radius <= all[at - 1].radius - deck_height }
}
