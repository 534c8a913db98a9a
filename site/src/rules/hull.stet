// Where the decks are. A station has a rim, a hub, and an inner ring if there's space for one.
import ./deck { deck_height }
import ./design { Radius }
import ./gravity { Meters }

pub type Wheel = rim | inner_ring | hub

// Every deck that a station can have, from the outside in.
pub table DeckName | label: Str | wheel: Wheel {
  rim1             | "Rim 1"    | :rim
  rim2             | "Rim 2"    | :rim
  rim3             | "Rim 3"    | :rim
  rim4             | "Rim 4"    | :rim
  inner1           | "Inner 1"  | :inner_ring
  inner2           | "Inner 2"  | :inner_ring
  hub              | "Hub"      | :hub
}

pub data Level { name: DeckName, radius: Meters }

// A segment as the person knows it. Unlike a Place, it means the same on a ring of any size, which
// may not have it.
pub data Site { deck: DeckName, segment: Int } where segment >= 1

// Sites are in order from the rim inward, and then by their numbers.
pub fn Site.rank(self) -> (Int, Int) { (Int(@deck), @segment) }

pub fn Level.site(self, slot: Size) -> Site { Site { deck: @name, segment: slot + 1 } }

// This is the least radius that has eight segments.
pub const hub_radius = 21

// Lists the levels from the outside in.
pub fn levels(radius: Radius) -> List<Level> {
  claim result.size >= 3 and result[0].radius == radius
  claim every level in result { level.radius >= 21 }
  claim every inner, level in result {
    every outer in 0..inner {
      level.radius + 8 <= result[outer].radius and Int(result[outer].name) < Int(level.name)
    }
  }

  rim_decks = min(radius / 25, 4)
  stack(:rim1, radius, rim_decks)
    + stack(:inner1, radius * 55 / 100, rim_decks - 2)
    + stack(:hub, hub_radius, 1)
}

fn stack(outermost: DeckName, radius: Int, count: Int) -> List<Level> {
  List.filled_by(count, index => Level {
    name: DeckName.all[Int(outermost) + index],
    radius: radius - index * deck_height,
  })
}

expect levels(50).map(level => level.radius) == [50, 42, 21]
expect levels(100).map(level => level.radius) == [100, 92, 84, 76, 55, 47, 21]
expect levels(80).map(level => level.name.label) == ["Rim 1", "Rim 2", "Rim 3", "Inner 1", "Hub"]

test "no deck cuts into the one below it" {
  all = levels(each(50..=250))
  for at in 1..all.size { expect all[at].radius <= all[at - 1].radius - deck_height }
}
