// A bedroom has two floors of bunks. The beds aren't in its sketch, since their number varies.
import ../drawing/paint { highlight }
import ../drawing/sketch { Point, Sketch }
import ../rules/design { beds_in_a_bedroom }
import ./furniture { gallery, ladder, porthole, pot_plant, upstairs }

pub fn furnish(edit room: Sketch) {
  for x in [3, 97] { room.box(highlight, x, 0, 60, 74) }
  gallery(edit room, 2, 158)
  ladder(edit room, 65, 46)
  for y in [24, upstairs + 24] { porthole(edit room, 83, y) }
  pot_plant(edit room, 92, upstairs)
}

// Where the middle of a bed's frame stands. Each lower bunk comes before the one that's on top.
pub fn bunk(index: Int) -> Point {
  require 0 <= index < beds_in_a_bedroom

  ([18, 48, 112, 142][index / 2 % 4], index / 8 * upstairs + index % 2 * 15)
}

test "no bed hides another" {
  (later, earlier) = (each(0..16), each(0..16))
  ((x, y), (other_x, other_y)) = (bunk(later), bunk(earlier))
  expect later == earlier or (x - other_x).abs() >= 26 or (y - other_y).abs() >= 15
}
