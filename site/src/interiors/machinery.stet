// The rooms that keep the station running.
import ../drawing/paint {
  amber, blue, cream, dark_leaf, glow, highlight, ink, leaf, night, orange, red, shadow, silver,
  slate, steel, teal, water, white, wood,
}
import ../drawing/sketch { Sketch }
import ./furniture { console, crate, desk, gallery, ladder, railing, upstairs }

// Algae in glass columns freshen the air, and a fan sends it round.
pub fn air_works(edit room: Sketch) {
  room.line(slate, 4, [(4, 68), (116, 68), (116, 60)])
  for x in 8..80 by 18 {
    room.box(slate, x, 0, 13, 66)
    room.box(leaf, x + 1, 7, 11, 53)
    for y in 12..54 by 9 { room.disc(highlight, x + 4 + (x + y) % 5, y + x % 4, 2) }
  }

  (x, y) = (116, 42)
  room.disc(silver, x, y, 21)
  room.disc(ink, x, y, 18)
  for (across, up) in [(1, 0), (0, 1), (-1, 0), (0, -1)] {
    tip = (x + 16 * across, y + 16 * up)
    room.polygon(steel, [(x, y), tip, (x + 11 * (across - up), y + 11 * (across + up))])
  }

  room.disc(amber, x, y, 4)
  console(edit room, 141, 0)
}

pub fn reactor(edit room: Sketch) {
  for y in [30, 46] { room.line(steel, 5, [(3, y), (157, y)]) }
  for x in [22, 132] { room.box(slate, x, 25, 6, 26) }
  room.box(slate, 68, 56, 24, 18)
  room.polygon(slate, [(46, 0), (114, 0), (100, 22), (60, 22)])
  for (color, radius) in core_rings { room.disc(color, 80, 38, radius) }
  for x in 48..110 by 8 {
    room.polygon(amber, [(x, 0), (x + 4, 0), (x + 7, 4), (x + 3, 4)])
  }

  console(edit room, 6, 0)
  console(edit room, 140, 0)
}

const core_rings: List<(Literal, Int)> = [
  (ink, 29),
  (silver, 26),
  (night, 22),
  (blue, 18),
  (water, 14),
  (glow, 10),
  (white, 5),
]

pub fn dock(edit room: Sketch) {
  room.box(night, 30, 52, 100, 22)
  for x in 30..130 by 10 { room.box(amber, x + 2, 50, 5, 2) }

  // A shuttle stands on its legs, under the open hatch.
  for x in [54, 102] { room.line(ink, 2, [(x - 5, 0), (x, 16), (x + 5, 0)]) }
  room.polygon(ink, [(28, 17), (38, 20), (38, 30), (28, 33)])
  room.polygon(red, [(38, 34), (58, 34), (42, 49), (34, 49)])
  room.polygon(white, [(36, 14), (114, 14), (128, 19), (124, 26), (106, 36), (36, 36)])
  room.polygon(night, [(104, 27), (119, 27), (107, 33), (104, 33)])
  room.polygon(red, [(44, 20), (96, 20), (56, 10), (42, 10)])
  for x in 62..100 by 11 { room.disc(blue, x, 28, 2) }

  crate(edit room, 5, 0, orange)
  crate(edit room, 5, 10, teal)
  crate(edit room, 145, 0, wood)
}

pub fn workshop(edit room: Sketch) {
  gallery(edit room, 2, 72)
  ladder(edit room, 64, 46)
  for x in [5, 17] { crate(edit room, x, upstairs, wood) }
  crate(edit room, 11, upstairs + 10, teal)
  railing(edit room, 3, 63)

  // Tools hang over a bench.
  room.box(shadow, 7, 14, 38, 16)
  for x in 10..44 by 6 { room.box(ink, x, 18 + x % 4, 2, 9 - x % 4) }
  desk(edit room, 6, 0, 40)

  // A robot arm is welding a satellite that hangs from the crane.
  room.box(amber, 76, 68, 80, 3)
  room.line(ink, 1, [(110, 68), (110, 50)])
  for x in [80, 91, 120, 131] { room.box(blue, x, 40, 10, 9) }
  room.box(silver, 102, 35, 17, 18)
  room.disc(slate, 110, 44, 4)
  room.line(orange, 4, [(142, 4), (148, 22), (122, 29)])
  room.box(ink, 134, 0, 16, 5)
  room.disc(ink, 148, 22, 3)
  room.disc(cream, 118, 32, 3)
}

pub fn observatory(edit room: Sketch) {
  room.polygon(silver, [(8, 12), (152, 12), (152, 52), (128, 72), (32, 72), (8, 52)])
  room.polygon(night, [(10, 14), (150, 14), (150, 51), (127, 70), (33, 70), (10, 51)])
  for star in 0..22 {
    room.disc(silver, 24 + star * 47 % 114, 20 + star * star * 7 % 41, 1)
  }

  room.disc(amber, 38, 46, 7)
  room.line(cream, 1, [(23, 43), (53, 49)])

  room.line(steel, 2, [(68, 0), (80, 28), (92, 0)])
  room.line(steel, 3, [(52, 17), (66, 24)])
  room.line(white, 10, [(64, 23), (114, 50)])
  room.disc(red, 80, 30, 3)
  console(edit room, 134, 0)
}
