// Things that are found in more than one kind of room. Each is placed by the point where it stands.
import ../drawing/geometry { ceiling }
import ../drawing/paint {
  amber, bark, blue, cream, dark_leaf, glow, highlight, ink, leaf, night, red, silver, slate, teal,
  violet, white, wood,
}
import ../drawing/sketch { Sketch }

// The height of a room's upper floor, if it has one.
pub const upstairs = 38

pub fn gallery(edit room: Sketch, from: Int, to: Int) {
  room.box(slate, from, upstairs - 2, to - from, 2)
}

pub fn railing(edit room: Sketch, from: Int, to: Int) {
  room.line(slate, 1, [(from, upstairs + 9), (to, upstairs + 9)])
  for x in from..=to by 10 { room.box(slate, x, upstairs, 1, 9) }
}

pub fn ladder(edit room: Sketch, x: Int, height: Int) {
  for rail in [x, x + 6] { room.box(slate, rail, 0, 1, height) }
  for y in 3..height by 4 { room.box(slate, x + 1, y, 5, 1) }
}

pub fn porthole(edit room: Sketch, x: Int, y: Int) {
  room.disc(white, x, y, 7)
  room.disc(night, x, y, 6)
  room.box(silver, x - 3, y + 1, 1, 1)
  room.box(silver, x + 2, y - 2, 1, 1)
}

pub fn lamp(edit room: Sketch, x: Int) {
  room.polygon(highlight, [(x - 3, 62), (x + 3, 62), (x + 12, upstairs), (x - 12, upstairs)])
  room.line(ink, 1, [(x, ceiling), (x, 66)])
  room.disc(cream, x, 62, 2)
  room.polygon(teal, [(x - 5, 62), (x + 5, 62), (x + 2, 66), (x - 2, 66)])
}

pub fn pot_plant(edit room: Sketch, x: Int, y: Int) {
  room.disc(dark_leaf, x - 2, y + 8, 3)
  room.disc(leaf, x + 2, y + 9, 3)
  room.disc(leaf, x - 1, y + 13, 3)
  room.polygon(red, [(x - 2, y), (x + 2, y), (x + 3, y + 5), (x - 3, y + 5)])
}

pub fn desk(edit room: Sketch, x: Int, y: Int, width: Int) {
  for leg in [x + 1, x + width - 2] { room.box(bark, leg, y, 1, 7) }
  room.box(bark, x, y + 7, width, 2)
}

pub fn stool(edit room: Sketch, x: Int, y: Int) {
  room.box(slate, x - 1, y, 2, 4)
  room.box(slate, x - 3, y + 4, 6, 1)
}

pub fn console(edit room: Sketch, x: Int, y: Int) {
  room.box(slate, x, y, 14, 9)
  room.box(ink, x + 1, y + 10, 12, 9)
  room.line(glow, 1, [(x + 3, y + 13), (x + 6, y + 17), (x + 8, y + 12), (x + 11, y + 15)])
  room.box(amber, x + 2, y + 5, 3, 2)
}

pub fn crate(edit room: Sketch, x: Int, y: Int, color: Literal) {
  room.box(color, x, y, 11, 10)
  room.line(highlight, 1, [
    (x + 2, y + 2),
    (x + 9, y + 8),
    (x + 2, y + 8),
    (x + 9, y + 2),
    (x + 2, y + 2),
  ])
}

pub fn bookcase(edit room: Sketch, x: Int, y: Int) {
  spines = [red, teal, amber, blue, violet]
  room.box(wood, x, y, 22, 28)
  for shelf in 0..3 {
    room.box(bark, x + 1, y + 2 + shelf * 9, 20, 7)
    for book in 0..6 {
      mix = book * 2 + shelf * 3 + x
      room.box(spines[mix % 5], x + 2 + book * 3, y + 2 + shelf * 9, 2, 4 + mix % 3)
    }
  }
}
