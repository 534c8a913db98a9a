// The rooms where people eat, learn, heal and play.
import ../drawing/paint {
  amber, bark, blue, cream, dark_leaf, glow, highlight, ink, leaf, night, orange, red, silver,
  slate, steel, teal, violet, white, wood,
}
import ../drawing/sketch { Sketch }
import ./furniture {
  bookcase, console, desk, gallery, ladder, lamp, porthole, pot_plant, railing, stool, upstairs,
}

pub fn canteen(edit room: Sketch) {
  for x in [78, 128] {
    lamp(edit room, x)
    desk(edit room, x - 10, 0, 20)
    for side in [-1, 1] {
      stool(edit room, x + 15 * side, 0)
      room.box(white, x + 5 * side - 2, 9, 4, 2)
    }
  }

  porthole(edit room, 103, 44)

  // The kitchen is a stall with a striped awning, under a sign in the shape of a bowl.
  room.box(cream, 6, 0, 44, 32)
  room.box(teal, 6, 0, 30, 10)
  for x in [9, 22] { room.box(steel, x, 10, 9, 6) }
  for stripe in 0..6 {
    room.box(if stripe % 2 == 0 { red } else { white }, 4 + stripe * 8, 29, 8, 10)
  }

  room.polygon(white, [(23, 44), (33, 44), (41, 54), (15, 54)])
  for x in [22, 28, 34] {
    room.line(cream, 1, [(x, 56), (x - 2, 60), (x + 1, 63), (x - 1, 67)])
  }
}

// Its patients sit, since anything that looked like a bed would spoil the count of beds.
pub fn clinic(edit room: Sketch) {
  gallery(edit room, 2, 158)
  ladder(edit room, 148, 46)
  for x in [8, 74] {
    stool(edit room, x + 16, 0)
    room.line(steel, 1, [(x + 4, 0), (x + 4, 27), (x + 9, 27), (x + 9, 16), (x + 15, 10)])
    room.box(red, x + 7, 20, 4, 6)
    console(edit room, x + 29, 0)
    room.box("#a9e0d8", x + 56, 3, 7, 32)
  }

  room.disc(leaf, 80, 56, 13)
  room.box(white, 77, 47, 6, 18)
  room.box(white, 71, 53, 18, 6)
  bookcase(edit room, 118, upstairs)

  // Upstairs are a scanner and its screen.
  room.disc(steel, 22, upstairs + 14, 14)
  room.disc(glow, 22, upstairs + 14, 8)
  console(edit room, 37, upstairs)
}

pub fn school(edit room: Sketch) {
  gallery(edit room, 2, 158)
  ladder(edit room, 148, 46)
  for x in 76..140 by 26 {
    desk(edit room, x - 12, 0, 10)
    stool(edit room, x + 3, 0)
  }

  // Today's lesson is on orbits.
  room.box(wood, 7, 10, 38, 22)
  room.box(dark_leaf, 9, 12, 34, 18)
  room.disc(white, 23, 21, 2)
  room.line(white, 1, [(13, 21), (18, 26), (32, 27), (39, 21), (32, 15), (18, 16), (13, 21)])

  for x in [6, 30, 54] { bookcase(edit room, x, upstairs) }
  for at, color in [orange, blue, red] {
    (x, y) = (104 + at * 15, 62 + at * 2)
    room.line(slate, 1, [(x, 74), (x, y)])
    room.disc(color, x, y, 5 - at)
  }

  pot_plant(edit room, 138, upstairs)
}

pub fn gym(edit room: Sketch) {
  room.box(wood, 2, 0, 156, 2)

  // From left to right are a climbing wall, a barbell and a basketball hoop.
  room.polygon(silver, [(2, 2), (42, 2), (42, 44), (56, 74), (2, 74)])
  for hold in 0..15 {
    room.disc([red, teal, violet][hold % 3], 8 + hold * 11 % 30, 10 + hold * 4, 2)
  }

  room.line(ink, 1, [(60, 24), (84, 24)])
  for x in [60, 80] { room.box(ink, x, 19, 4, 10) }
  lamp(edit room, 92)
  room.box(slate, 151, 2, 2, 46)
  room.box(white, 148, 38, 3, 18)
  room.polygon(white, [(140, 34), (145, 34), (147, 42), (138, 42)])
  room.box(red, 137, 42, 11, 1)
  room.disc(orange, 127, 48, 3)
}

pub fn theater(edit room: Sketch) {
  room.box(night, 6, 8, 68, 62)
  room.disc(cream, 46, 52, 6)
  room.disc(night, 49, 54, 5)
  room.polygon(red, [(2, 8), (10, 8), (9, 30), (24, 70), (2, 70)])
  room.polygon(red, [(78, 8), (70, 8), (71, 30), (56, 70), (78, 70)])
  room.box(amber, 2, 68, 76, 6)
  room.box(wood, 2, 0, 80, 8)
  room.polygon(highlight, [(22, 8), (58, 8), (128, 67)])
  room.disc(ink, 128, 68, 4)
  for row in 0..4 {
    (x, y) = (92 + row * 16, row * 7)
    room.box(ink, x, 0, 158 - x, y + 1)
    room.line(red, 2, [(x + 4, y + 4), (x + 12, y + 4), (x + 13, y + 13)])
  }
}

// Where gravity is this weak, a person with strapped-on wings can fly through the hoops.
pub fn flying_hall(edit room: Sketch) {
  for (x, y) in [(28, 56), (92, 24), (132, 60)] {
    for (across, radius) in [(-9, 4), (0, 7), (10, 5)] { room.disc(white, x + across, y, radius) }
  }

  for (x, y) in [(58, 46), (140, 28)] {
    room.line(bark, 1, [(x, 4), (x, y - 11)])
    room.line(amber, 2, [
      (x, y - 11),
      (x + 4, y - 6),
      (x + 4, y + 6),
      (x, y + 11),
      (x - 4, y + 6),
      (x - 4, y - 6),
      (x, y - 11),
    ])
  }

  for mat in 0..6 {
    room.box(if mat % 2 == 0 { blue } else { white }, 2 + mat * 26, 0, 26, 4)
  }
}
