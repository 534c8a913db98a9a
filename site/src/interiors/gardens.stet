// The rooms that are full of plants or water.
import ../drawing/paint {
  amber, bark, blue, cream, dark_leaf, highlight, leaf, light_leaf, orange, pink, red, silver,
  slate, violet, water, white, wood,
}
import ../drawing/sketch { Sketch }
import ./furniture { gallery, ladder, porthole, upstairs }

pub table Tree | shade: Literal | crown: Literal | fruit: Literal {
  apple        | dark_leaf      | leaf           | red
  citrus       | dark_leaf      | leaf           | orange
  cherry       | pink           | "#fbc4da"      | red
}

pub type Crop = lettuce | wheat | tomato

pub fn orchard(edit room: Sketch, kind: Tree) {
  for x in [14, 62, 110] { room.box(white, x, 71, 36, 3) }
  for x in 14..156 by 22 { room.disc("#a9dc92", x, 12, 11) }
  for (x, height) in [(28, 42), (80, 48), (132, 40)] { tree(edit room, x, height, kind) }
  room.box(bark, 2, 0, 156, 5)
  room.box(leaf, 2, 5, 156, 2)

  // A basket of fruit stands on one side, and a bench on the other.
  for x in [57, 60] { room.disc(kind.fruit, x, 12, 2) }
  room.polygon(wood, [(55, 7), (62, 7), (63, 12), (54, 12)])
  for x in [99, 113] { room.box(wood, x, 7, 2, 4) }
  room.box(wood, 97, 11, 20, 1)
}

fn tree(edit room: Sketch, x: Int, y: Int, kind: Tree) {
  room.polygon(bark, [(x - 3, 6), (x + 3, 6), (x + 1, y), (x - 1, y)])
  room.line(bark, 2, [(x - 10, y - 8), (x, y - 19), (x + 10, y - 8)])
  for side in [-11, 11] { room.disc(kind.shade, x + side, y, 11) }
  room.disc(kind.crown, x, y + 6, 13)
  for (across, up) in [(-15, -2), (-7, 9), (-4, -1), (4, 13), (7, 3), (15, -4)] {
    room.disc(kind.fruit, x + across, y + up, 2)
  }
}

pub fn farm(edit room: Sketch, kind: Crop) {
  gallery(edit room, 2, 158)
  ladder(edit room, 77, 46)
  for x in [6, 98] {
    for y in [1, 19, upstairs + 1, upstairs + 19] {
      room.box(violet, x + 2, y + 15, 52, 1)
      for along in 4..56 by 8 { crop(edit room, x + along, y + 3, kind) }
      room.box(white, x, y, 56, 3)
    }
  }
}

fn crop(edit room: Sketch, x: Int, y: Int, kind: Crop) {
  match kind {
    :lettuce => {
      room.disc(leaf, x, y + 3, 4)
      room.disc(light_leaf, x, y + 4, 2)
    }
    :wheat => room.polygon("#d99a22", [
      (x - 2, y),
      (x + 2, y),
      (x + 4, y + 9),
      (x + 1, y + 6),
      (x, y + 11),
      (x - 1, y + 6),
      (x - 4, y + 9),
    ])
    :tomato => {
      room.polygon(dark_leaf, [(x - 2, y), (x + 2, y), (x + 4, y + 6), (x, y + 11), (x - 4, y + 6)])
      room.disc(red, x + 1, y + 4, 2)
    }
  }
}

pub fn pool(edit room: Sketch) {
  for x in [58, 80, 102] { porthole(edit room, x, 54) }
  room.box(white, 2, 0, 156, 24)
  room.polygon(water, [(26, 24), (26, 3), (76, 3), (110, 12), (128, 12), (128, 24)])
  for (x, y) in [(34, 9), (52, 15), (70, 8), (92, 16)] {
    room.line(highlight, 1, [(x, y), (x + 3, y + 1), (x + 6, y), (x + 9, y + 1)])
  }

  // The deep end has a diving board, and the shallow end a ball and a palm.
  ladder(edit room, 9, 44)
  room.box(blue, 8, 42, 30, 2)
  room.disc(red, 101, 27, 3)
  room.disc(cream, 101, 27, 1)
  room.line(wood, 2, [(149, 25), (149, 40), (145, 55)])
  for (x, y) in [(130, 50), (133, 63), (147, 68), (157, 61), (157, 49)] {
    room.polygon(dark_leaf, [(145, 54), (x, y), ((x + 145) / 2 - 2, (y + 54) / 2 + 6)])
  }
}

pub fn water_tanks(edit room: Sketch) {
  room.line(slate, 3, [(4, 69), (146, 69), (146, 14)])
  for (x, level) in [(8, 44), (50, 32), (92, 48)] {
    room.box(slate, x + 16, 62, 4, 7)
    room.box(slate, x + 4, 0, 28, 4)
    room.polygon(silver, [(x, 4), (x + 36, 4), (x + 36, 58), (x + 30, 64), (x + 6, 64), (x, 58)])
    room.box(water, x + 3, 7, 30, level)
    room.box(highlight, x + 6, 10, 3, level - 6)
    for y in [22, 44] { room.box(slate, x, y, 36, 1) }
  }

  room.disc(red, 146, 40, 4)
  room.disc(silver, 146, 40, 2)
  room.box(amber, 141, 0, 14, 14)
  room.disc(slate, 148, 7, 4)
}
