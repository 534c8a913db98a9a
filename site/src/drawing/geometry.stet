// The drawing is to scale. Its unit is the decimeter, and its origin is the axle.
import ../rules/deck { Deck, deck_height, room_length }
import ../rules/vector { Vector }

pub const units_a_meter = 10

// A room is drawn flat in a box of this size, with y going up from the floor, and then bent to fit
// its deck. Above the ceiling is the slab that carries the next deck.
pub const span = room_length * units_a_meter
pub const ceiling = deck_height * units_a_meter - 6

// The distance from the axle to the edge of the picture.
pub fn reach(radius: Int) -> Int { radius * units_a_meter * 106 / 100 + 50 }

// The shape of one segment of a deck.
pub data Curve { radius: F64, degrees: F64 }

pub fn Curve.of(deck: Deck) -> Curve {
  Curve { radius: F64(deck.radius * units_a_meter), degrees: deck.angle_of(1) }
}

// The angle from the middle of a room to the point that's `x` along it.
pub fn Curve.angle_at(self, x: F64) -> F64 { (0.5 - x / F64(span)) * @degrees }

// Where a point of a flat room goes, when that room is at the bottom of the wheel.
pub fn Curve.bend(self, x: F64, y: F64) -> Vector { Vector.polar(@radius - y, @angle_at(x)) }

// The transform that stands a small figure upright at a point of a room.
pub fn Curve.stand(self, point: (Int, Int)) -> Text {
  (x, y) = point
  "rotate({@angle_at(F64(x)).to_fixed(2)}) translate(0 {@radius - F64(y)})"
}

// The same for a piece of furniture, which has to narrow as the room does toward the axle.
pub fn Curve.fit(self, point: (Int, Int)) -> Text {
  width_there = (@radius - F64(point.1)) * @degrees.to_radians()
  "{@stand(point)} scale({(width_there / F64(span)).to_fixed(2)} 1)"
}

// The path round a room, inside its bulkheads.
pub fn Curve.outline(self) -> Text {
  sector(@radius - F64(ceiling), @radius, @angle_at(F64(span - 2)), @angle_at(2.0))
}

// The path round a part of a ring, of less than half a turn.
pub fn sector(inner: F64, outer: F64, from: F64, to: F64) -> Text {
  [
    "M{written(Vector.polar(outer, from))}",
    "A{outer} {outer} 0 0 1 {written(Vector.polar(outer, to))}",
    "L{written(Vector.polar(inner, to))}",
    "A{inner} {inner} 0 0 0 {written(Vector.polar(inner, from))}Z",
  ].join("")
}

pub fn written(point: Vector) -> Text { "{point.x.to_fixed(1)} {point.y.to_fixed(1)}" }

test "a room's floor follows the deck, and its ceiling is toward the axle" {
  curve = Curve { radius: 200.0, degrees: 60.0 }
  expect written(curve.bend(0.0, 0.0)) == "-100.0 173.2"
  expect written(curve.bend(160.0, 100.0)) == "50.0 86.6"
}
