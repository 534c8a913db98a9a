// A position in the plane of the wheel, from its axle. As on a screen, y points down.
pub data Vector { x: F64 = 0.0, y: F64 = 0.0 }

// Angles start at the bottom of the wheel, where a room is upright, and go clockwise.
pub fn Vector.polar(distance: F64, degrees: F64) -> Vector {
  angle = degrees.to_radians()
  Vector { x: -distance * angle.sin(), y: distance * angle.cos() }
}

pub fn Vector.plus(self, other: Vector) -> Vector { Vector { x: @x + other.x, y: @y + other.y } }

pub fn Vector.minus(self, other: Vector) -> Vector { Vector { x: @x - other.x, y: @y - other.y } }

pub fn Vector.times(self, factor: F64) -> Vector { Vector { x: @x * factor, y: @y * factor } }

pub fn Vector.length(self) -> F64 { (@x * @x + @y * @y).sqrt() }

expect Vector.polar(2.0, 90.0).minus(Vector { x: -2.0 }).length() < 1e-9
