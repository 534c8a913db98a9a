// A flat picture of a room, which can be bent to fit any deck.
import ./geometry { Curve, written }

// A point's x runs along the floor from the left wall, and its y up from the floor.
pub type Point = (Int, Int)

type Shape = polygon(List<Point>) | line(List<Point>) | disc(center: Point, radius: Int)
type Bounds { left: Int, bottom: Int, right: Int, top: Int }

// The shapes of a layer become one path. A layer is stroked if it has a `width`, and else filled.
type Layer { color: Literal, width: Int?, shapes: List<(Shape, Bounds)> }

pub type Sketch { layers: List<Layer> }

pub fn Sketch.new() -> Sketch { Sketch { layers: [] } }

pub fn Sketch.box(edit self, color: Literal, x: Int, y: Int, width: Int, height: Int) {
  @polygon(color, [(x, y), (x + width, y), (x + width, y + height), (x, y + height)])
}

pub fn Sketch.polygon(edit self, color: Literal, points: [Point]) {
  @add(color, none, :polygon(points), bounds_of(points, 0))
}

pub fn Sketch.disc(edit self, color: Literal, x: Int, y: Int, radius: Int) {
  @add(color, none, :disc((x, y), radius), bounds_of([(x, y)], radius))
}

pub fn Sketch.line(edit self, color: Literal, width: Int, points: [Point]) {
  @add(color, width, :line(points), bounds_of(points, width))
}

// A large station has hundreds of rooms, so each has to be few elements. A shape therefore joins an
// earlier layer of its color, unless that would put it behind something that it should cover.
fn Sketch.add(edit self, color: Literal, width: Int?, take shape: Shape, bounds: Bounds) {
  for at in reverse 0..@layers.size {
    edit layer = @layers[at]
    if layer.shapes.any(((_, other)) => other.overlaps(bounds)) { break }
    if layer.color == color and layer.width == width {
      layer.shapes.push((shape, bounds))
      return
    }
  }

  @layers.push(Layer { color, width, shapes: [(shape, bounds)] })
}

fn bounds_of(points: [Point], margin: Int) -> Bounds {
  (xs, ys) = (points.map(point => point.0).sorted(), points.map(point => point.1).sorted())
  last = points.size - 1
  Bounds {
    left: xs[0] - margin,
    bottom: ys[0] - margin,
    right: xs[last] + margin,
    top: ys[last] + margin,
  }
}

fn Bounds.overlaps(self, other: Bounds) -> Bool {
  @left < other.right and other.left < @right and @bottom < other.top and other.bottom < @top
}

pub data BentLayer { color: Literal, width: Int?, path: Text }

pub fn Sketch.bent(self, curve: Curve) -> List<BentLayer> {
  @layers.map(layer => {
    path = layer.shapes.map(((shape, _)) => shape.path(curve)).join("")
    BentLayer { color: layer.color, width: layer.width, path }
  })
}

fn Shape.path(self, curve: Curve) -> Text {
  match self {
    :polygon(points) => trace_through(points + [points[0]], curve)
    :line(points) => trace_through(points, curve)
    :disc((x, y), radius) => {
      half = "a{radius} {radius} 0 0 0"
      "M{written(curve.bend(F64(x), F64(y)))}m{-radius} 0{half} {2 * radius} 0{half} {-2 * radius} 0"
    }
  }
}

// A long edge is cut into pieces of about a meter, so that it curves with the floor.
fn trace_through(points: [Point], curve: Curve) -> Text {
  var path = "M{written(curve.bend(F64(points[0].0), F64(points[0].1)))}"
  for at in 1..points.size {
    ((x, y), (next_x, next_y)) = (points[at - 1], points[at])
    pieces = (next_x - x).abs() / 14 + 1
    for piece in 1..=pieces {
      share = F64(piece) / F64(pieces)
      point = curve.bend(F64(x) + F64(next_x - x) * share, F64(y) + F64(next_y - y) * share)
      path.add("L{written(point)}")
    }
  }

  path
}
