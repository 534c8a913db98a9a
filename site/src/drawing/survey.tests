// Measures a drawing from its SVG alone. Nothing here uses the geometry that drew it.
import html
import test_tabs { BrowserTab }
import ../helpers { save_drawing }

// Lengths are in the drawing's decimeters. Shapes that touch may seem to overlap by this much,
// since the SVG's numbers are rounded, and a straight edge stands on a curved floor.
pub const slack = 0.5

// From the axle, with y pointing down.
pub data Position { x: F64, y: F64 }

pub fn Position.radius(self) -> F64 { @x.hypot(@y) }

// Clockwise from the bottom of the wheel.
pub fn Position.degrees(self) -> F64 { (-@x).atan2(@y).to_degrees() }

pub fn Position.distance_to(self, other: Position) -> F64 { (@x - other.x).hypot(@y - other.y) }

// The shorter way round, from -180 to 180.
pub fn turn_between(from: F64, to: F64) -> F64 { (to - from + 180.0).floor_mod(360.0) - 180.0 }

pub fn Position.after(self, transform: Str) -> Position {
  var x = @x, y = @y
  for step in reverse transform.split(')').list() {
    (name, some(arguments)) = step.trim().cut('(') else continue
    (x, y) = match (name, numbers_in(arguments)) {
      ("translate", [right, down]) => (x + right, y + down)
      ("scale", [wide, high]) => (x * wide, y * high)
      ("rotate", [degrees]) => {
        (sin, cos) = (degrees.to_radians().sin(), degrees.to_radians().cos())
        (x * cos - y * sin, x * sin + y * cos)
      }
      else => panic("the survey doesn't know this transform")
    }
  }

  Position { x, y }
}

pub fn numbers_in(text: Str) -> List<F64> {
  text.trim().split(' ').list().map(word => word.to_float() else panic("that isn't a number"))
}

// Where each move, line and arc of a path ends. Those that are relative are left out.
pub fn corners_of(path: Str) -> List<Position> {
  var commands = "{path}"
  for letter in ["M", "L", "A", "Z", "m", "a"] { commands = commands.replace(letter, "\n{letter}") }

  commands.lines()
    .filter(command => command.bytes.first() is some('M' | 'L' | 'A'))
    .map(command => {
      numbers = numbers_in(command[1..])
      Position { x: numbers[numbers.size - 2], y: numbers[numbers.size - 1] }
    })
}

// A part of a ring, which reaches `spread` degrees to each side of its `middle`.
pub data Wedge { inner: F64, outer: F64, middle: F64, spread: F64 }

// The smallest wedge that has all of these points, once they've been transformed.
pub fn Wedge.around(points: [Position], transform: Str) -> Wedge {
  moved = points.map(point => point.after(transform))
  start = moved[0].degrees()
  radii = moved.map(point => point.radius()).sorted_by(radius => radius.sort_key())
  turns =
    moved.map(point => turn_between(start, point.degrees())).sorted_by(turn => turn.sort_key())
  last = moved.size - 1
  Wedge {
    inner: radii[0],
    outer: radii[last],
    middle: start + (turns[0] + turns[last]) / 2.0,
    spread: (turns[last] - turns[0]) / 2.0,
  }
}

pub fn Wedge.overlaps(self, other: Wedge) -> Bool {
  shared_turn = @spread + other.spread - turn_between(@middle, other.middle).abs()
  shared_depth = min(@outer, other.outer) - max(@inner, other.inner)
  shared_depth > slack and shared_turn.to_radians() * @outer > slack
}

// How far `other` sticks out of this wedge.
pub fn Wedge.spill_of(self, other: Wedge) -> F64 {
  turn = turn_between(@middle, other.middle).abs() + other.spread - @spread
  max(turn.to_radians() * other.outer, max(@inner - other.inner, other.outer - @outer))
}

pub fn Wedge.holds(self, other: Wedge) -> Bool { @spill_of(other) <= slack }

pub fn Wedge.has(self, point: Position) -> Bool { @holds(Wedge.around([point], "")) }

// This is only right for a transform that leaves the axle where it is.
pub fn Wedge.after(self, transform: Str) -> Wedge {
  Wedge.around(
    [
      Position { x: 0.0, y: @inner }.after("rotate({@middle - @spread})"),
      Position { x: 0.0, y: @outer }.after("rotate({@middle + @spread})"),
    ],
    transform,
  )
}

pub fn first_overlap(wedges: [Wedge]) -> (Wedge, Wedge)? {
  for at, wedge in wedges {
    if wedges[..at].first_where(earlier => earlier.overlaps(wedge)) is some(other) {
      return (other, wedge)
    }
  }

  none
}

// A bed is 24 long and 15 high, and stands on its origin. beds.tests checks that on the screen.
pub const bed_corners = [
  Position { x: -12.0, y: 0.0 },
  Position { x: 12.0, y: 0.0 },
  Position { x: -12.0, y: -15.0 },
  Position { x: 12.0, y: -15.0 },
]

pub fn bed_at(transform: Str) -> Wedge { Wedge.around(bed_corners, transform) }

// An element's `transform` includes those of all that it's in, up to the nearest <svg>.
pub data Element { tag: html.Tag, transform: Text, text: Text = "", children: List<Element> = [] }

pub fn Element.attribute(self, name: Str) -> Str { @tag.get(name) else "" }

// Finds the elements in this one, at any depth, in the order that they're painted.
pub fn Element.all_with(self, name: Str, value: Str) -> List<Element> {
  @children.flat_map(child => if child.attribute(name) == value {
    [child]
  } else {
    child.all_with(name, value)
  })
}

pub fn Element.origin(self) -> Position { Position { x: 0.0, y: 0.0 }.after(@transform) }

// What a <path> covers.
pub fn Element.wedge(self) -> Wedge { Wedge.around(corners_of(@attribute("d")), @transform) }

// The saved file is the page's own markup, so one download gets thousands of elements at once.
pub fn read_cutaway(tab: BrowserTab) -> Element { read_file(tab).all_with("id", "cutaway")[0] }

pub fn read_file(tab: BrowserTab) -> Element {
  var open: List<Element> = [Element { tag: html.Tag { name: "file" }, transform: "" }]
  for token in html.tokens(save_drawing(tab)) {
    match token {
      :start(tag) => {
        inherited = if tag.name == "svg" { "" } else { "{open[open.size - 1].transform}" }
        open.push(Element { tag, transform: "{inherited} {tag.get("transform") else ""}" })
        if tag.is_self_closing { close_last(edit open) }
      }
      :end(_) => close_last(edit open)
      :text(text) => open[open.size - 1].text.add(text)
      :comment(_) => {}
    }
  }

  open[0]
}

fn close_last(edit open: List<Element>) {
  closed = open.pop() else panic("more tags were closed than opened")
  open[open.size - 1].children.push(closed)
}

test "the survey measures a wedge, and tells one that overlaps it from one that only touches" {
  corners = corners_of("M0 100A100 100 0 0 1 -100 0L-80 0A80 80 0 0 0 0 80Z")
  wedge = Wedge.around(corners, "rotate(225) scale(-1 1)")
  expect wedge.inner.is_near(80.0, 1e-9) and wedge.outer.is_near(100.0, 1e-9)
  expect turn_between(wedge.middle, 180.0).abs() < 1e-9 and wedge.spread.is_near(45.0, 1e-9)
  expect wedge.overlaps(Wedge.around(corners, "rotate(224)"))
  expect not wedge.overlaps(Wedge.around(corners, "rotate(225)"))
  expect not wedge.overlaps(Wedge { ..wedge, inner: 60.0, outer: 80.0 })
  expect wedge.holds(Wedge.around(corners, "rotate(135)"))
  expect not wedge.holds(Wedge.around(corners, "rotate(136)"))
}
