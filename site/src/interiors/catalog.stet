// The picture of each kind of room. They're all worked out when the page is built.
import ../drawing/paint { ink }
import ../drawing/sketch { Sketch }
import ../rules/parts { Part }
import ./bedroom
import ./gardens
import ./machinery
import ./town

// Farms and orchards come in a few styles, so that the wheel doesn't look stamped out.
pub fn styles_of(part: Part) -> Int {
  if part is :farms | :orchards { 3 } else { 1 }
}

const sketches: List<List<Sketch>> =
  Part.all.map(part => List.filled_by(styles_of(part), style => furnish(part, style)))

pub fn interior(part: Part, style: Int) -> read Sketch { sketches[Int(part)][style] }

fn furnish(part: Part, style: Int) -> Sketch {
  var room = Sketch()
  match part {
    :water_tanks => gardens.water_tanks(edit room)
    :farms => gardens.farm(edit room, gardens.Crop.all[style])
    :orchards => gardens.orchard(edit room, gardens.Tree.all[style])
    :pool => gardens.pool(edit room)
    :air_works => machinery.air_works(edit room)
    :reactor => machinery.reactor(edit room)
    :docks => machinery.dock(edit room)
    :workshops => machinery.workshop(edit room)
    :observatory => machinery.observatory(edit room)
    :canteens => town.canteen(edit room)
    :clinic => town.clinic(edit room)
    :school => town.school(edit room)
    :gym => town.gym(edit room)
    :theater => town.theater(edit room)
    :flying_hall => town.flying_hall(edit room)
    :bedrooms => bedroom.furnish(edit room)
  }

  room
}

// A vacant segment has only its bracing.
pub const bare_frame = braces()

fn braces() -> Sketch {
  var room = Sketch()
  room.line(ink, 3, [(4, 0), (42, 74), (80, 0), (118, 74), (156, 0)])
  room
}
