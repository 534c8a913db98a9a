// Finds the smallest turns of the dials that would make everything fit.
import ./deck { segment_count }
import ./design { Design, largest_radius, smallest_radius }
import ./gravity { fastest_spin, gravity_at }
import ./hull { levels }
import ./parts { Part }

// Each result is a design in which everything fits. There are none if `design` is one already.
pub fn remedies(design: Design) -> List<Design> {
  claim never panics
  claim terminates

  if everything_fits(design) { return [] }

  (spun, resized) = (with_other_spin(design), with_other_radius(design))
  both = if spun is none and resized is none { with_other_radius_and_spin(design) } else { none }
  [spun, resized, both, with_fewer_people(design)].filter_map(remedy => remedy)
}

fn with_other_spin(design: Design) -> Design? {
  spins = nearest_first(design.spin, 0, fastest_spin)
  spins.map(spin => Design { ..design, spin }).first_where(everything_fits)
}

fn with_other_radius(design: Design) -> Design? { resizings(design).first_where(everything_fits) }

fn with_other_radius_and_spin(design: Design) -> Design? {
  for resized in resizings(design) {
    if with_other_spin(resized) is some(found) { return found }
  }

  none
}

fn with_fewer_people(design: Design) -> Design? {
  populations = List.filled_by(design.population, at => at + 1)
  most =
    populations.partition_point(population => everything_fits(Design { ..copy design, population }))
  if most == 0 { none } else { Design { ..design, population: most } }
}

fn resizings(design: Design) -> List<Design> {
  nearest_first(design.radius, smallest_radius, largest_radius)
    .map(radius => Design { ..design, radius })
}

fn nearest_first(target: Size, least: Size, most: Size) -> List<Int> {
  List.filled_by(most - least + 1, at => least + at).sorted_by(number => (number - target).abs())
}

// This is far quicker than growing the station. Gravity falls toward the axle, so the decks that
// suit a part are an unbroken run. It's therefore enough to fill the decks from the rim inward,
// beginning with the parts that can go least far.
fn everything_fits(design: Design) -> Bool {
  var decks = levels(design.radius).map(level => Space {
    gravity: gravity_at(level.radius, design.spin),
    segments: segment_count(level.radius),
  })

  for part in outermost_first {
    var unplaced: Int = design.rooms_needed(part)
    for edit deck in decks {
      placed = if part.allows(deck.gravity) { min(unplaced, deck.segments) } else { 0 }
      deck.segments -= placed
      unplaced -= placed
    }

    if unplaced > 0 { return false }
  }

  true
}

type Space { gravity: Int, segments: Size }

const outermost_first = Part.all.sorted_by(part => -part.lightest)
