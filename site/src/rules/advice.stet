// Finds the smallest turns of the dials that would make everything fit.
import ./deck { segment_count }
import ./design { Design, largest_radius, smallest_radius }
import ./gravity { fastest_spin, gravity_at }
import ./hull { Site, levels }
import ./keeping { lay_groundwork }
import ./parts { Part }

// Each result is a design in which everything fits, and no further kept room waits. There are none
// if everything fits in `design` already.
pub fn remedies(design: Design) -> List<Design> {
  claim never panics
  claim terminates

  if everything_fits(design) { return [] }

  staying = lay_groundwork(design).sites()
  (spun, resized) = (with_other_spin(design, staying), with_other_radius(design, staying))
  both = if spun is none and resized is none {
    with_other_radius_and_spin(design, staying)
  } else {
    none
  }

  [spun, resized, both, with_fewer_people(design, staying)].filter_map(remedy => remedy)
}

fn with_other_spin(design: Design, staying: [Site]) -> Design? {
  var offer = copy design
  for spin in nearest_first(design.spin, 0, fastest_spin) {
    offer.spin = spin
    if would_do(offer, staying) { return offer }
  }

  none
}

fn with_other_radius(design: Design, staying: [Site]) -> Design? {
  resizings(design).first_where(offer => would_do(offer, staying))
}

fn with_other_radius_and_spin(design: Design, staying: [Site]) -> Design? {
  for resized in resizings(design) {
    if with_other_spin(resized, staying) is some(found) { return found }
  }

  none
}

// If the most people who fit are too few for the kept rooms, then so is any smaller number.
fn with_fewer_people(design: Design, staying: [Site]) -> Design? {
  populations = List.filled_by(design.population, at => at + 1)
  most =
    populations.partition_point(population => everything_fits(Design { ..copy design, population }))
  if most == 0 { return none }

  offer = Design { ..design, population: most }
  if would_do(offer, staying) { offer } else { none }
}

fn resizings(design: Design) -> List<Design> {
  nearest_first(design.radius, smallest_radius, largest_radius)
    .map(radius => Design { ..design, radius })
}

fn nearest_first(target: Size, least: Size, most: Size) -> List<Int> {
  List.filled_by(most - least + 1, at => least + at).sorted_by(number => (number - target).abs())
}

fn everything_fits(design: Design) -> Bool { would_do(design, []) }

// Whether everything fits, with the rooms that are kept at `staying` in their places.
fn would_do(design: Design, staying: [Site]) -> Bool {
  empty_decks = levels(design.radius).map(level => Space {
    gravity: gravity_at(level.radius, design.spin),
    segments: segment_count(level.radius),
  })

  // Keeping a room never makes space, so most designs can be ruled out before that's looked at.
  if not have_space(empty_decks, part => design.rooms_needed(part)) { return false }
  if design.kept.is_empty() { return true }

  groundwork = lay_groundwork(design)
  in_place = Set.of(groundwork.sites())
  decks = groundwork.decks.map(deck => Space { gravity: deck.gravity, segments: deck.vacancies() })
  staying.all(site => in_place.has(site))
    and have_space(decks, part => groundwork.rest.count(room => room.part == part))
}

// This is far quicker than growing the station. Gravity falls toward the axle, so the decks that
// suit a part are an unbroken run. It's therefore enough to fill the decks from the rim inward,
// beginning with the parts that can go least far.
fn have_space(take decks: List<Space>, rooms_of: fn(Part) -> Size) -> Bool {
  for part in outermost_first {
    var unplaced: Int = rooms_of(part)
    for edit deck in decks {
      placed = if part.allows(deck.gravity) { min(unplaced, deck.segments) } else { 0 }
      deck.segments -= placed
      unplaced -= placed
    }

    if unplaced > 0 { return false }
  }

  true
}

type Space { gravity: Int, segments: Size }

const outermost_first = Part.all.sorted_by(part => -part.lightest)
