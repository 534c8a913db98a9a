// The design that's being worked on, and the station that grows from it.
import router
import ./link
import ./rules/choices { design_after_keeping }
import ./rules/deck { Place }
import ./rules/design { Count, Design, Population, Radius }
import ./rules/gravity { Spin }
import ./rules/hull { Site }
import ./rules/names { Name }
import ./rules/parts { Comfort, Part }
import ./rules/station { grow }

// The design is kept only in the address, so a reload or a link can't differ from what's shown.
// router.fragment() would pass off a damaged name as a readable one, and can't tell a name's &
// apart.
pub live wanted = link.design_from(name => router.query(name), router.url.cut('#').1 else "")
pub live grown = grow(@wanted)

pub fn set_population(population: Population) { adjust(Design { ..@wanted, population }) }

pub fn set_radius(radius: Radius) { adjust(Design { ..@wanted, radius }) }

pub fn set_spin(spin: Spin) { adjust(Design { ..@wanted, spin }) }

pub live is_sliding = slider_moved.running

pub action slider_moved() {
  restart if running

  await sleep(350ms)
}

pub fn stop_sliding() { slider_moved.stop() }

pub fn choose(part: Part, is_chosen: Bool) {
  parts = Part.all.filter(other => if other == part { is_chosen } else { @wanted.parts.has(other) })
  adjust(Design { ..@wanted, parts })
}

pub fn set_count(part: Comfort, count: Count?) { adjust(@wanted.with_count(part, count)) }

pub fn clear_count(part: Comfort) { adopt(@wanted.with_count(part, none)) }

// Returns false if the part has no room left to keep.
pub fn keep(place: Place, part: Part) -> Bool {
  adopt(design_after_keeping(@grown, place, part) else return false)
  true
}

pub fn set_name(site: Site, name: Name?) { adopt(@wanted.with_name(site, name)) }

pub fn release(site: Site) { adopt(@wanted.with_released(site)) }

pub fn release_all() { adopt(@wanted.with_all_released()) }

// A field or a tick is easy to put back, so it adds nothing to the browser's history.
fn adjust(design: Design) { router.replace(link.address_of(design)) }

// The design that this replaces stays in the history, and Back returns to it.
pub fn adopt(design: Design) {
  if design != @wanted { router.step(link.address_of(design)) }
}

// Arranges the same rooms in another way.
pub fn regrow() { adopt(Design { ..@wanted, seed: @wanted.seed +% 1 }) }
