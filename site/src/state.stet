// The design that's being worked on, and the station that grows from it.
import router
import ./link
import ./rules/design { Design, Population, Radius }
import ./rules/gravity { Spin }
import ./rules/parts { Part }
import ./rules/station { grow }

pub var wanted = link.design_from(name => router.query(name))
pub live grown = grow(@wanted)

pub fn set_population(population: Population) { @wanted.population = population }

pub fn set_radius(radius: Radius) { @wanted.radius = radius }

pub fn set_spin(spin: Spin) { @wanted.spin = spin }

pub live is_sliding = slider_moved.running

pub action slider_moved() {
  restart if running

  await sleep(350ms)
}

pub fn choose(part: Part, is_chosen: Bool) {
  @wanted.parts =
    Part.all.filter(other => if other == part { is_chosen } else { @wanted.parts.has(other) })
}

pub fn adopt(design: Design) { @wanted = design }

// Arranges the same rooms in another way.
pub fn regrow() { @wanted.seed = @wanted.seed +% 1 }

pub fn update_address() { router.replace(link.address_of(@wanted)) }

// Browsers limit how often the address may change, so this waits for a slider to come to rest.
task keep_address {
  restart on @wanted

  await sleep(300ms)
  if link.design_from(name => router.query(name)) != @wanted { update_address() }
}
