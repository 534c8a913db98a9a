import ./presets { Preset }
import ./samples { livable_spin, sample_design }
import ./station { grow }

fn support_of(design: Design) -> (Int, List<Part>) {
  station = grow(design)
  (people_supported(station), limiting_parts(station))
}

test "a station with every vital room supports everyone, whatever comforts it lacks" {
  expect support_of(Design {}) == (420, [])
  expect support_of(Preset.outpost.design()) == (160, [])
  expect support_of(Design { population: 500 }) == (500, [])
}

test "a crowded station supports as many as its scarcest parts serve" {
  expect support_of(Design { population: 1200 }) == (800, [:farms, :clinic])
}

test "a station supports nobody if a vital part is unticked, or has no deck" {
  missing: List<Part> = [:air_works, :water_tanks, :farms, :reactor]
  expect support_of(Design { parts: Part.all.filter(part => not missing.has(part)) })
    == (0, missing)
  expect support_of(Design { spin: 37 }) == (0, [:docks])
  expect support_of(Design { parts: [] }) == (0, Part.all[..7].map(part => part))
}

// This admits one person at a time, for as long as each of the seven parts can take another.
fn admitted(station: Station) -> Int {
  needs = [
    (Part.bedrooms, 16),
    (:air_works, 80),
    (:water_tanks, 100),
    (:farms, 32),
    (:reactor, 250),
    (:docks, 500),
    (:clinic, 200),
  ]
  places = needs.map(((part, each_room)) => station.places_of([part]).size * each_room)
  var people = 0
  while people < station.design.population and places.all(count => people < count) { people += 1 }
  people
}

test "the people supported agree with a slow count, and each has a bed" (
  design: Design,
  has_all: Bool,
) {
  // Few generated designs have a deck for every vital part, so some are given a spin that does.
  spin = livable_spin(design.radius, gravity: 85)
  station = grow(if has_all { Design { ..design, spin, parts: Part.all } } else { design })
  expect people_supported(station) == admitted(station)
  expect people_supported(station) <= station.beds()
}

test "the figure for releasing every room is what the station then supports" (seed: u16) {
  design = sample_design(seed)
  released = grow(Design { ..design, kept: Map() })
  expect people_supported_if_released(grow(design)) == admitted(released)
}
