// A design as an address, which is how it's kept and shared.
import ./rules/design { Design, Population, Radius }
import ./rules/gravity { Spin }
import ./rules/parts { Part }

pub fn address_of(design: Design) -> Href {
  without = Part.all.filter(part => not design.parts.has(part)).map(part => part.name).join("-")
  (people, radius, spin) = (design.population, design.radius, design.spin)
  "?people={people}&radius={radius}&spin={spin}&without={without}&seed={design.seed}"
}

// A link may have been cut short or edited, so whatever can't be read takes its usual value.
pub fn design_from(query: fn(Str) -> Text?) -> Design {
  usual = Design {}
  without = query("without") else ""
  unwanted = without.split('-').list()
  Design {
    population: Population.of(query("people")?.to_int() else -1) else usual.population,
    radius: Radius.of(query("radius")?.to_int() else -1) else usual.radius,
    spin: Spin.of(query("spin")?.to_int() else -1) else usual.spin,
    parts: Part.all.filter(part => not unwanted.has(part.name)),
    seed: u16.of(query("seed")?.to_int() else -1) else usual.seed,
  }
}

test "a design comes back from its address" (design: Design) {
  address = "{address_of(design)}"
  pairs = address[1..].split('&').list().map(pair => pair.cut('='))
  found = design_from(name => "{try (try pairs.first_where(pair => pair.0 == name)).1}")
  expect found == Design { ..design, parts: Part.all.filter(part => design.parts.has(part)) }
}

expect design_from(_ => none) == Design {}
expect design_from(_ => "99999") == Design {}
