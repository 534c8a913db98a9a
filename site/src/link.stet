// A design as an address, which is how it's kept and shared.
import ./rules/design { Count, Design, Population, Radius }
import ./rules/gravity { Spin }
import ./rules/hull { DeckName, Site }
import ./rules/parts { Comfort, Part }

pub fn address_of(design: Design) -> Href {
  without = Part.all.filter(part => not design.parts.has(part)).map(part => part.name).join("-")
  (people, radius, spin) = (design.population, design.radius, design.spin)
  counts = Part.all.filter_map(part => "{part.name}.{try design.count_of(part)}").join("-")
  var address: Href =
    "?people={people}&radius={radius}&spin={spin}&without={without}&seed={design.seed}"
  if counts != "" { address = "{address}&counts={counts}" }
  if not design.kept.is_empty() { address = "{address}&kept={kept_text(design)}" }
  address
}

// A part's rooms on one deck share an entry, so that a server will take the link to a full station.
fn kept_text(design: Design) -> Text {
  var segments = Map<Text, Text>()
  for (site, part) in design.kept_in_order() {
    segments.get_or_insert("{part.name}.{site.deck.name}", "").add(".{site.segment}")
  }

  segments.map((rooms, numbers) => "{rooms}{numbers}").join("-")
}

// A link may have been cut short or edited, so whatever can't be read takes its usual value.
pub fn design_from(query: fn(Str) -> Text?) -> Design {
  usual = Design {}
  without = query("without") else ""
  unwanted = without.split('-').list()
  Design {
    population: Population.of(query("people")?.to_int() else -1) else usual.population,
    radius: Radius.of(query("radius")?.to_int() else -1) else usual.radius,
    spin: Spin.of(query("spin")?.to_int() else -1) else usual.spin,
    parts: Part.all.filter(part => not unwanted.has(part.name)),
    seed: u16.of(query("seed")?.to_int() else -1) else usual.seed,
    counts: counts_from(query("counts") else ""),
    kept: kept_from(query("kept") else ""),
  }
}

// Reads text such as "pool.1-gym.12".
fn counts_from(text: Str) -> Map<Comfort, Count> {
  var counts = Map<Comfort, Count>()
  for entry in text.split('-') {
    (name, some(number)) = entry.cut('.') else continue
    part = Part.from_name(name) else continue
    comfort = Comfort.of(part) else continue
    count = Count.of(number.to_int() else continue) else continue
    if not counts.has(comfort) { counts[comfort] = count }
  }

  counts
}

// Reads text such as "pool.rim1.4.9-docks.hub.1".
fn kept_from(text: Str) -> Map<Site, Part> {
  var kept = Map<Site, Part>()
  for entry in text.split('-') {
    pieces = entry.split('.').list()
    [part_name, deck_name, ..] = pieces else continue
    part = Part.from_name(part_name) else continue
    deck = DeckName.from_name(deck_name) else continue
    for segment in pieces[2..].filter_map(number => number.to_int()) {
      if segment < 1 { continue }
      site = Site { deck, segment }
      if not kept.has(site) { kept[site] = part }
    }
  }

  kept
}

test "a design comes back from its address" (design: Design) {
  address = "{address_of(design)}"
  pairs = address[1..].split('&').list().map(pair => pair.cut('='))
  found = design_from(name => "{try (try pairs.first_where(pair => pair.0 == name)).1}")
  expect found == Design { ..design, parts: Part.all.filter(part => design.parts.has(part)) }
}

expect design_from(_ => none) == Design {}
expect design_from(_ => "99999") == Design {}
