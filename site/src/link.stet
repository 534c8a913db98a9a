// A design as an address, which is how it's kept and shared.
import ./rules/design { Count, Design, Kept, Population, Radius }
import ./rules/gravity { Spin }
import ./rules/hull { DeckName, Site }
import ./rules/names { read_name }
import ./rules/parts { Comfort, Part }

pub fn address_of(design: Design) -> Href {
  without = Part.all.filter(part => not design.parts.has(part)).map(part => part.name).join("-")
  (people, radius, spin) = (design.population, design.radius, design.spin)
  counts = Part.all.filter_map(part => "{part.name}.{try design.count_of(part)}").join("-")
  var address: Href =
    "?people={people}&radius={radius}&spin={spin}&without={without}&seed={design.seed}"
  if counts != "" { address = "{address}&counts={counts}" }
  if not design.kept.is_empty() { address = "{address}&kept={kept_text(design)}" }
  grown = grown_text(design)
  if grown != "" { address = "{address}&grown={grown}" }

  // Many names would make an address too long for a server, which isn't sent what follows the #.
  names = names_text(design)
  if names == "" { return address }
  safe_href("{address}#{names}") else panic("the names are encoded")
}

// A part's rooms on one deck share an entry, so that a server will take the link to a full station.
fn kept_text(design: Design) -> Text {
  var segments = Map<Text, Text>()
  for (site, room) in design.kept_in_order() {
    segments.get_or_insert("{room.part.name}.{site.deck.name}", "").add(".{site.segment}")
  }

  segments.map((rooms, numbers) => "{rooms}{numbers}").join("-")
}

fn grown_text(design: Design) -> Text {
  var segments = Map<DeckName, Text>()
  for (site, room) in design.kept_in_order() {
    if room.is_as_grown { segments.get_or_insert(site.deck, "").add(".{site.segment}") }
  }

  segments.map((deck, numbers) => "{deck.name}{numbers}").join("-")
}

// Even a dot is encoded, since one at the end of a link is often taken for the end of a sentence.
const unencoded = ascii_set_where(byte => byte is 'a'..='z' | 'A'..='Z' | '0'..='9')

fn names_text(design: Design) -> Text {
  design.kept_in_order()
    .filter_map(
      ((
        site,
        room,
      )) => "{site.deck.name}.{site.segment}={(try room.name).percent_encode(unencoded)}"
    )
    .join("&")
}

// A link may have been cut short or edited, so whatever can't be read takes its usual value.
pub fn design_from(query: fn(Str) -> Text?, fragment: Str) -> Design {
  usual = Design {}
  without = query("without") else ""
  unwanted = without.split('-').list()
  kept = with_grown(kept_from(query("kept") else ""), query("grown") else "")
  Design {
    population: Population.of(query("people")?.to_int() else -1) else usual.population,
    radius: Radius.of(query("radius")?.to_int() else -1) else usual.radius,
    spin: Spin.of(query("spin")?.to_int() else -1) else usual.spin,
    parts: Part.all.filter(part => not unwanted.has(part.name)),
    seed: u16.of(query("seed")?.to_int() else -1) else usual.seed,
    counts: counts_from(query("counts") else ""),
    kept: with_names(kept, fragment),
  }
}

// Reads text such as "pool.1-gym.12".
fn counts_from(text: Str) -> Map<Comfort, Count> {
  var counts = Map<Comfort, Count>()
  for entry in text.split('-') {
    (name, some(number)) = entry.cut('.') else continue
    part = Part.from_name(name) else continue
    comfort = Comfort.of(part) else continue
    count = Count.of(number.to_int() else continue) else continue
    if not counts.has(comfort) { counts[comfort] = count }
  }

  counts
}

// Reads text such as "pool.rim1.4.9-docks.hub.1".
fn kept_from(text: Str) -> Map<Site, Kept> {
  var kept = Map<Site, Kept>()
  for entry in text.split('-') {
    pieces = entry.split('.').list()
    [part_name, ..] = pieces else continue
    part = Part.from_name(part_name) else continue
    for site in sites_from(pieces[1..]) {
      if not kept.has(site) { kept[site] = Kept { part } }
    }
  }

  kept
}

// Reads text such as "rim1.4.9-hub.1".
fn with_grown(take kept: Map<Site, Kept>, text: Str) -> Map<Site, Kept> {
  for entry in text.split('-') {
    for site in sites_from(entry.split('.').list()) {
      if edit kept.get(site) is some(room) { room.is_as_grown = true }
    }
  }

  kept
}

// Reads a deck's name, and then the numbers of some of its segments.
fn sites_from(pieces: [Str]) -> List<Site> {
  [deck_name, ..] = pieces else return []
  deck = DeckName.from_name(deck_name) else return []
  segments = pieces[1..].filter_map(number => number.to_int())
  segments.filter_map(segment => if segment >= 1 { Site { deck, segment } } else { none })
}

// Reads text such as "rim1.6=Blue%20Lagoon&hub.7=Lookout".
fn with_names(take kept: Map<Site, Kept>, text: Str) -> Map<Site, Kept> {
  for entry in text.split('&') {
    (place, some(encoded)) = entry.cut('=') else continue
    (deck_name, some(number)) = place.cut('.') else continue
    deck = DeckName.from_name(deck_name) else continue
    segment = number.to_int() else continue
    if segment < 1 { continue }
    typed = encoded.percent_decode() else continue
    name = read_name(typed) catch _ { continue }
    if edit kept.get(Site { deck, segment }) is some(room) and room.name is none {
      room.name = name
    }
  }

  kept
}

expect design_from(_ => none, "") == Design {}
expect design_from(_ => "99999", "99999") == Design {}
