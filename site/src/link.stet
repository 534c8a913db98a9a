// A design as an address, which is how it's kept and shared. An address is these, run together:
//
//   ?people=420&radius=80&spin=33           The spin is in tenths of a turn a minute.
//   &without=school-gym                     The parts that aren't ticked.
//   &seed=1                                 Each Regrow adds one.
//   &counts=pool.2-theater.1                A comfort and its count.
//   &kept=pool.rim1.4.9-docks.hub.1         A part, a deck and the segments where it's kept.
//   &grown=rim1.9-hub.1                     Which of those were kept as they grew, and not chosen.
//   #rim1.4=Blue%20Lagoon&hub.1=Gate        A deck, one segment and the name of its kept room.
//
// The last four are left out when they're empty. A link may have been cut short or edited, so what
// can't be read is dropped or takes its usual value. Of two entries for one thing, the first good
// one stands.
import ./rules/design { Count, Design, Kept, Population, Radius }
import ./rules/gravity { Spin }
import ./rules/hull { DeckName, Site }
import ./rules/names { read_name }
import ./rules/parts { Comfort, Part }

pub fn address_of(design: Design) -> Href {
  without = Part.all.filter(part => not design.parts.has(part)).map(part => part.name).join("-")
  (people, radius, spin) = (design.population, design.radius, design.spin)
  counts = Part.all.filter_map(part => "{part.name}.{try design.count_of(part)}").join("-")
  var address: Href =
    "?people={people}&radius={radius}&spin={spin}&without={without}&seed={design.seed}"
  if counts != "" { address = "{address}&counts={counts}" }
  if not design.kept.is_empty() { address = "{address}&kept={kept_text(design)}" }
  grown = grown_text(design)
  if grown != "" { address = "{address}&grown={grown}" }

  // Many names would make an address too long for a server, which isn't sent what follows the #.
  names = names_text(design)
  if names == "" { return address }
  safe_href("{address}#{names}") else panic("the names are encoded")
}

fn kept_text(design: Design) -> Text {
  grouped_segments(design, (deck, room) => "{room.part.name}.{deck.name}")
}

fn grown_text(design: Design) -> Text {
  grouped_segments(design, (deck, room) => if room.is_as_grown { "{deck.name}" } else { none })
}

// Lists the kept rooms that have a heading. Those with the same one share an entry, so that a
// server will take the link to a full station.
fn grouped_segments(design: Design, heading_of: fn(DeckName, Kept) -> Text?) -> Text {
  var segments = Map<Text, Text>()
  for (site, room) in design.kept_in_order() {
    heading = heading_of(site.deck, room) else continue
    segments.get_or_insert(heading, "").add(".{site.segment}")
  }

  segments.map((heading, numbers) => "{heading}{numbers}").join("-")
}

// Even a dot is encoded, since one at the end of a link is often taken for the end of a sentence.
const unencoded = ascii_set_where(byte => byte is 'a'..='z' | 'A'..='Z' | '0'..='9')

fn names_text(design: Design) -> Text {
  var entries = List<Text>()
  for (site, room) in design.kept_in_order() {
    name = room.name else continue
    entries.push("{site.deck.name}.{site.segment}={name.percent_encode(unencoded)}")
  }

  entries.join("&")
}

pub fn design_from(query: fn(Str) -> Text?, fragment: Str) -> Design {
  usual = Design {}
  without = query("without") else ""
  unwanted = without.split('-').list()
  kept = with_grown(kept_from(query("kept") else ""), query("grown") else "")
  Design {
    population: Population.of(query("people")?.to_int() else -1) else usual.population,
    radius: Radius.of(query("radius")?.to_int() else -1) else usual.radius,
    spin: Spin.of(query("spin")?.to_int() else -1) else usual.spin,
    parts: Part.all.filter(part => not unwanted.has(part.name)),
    seed: u16.of(query("seed")?.to_int() else -1) else usual.seed,
    counts: counts_from(query("counts") else ""),
    kept: with_names(kept, fragment),
  }
}

fn counts_from(text: Str) -> Map<Comfort, Count> {
  var counts = Map<Comfort, Count>()
  for entry in text.split('-') {
    (name, some(number)) = entry.cut('.') else continue
    part = Part.from_name(name) else continue
    comfort = Comfort.of(part) else continue
    count = Count.of(number.to_int() else continue) else continue
    if not counts.has(comfort) { counts[comfort] = count }
  }

  counts
}

fn kept_from(text: Str) -> Map<Site, Kept> {
  var kept = Map<Site, Kept>()
  for entry in text.split('-') {
    pieces = entry.split('.').list()
    [part_name, ..] = pieces else continue
    part = Part.from_name(part_name) else continue
    for site in sites_from(pieces[1..]) {
      if not kept.has(site) { kept[site] = Kept { part } }
    }
  }

  kept
}

fn with_grown(take kept: Map<Site, Kept>, text: Str) -> Map<Site, Kept> {
  for entry in text.split('-') {
    for site in sites_from(entry.split('.').list()) {
      if edit kept.get(site) is some(room) { room.is_as_grown = true }
    }
  }

  kept
}

fn with_names(take kept: Map<Site, Kept>, text: Str) -> Map<Site, Kept> {
  for entry in text.split('&') {
    (place, some(encoded)) = entry.cut('=') else continue
    (deck_name, some(number)) = place.cut('.') else continue
    site = site_from(deck_name, number) else continue
    typed = encoded.percent_decode() else continue
    name = read_name(typed) catch _ { continue }
    if edit kept.get(site) is some(room) and room.name is none { room.name = name }
  }

  kept
}

// Reads a deck's name, and then the numbers of some of its segments.
fn sites_from(pieces: [Str]) -> List<Site> {
  [deck_name, ..] = pieces else return []
  pieces[1..].filter_map(number => site_from(deck_name, number))
}

fn site_from(deck_name: Str, number: Str) -> Site? {
  (deck, segment) = (try DeckName.from_name(deck_name), try number.to_int())
  if segment >= 1 { Site { deck, segment } } else { none }
}

expect design_from(_ => none, "") == Design {}
expect design_from(_ => "99999", "99999") == Design {}
