// Decks and designs for tests, and ways to read a station. A generated Design won't do for tests of
// kept rooms, since it seldom keeps one that can stay.
import random
import ./choices { design_after_keeping }
import ./deck { Deck, Place, segment_count }
import ./design { Design, Kept, Radius, Room }
import ./gravity { Gravity, gravity_at }
import ./hull { DeckName, Site, levels }
import ./names { Name }
import ./parts { Comfort, Part }
import ./station { Station, grow }

pub fn keeping(take design: Design, part: Part, deck: DeckName, segments: [Int]) -> Design {
  for segment in segments { design.kept[Site { deck, segment }] = Kept { part } }

  design
}

pub fn hub_with(parts: [Part]) -> List<Deck> {
  var hub = Deck(21, 33)
  for part in parts {
    if hub.has_space_for(part) { hub.add(Room { part }) }
  }

  [hub]
}

// The slowest spin that gives the rim at least this gravity.
pub fn livable_spin(radius: Radius, gravity: Gravity = 90) -> Int {
  List.filled_by(61, at => at).partition_point(spin => gravity_at(radius, spin) < gravity)
}

pub fn room_at(station: Station, place: Place) -> Room {
  station.decks[place.deck].segments[place.slot] else panic("that's a room's place")
}

// The use of every segment, from the rim inward.
pub fn uses_of(station: Station) -> List<Part?> {
  station.decks.flat_map(deck => deck.segments.map(segment => segment?.part))
}

const sample_names: List<Name> = [
  "Blue Lagoon",
  "Zoë's R&D-lab no.1",
  "<b>50% + #1</b>",
  "a&hub.1=b",
  "%20 %26?",
  `\"{.}`,
  "湖 👩\u{200d}🚀",
]

// Half of these have some rooms kept as they grew as well, and may have been regrown since.
pub fn sample_design(seed: u16) -> Design {
  var rng = random.new(seed), design = sample_of_chosen_rooms(seed)
  if seed % 2 == 0 { return design }

  for _ in 0..rng.between(1, 3) {
    station = grow(design)
    place = rng.choice(station.places_of(Part.all)) else break
    design = design_after_keeping(station, place, room_at(station, place).part)
      else panic("a room can be kept where it is")
  }

  if rng.chance(0.3) { design.seed = design.seed +% 1 }
  design
}

// It may be roomy or crowded, and most of its kept rooms are in segments that suit them. About half
// of them have names.
pub fn sample_of_chosen_rooms(seed: u16) -> Design {
  var rng = random.new(seed)
  radius = rng.between(50, 130)
  without = rng.sample(Part.all, [0, 0, 1, 9][rng.below(4)])
  var design = Design {
    population: rng.between(1, radius * 9),
    radius,
    spin: livable_spin(radius) + rng.between(-2, 2),
    parts: Part.all.filter(part => not without.has(part)),
    seed,
  }

  for part in rng.sample(Part.all, rng.below(3)) {
    if Comfort.of(part) is some(comfort) { design.counts[comfort] = rng.between(1, 12) }
  }

  for _ in 0..[1, 3, 10, 60][rng.below(4)] {
    level = rng.choice(levels(radius)) else panic("every station has a hub")
    suited = Part.all.filter(part => part.allows(gravity_at(level.radius, design.spin)))
    part = rng.choice(if rng.chance(0.9) { suited[..] } else { Part.all[..] }) else continue
    deck = if rng.chance(0.9) { level.name } else { DeckName.all[rng.below(DeckName.all.size)] }
    design.kept[Site { deck, segment: rng.between(1, segment_count(level.radius) + 1) }] = Kept {
      part,
    }
  }

  for site in design.kept.keys() {
    if rng.chance(0.5) { design = design.with_name(site, rng.choice(sample_names)) }
  }

  design
}
