import random
import ./helpers { design_at }
import ./rules/advice { remedies }
import ./rules/names { Name }
import ./rules/samples { livable_spin, sample_design, sample_of_chosen_rooms }
import ./rules/station { grow }

test "a design comes back from its address" (design: Design) {
  expect design_at("{address_of(design)}")
    == Design { ..design, parts: Part.all.filter(part => design.parts.has(part)) }
}

test "an address with every piece is written just as it was read" {
  dials = "?people=420&radius=80&spin=33&without=school-gym&seed=1&counts=pool.2-theater.1"
  rooms = "&kept=pool.rim1.4.9-docks.hub.1&grown=rim1.9-hub.1#rim1.4=Blue%20Lagoon&hub.1=Gate"
  expect "{address_of(design_at(dials + rooms))}" == dials + rooms
}

// A link as the page wrote them before it had counts or kept rooms. Most have a spin to live at.
fn old_link(edit rng: random.Rng) -> Text {
  radius = rng.between(50, 250)
  spin = if rng.chance(0.8) { livable_spin(radius) } else { rng.between(0, 60) }
  without = rng.sample(Part.all, [0, 0, 2, 12][rng.below(4)]).map(part => part.name).join("-")
  "?people={rng.between(1, 2000)}&radius={radius}&spin={spin}&without={without}&seed={rng.below(99)}"
}

// Every room in its place, those that were left out, and the changes that are offered.
fn plan_in_words(design: Design) -> Text {
  station = grow(design)
  segments = station.decks.flat_map(deck => deck.segments)
  rooms = (segments + station.left_out.map(room => some(room))).map(
    room => "{room?.part.name else "vacant"} {room?.beds else 0}"
  )
  offers = remedies(design).map(offer => "{offer.population} {offer.radius} {offer.spin}")
  (rooms + offers).join(",")
}

fn fingerprint_of(links: [Text]) -> Int {
  var fingerprint: u32 = 0
  for link in links {
    for byte in plan_in_words(design_at(link)).bytes {
      fingerprint = fingerprint *% 31 +% u32(byte)
    }
  }

  Int(fingerprint)
}

// The figures were recorded from the page as it was then.
test "an old link has the same rooms in the same places, and the same offers" {
  set_time_limit(2m)
  (batch, recorded) = each((1, 3397858260), (2, 3795334829), (3, 1342175579), (4, 3284409933))
  var rng = random.new(batch)
  expect fingerprint_of(List.filled_by(25, _ => old_link(edit rng))) == recorded
}

// A link as the page wrote them before it told a room that's kept as it grew from one that's
// chosen.
fn old_link_with_kept_rooms(seed: u16) -> Text {
  design = sample_of_chosen_rooms(seed)
  kept = design.kept.map((site, room) => "{room.part.name}.{site.deck.name}.{site.segment}")
  "{address_of(design.with_all_released())}&kept={kept.join("-")}"
}

// The figures were recorded from the page as it was then.
test "so has an old link with kept rooms" {
  set_time_limit(2m)
  (batch, recorded) = each((0, 311879632), (1, 218790150), (2, 1689165601), (3, 2401376775))
  links = List.filled_by(25, at => old_link_with_kept_rooms(u16(25 * batch + at)))
  expect fingerprint_of(links) == recorded
}

test "an unreadable count is dropped, and the rest of the link stands" {
  bad = "gym.0-gym.100-gym.1.5-gym.-2-gym.x-gym.-gym-moat.3-farms.2--.4"
  design = design_at("?people=77&counts=pool.1-{bad}-theater.99-pool.2")
  expect design.population == 77
  expect design.counts.map((part, count) => "{part.name} {count}") == ["pool 1", "theater 99"]
}

test "an unreadable kept room is dropped, and of two in one place the first stands" {
  bad = "moat.rim1.1-gym.rim9.1-gym.hub2.1-gym.rim1-gym.rim1.0-gym.rim1.-3-gym--gym.rim1.{"9".repeat(30)}"
  design = design_at("?people=77&kept=docks.hub.1-pool.rim1.9.x.4-{bad}-gym.rim1.9.500")
  expect design.population == 77
  expect design.kept_in_order()
      .map(((site, room)) => "{room.part.name} {site.deck.label} {site.segment}")
    == ["pool Rim 1 4", "pool Rim 1 9", "gym Rim 1 500", "docks Hub 1"]
}

test "only a room that's kept can be kept as it grew, and an unreadable one counts as chosen" {
  design = design_at("?kept=pool.rim1.4.9-docks.hub.1.2&grown=rim1.9.5.x.0-moat.4-rim1--hub.1")
  expect design.kept_in_order().map(((_, room)) => room.is_as_grown) == [false, true, true, false]
}

// Many servers refuse an address of over 8 KB.
test "the link is short enough to open, even with a room kept in every segment" {
  var design = Design {}
  for deck in DeckName.all {
    for segment in 1..=98 {
      design.kept[Site { deck, segment }] = Kept { part: Part.all[segment % 16] }
    }
  }

  expect "{address_of(design)}".size < 4096 and design_at("{address_of(design)}") == design

  for _, edit room in design.kept { room.is_as_grown = true }

  expect "{address_of(design)}".size < 6144 and design_at("{address_of(design)}") == design
}

test "a server is sent no more than that, even if each of those rooms has the longest name" {
  var design = Design {}
  for deck in DeckName.all {
    for segment in 1..=98 {
      design.kept[Site { deck, segment }] = Kept {
        part: Part.all[segment % 16],
        name: Name.of("🚀".repeat(20)),
      }
    }
  }

  address = "{address_of(design)}"
  expect address.cut('#').0.size < 4096 and design_at(address) == design
}

test "names come back from the address character for character" (seed: u16) {
  expect design_at("{address_of(sample_design(seed))}") == sample_design(seed)
}

fn names_at(fragment: Str) -> List<Text> {
  design = design_at("?people=77&kept=pool.rim1.6-docks.hub.1#{fragment}")
  expect design.population == 77
  design.kept_in_order().map(((_, room)) => "{room.part.name}: {room.name else "no name"}")
}

test "a name that's unreadable or would be refused is dropped, and its room stays kept" {
  bad = each("a".repeat(21), "", "%20", "a%0Ab", "a%00", "%E2%80%AEa", "50%", "a%2", "Zo%C3", "%FF")
  expect names_at("rim1.6={bad}&hub.1=Gate") == ["pool: no name", "docks: Gate"]
}

test "a name needs just one segment, even if only one of several can be read" {
  place = each("rim1.6.7", "rim1.6.x", "rim1.0.6", "rim1.6.")
  expect names_at("{place}=Twins") == ["pool: no name", "docks: no name"]
}

test "a link's names are tidied, need a kept room, and of two for one room the first stands" {
  bad = "rim1.7=Stray&rim9.6=A&rim1.0=B&rim1.x=C&rim1=D&rim1.6&&=E"
  expect names_at("{bad}&rim1.6=%20Blue%20%20Lagoon&rim1.6=Other")
    == ["pool: Blue Lagoon", "docks: no name"]
}
