import random
import ../helpers { design_at }
import ../link { address_of }
import ./balance { counterweight, would_wobble }
import ./design { Design }
import ./samples { room_at, sample_design, uses_of }
import ./station { grow }
import ./waiting { waiting_rooms }

test "a choice is either put in its place with no other kept room waiting for it, or rightly refused" (
  seed: u16,
) {
  var rng = random.new(seed)
  before = grow(sample_design(seed))
  deck = rng.below(before.decks.size)
  place = Place { deck, slot: rng.below(before.decks[deck].segments.size) }
  part = rng.choice(choices_at(before, place)) else return

  if design_after_keeping(before, place, part) is some(design) {
    after = grow(design)
    expect after.decks[deck].segments[place.slot]?.part == part
    was_kept = before.design.kept.get(before.site_of(place))
    expect design.kept[before.site_of(place)].name
      == if was_kept?.part == part { was_kept?.name } else { none }
    expect waiting_rooms(after)
      .all(room => waiting_rooms(before).any(old_room => old_room.site == room.site))
    for site, kept in before.design.kept {
      if site == before.site_of(place) { continue }
      expect design.kept[site].part == kept.part and design.kept[site].name == kept.name
    }
  } else {
    expect before.rooms_missing(part) == 0
    for other in before.places_of([part]) {
      expect other != place and before.design.kept.get(before.site_of(other))?.part == part
    }
  }
}

fn open_link_to(design: Design) -> Station { grow(design_at("{address_of(design)}")) }

fn expect_unmoved(after: Station, before: Station) {
  expect uses_of(after) == uses_of(before) and after.left_out == before.left_out
  expect counterweight(after.decks) == counterweight(before.decks)
}

fn unkept_rooms(station: Station) -> List<Place> {
  station.places_of(Part.all).filter(place => station.decks[place.deck].kept[place.slot] is none)
}

// Keeps the room that's there, and checks that neither this nor releasing it again moves anything.
fn keep_in_place(before: Station, place: Place) -> Station {
  room = room_at(before, place)
  after = open_link_to(design_after_keeping(before, place, room.part) else panic("it was refused"))
  expect after.decks[place.deck].kept[place.slot] == room.part
  expect_unmoved(after, before)
  if room.beds == 0 or room.beds == 16 {
    expect after.decks.map(deck => deck.segments) == before.decks.map(deck => deck.segments)
  }

  if before.decks[place.deck].kept[place.slot] is none {
    expect_unmoved(open_link_to(after.design.with_released(after.site_of(place))), before)
  } else {
    expect after.design == before.design
  }

  after
}

test "a bedroom that's part empty fills up when it's kept, and another takes its turn" {
  var station = grow(Design { population: 35 })
  for _ in 0..2 {
    place = unkept_rooms(station).first_where(place => beds_at(station, place) == 3)
      else panic("one bedroom has the last three beds")
    station = keep_in_place(station, place)
    expect beds_at(station, place) == 16 and station.beds() == 35
  }
}

fn beds_at(station: Station, place: Place) -> Int {
  station.decks[place.deck].segments[place.slot]?.beds else 0
}

// One of the things that may move rooms.
fn some_change(station: Station, edit rng: random.Rng) -> Design {
  var design = copy station.design
  match rng.below(7) {
    0 => design.seed = design.seed +% 1
    1 => design.population = max(design.population + rng.between(-60, 60), 1)
    2 => design.radius = max(design.radius + rng.between(-5, 5), 50)
    3 => design.spin += rng.between(-1, 1)
    4 => design = design.with_count(:pool, rng.between(1, 4))
    5 => design = design.with_released(rng.choice(design.kept.keys()) else return design)
    else => {
      place = Place { deck: rng.below(station.decks.size), slot: rng.below(8) }
      part = rng.choice(choices_at(station, place)) else return design
      design = design_after_keeping(station, place, part) else return design
    }
  }

  design
}

test "whatever was done before, keeping a room where it stands moves nothing" (seed: u16) {
  set_time_limit(5m)
  var rng = random.new(seed), station = grow(sample_design(seed))
  for _ in 0..3 {
    for place in rng.sample(station.places_of(Part.all), 2) {
      station = keep_in_place(station, place)
    }

    station = open_link_to(some_change(station, edit rng))
  }
}

test "nor does keeping every room in turn, beside five pools or on a wheel that wobbles" {
  set_time_limit(5m)
  (address, rooms, beds, wobbles) = each(
    ("?kept=pool.rim1.1.2.3.4.5", 95, 420, false),
    ("?people=1200&kept=pool.rim1.1.2.3.4.5", 101, 784, false),
    ("?people=69&radius=162&spin=38&seed=5", 11, 0, true),
  )
  var station = grow(design_at(address))
  expect unkept_rooms(station).size == rooms and would_wobble(station.decks) == wobbles
  for place in unkept_rooms(station) {
    station = keep_in_place(station, place)
    expect station.beds() == beds
  }
}

test "nor do ten keeps each, after a Regrow, a choice and a change of population" {
  set_time_limit(2m)
  var rng = random.new(1), station = grow(design_at("?kept=pool.rim1.1"))
  for round in 0..4 {
    station = open_link_to(match round {
      0 => station.design
      1 => Design { ..station.design, seed: 2 }
      2 => with_an_orchard_on_rim_2(station)
      else => Design { ..station.design, population: 421 }
    })

    for place in rng.sample(unkept_rooms(station), 10) { station = keep_in_place(station, place) }

    expect waiting_rooms(station).is_empty()
  }

  expect station.design.kept.size == 42
}

fn with_an_orchard_on_rim_2(station: Station) -> Design {
  orchards = station.places_of([:orchards])
  place = unkept_rooms(station).first_where(place => place.deck == 1 and not orchards.has(place))
  design_after_keeping(station, place else panic("Rim 2 has other rooms"), :orchards)
    else panic("there's an orchard to spare")
}
