import ./deck { segment_count }
import ./advice { remedies }
import ./design { Kept }
import ./gravity { gravity_at }
import ./parts { Part }
import ./samples { keeping, room_at, sample_design, uses_of }
import ./station { Station, grow }

// The rooms that don't wait, worked out from the rule in README.md and without the planner.
fn staying(design: Design) -> Map<Site, Kept> {
  could_stay = design.kept.filter((site, room) => hull.levels(design.radius).any(level => {
    part = room.part
    level.name == site.deck
      and site.segment <= segment_count(level.radius)
      and part.lightest <= gravity_at(level.radius, design.spin) <= part.heaviest
      and design.parts.has(part)
  }))

  could_stay.filter((site, room) => {
    ahead = could_stay.count((other, other_room) => {
      is_lower = other.deck == site.deck and other.segment < site.segment
      other_room.part == room.part and (Int(other.deck) < Int(site.deck) or is_lower)
    })

    ahead < design.rooms_needed(room.part)
  })
}

fn kept_on(station: Station) -> Map<Site, Part> {
  var found = Map<Site, Part>()
  for at, deck in station.decks {
    for slot, segment in deck.segments {
      if segment is some(room) and deck.kept[slot] is not none {
        found[Site { deck: station.levels[at].name, segment: slot + 1 }] = room.part
      }
    }
  }

  found
}

test "just the rooms that can stay are in place, and the others make no difference" (seed: u16) {
  design = sample_design(seed)
  station = grow(design)
  expect kept_on(station)
    == Map.of(staying(design).map((site, room) => (site, room.part)), pair => pair)

  unburdened = grow(Design { ..design, kept: staying(design) })
  expect station.decks == unburdened.decks and station.left_out == unburdened.left_out
}

test "kept rooms get their floor ahead of vital rooms" {
  station = grow(keeping(Design { population: 1200 }, :pool, :rim1, [1, 2, 3, 4, 5]))
  expect station.rooms_built(:pool) == 5 and station.rooms_built(:farms) == 24
  expect station.beds() == 784 and station.unhoused == 416
}

test "kept bedrooms are the first, so the one that's part empty is kept only if they all are" {
  beds = [[7][..], [7, 3][..], [7, 3, 5][..]].map(segments => {
    rim = grow(keeping(Design { population: 35 }, :bedrooms, :rim1, segments)).decks[0]
    segments.map(segment => rim.segments[segment - 1]?.beds else 0)
  })

  expect beds == [[16], [16, 16], [3, 16, 16]]
}

// choices.tests has the rooms that are kept as they grew.
test "choosing rooms in the places that they'd have with nothing kept moves nothing" {
  var design = Design { population: each(420, 1200) }
  before = grow(design)
  for place in before.places_of([:bedrooms, :pool, :reactor]) {
    design.kept[before.site_of(place)] = Kept { part: room_at(before, place).part }
    expect uses_of(grow(design)) == uses_of(before)
  }
}

fn unnamed(design: Design) -> Design {
  var bare = copy design
  for site, room in design.kept { bare.kept[site] = Kept { ..room, name: none } }

  bare
}

test "names make no difference to the plan, or to the changes that are offered" (seed: u16) {
  design = sample_design(seed)
  (named, bare) = (grow(design), grow(unnamed(design)))
  expect named.decks == bare.decks
    and named.left_out == bare.left_out
    and named.unhoused == bare.unhoused
  expect remedies(design).map(unnamed) == remedies(unnamed(design))
}
