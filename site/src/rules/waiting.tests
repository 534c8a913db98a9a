import ./design { Design }
import ./samples { keeping, sample_design }
import ./station { grow }

fn waits(design: Design) -> List<Wait?> { kept_rooms(grow(design)).map(room => room.wait) }

test "a room waits for its deck, its segment, its gravity or its tick" {
  gym = keeping(Design {}, :gym, :rim1, [30])
  expect waits(gym) == [none]
  expect waits(Design { ..gym, spin: 31 }) == [:unsuited(86)]
  expect waits(Design { ..gym, radius: 76 }) == [:no_segment(28)]
  expect waits(Design { ..gym, parts: [:pool] }) == [:unticked]
  expect waits(keeping(Design {}, :farms, :rim4, [1])) == [:no_deck]
}

test "if a part has too few rooms, those nearest the rim stay, and then the lowest numbers" {
  pools = keeping(keeping(Design {}, :pool, :rim2, [5]), :pool, :rim1, [9, 4])
  expect waits(Design { ..pools, population: 201 }) == [none, none, none]
  expect waits(Design { ..pools, population: 200 }) == [none, none, :too_few_rooms]
  expect waits(pools.with_count(:pool, 1)) == [none, :too_few_rooms, :too_few_rooms]
}

test "a room that waits for another reason doesn't use up its part's rooms" {
  docks = keeping(keeping(Design {}, :docks, :rim1, [1]), :docks, :hub, [8])
  expect waits(docks) == [:unsuited(97), none]
}

test "every kept room is either in its place or waiting, and never both" (seed: u16) {
  station = grow(sample_design(seed))
  waiting = waiting_rooms(station)
  for site, kept in station.design.kept {
    part = kept.part
    is_there = station.places_of([part]).any(place => station.site_of(place) == site)
    expect waiting.count(room => room.site == site and room.part == part)
      == if is_there { 0 } else { 1 }
  }
}
