import ./samples { keeping, sample_design }
import ./station { grow }
import ./waiting { waiting_rooms }

fn really_fits(design: Design) -> Bool { grow(design).left_out.is_empty() }

fn waiting_sites(design: Design) -> List<Site> {
  waiting_rooms(grow(design)).map(room => room.site)
}

fn strands_a_room(design: Design, offer: Design) -> Bool {
  if design.kept.is_empty() { return false }
  before = waiting_sites(design)
  waiting_sites(offer).any(site => not before.has(site))
}

test "the quick check agrees with growing the station" (design: Design, seed: u16) {
  expect everything_fits(design) == really_fits(design)
  expect everything_fits(sample_design(seed)) == really_fits(sample_design(seed))
}

test "each remedy works, and turns away no more people than it has to" (design: Design, seed: u16) {
  expect_remedies_work(design)
  expect_remedies_work(sample_design(seed))
}

fn expect_remedies_work(design: Design) {
  for remedy in remedies(design) {
    expect really_fits(remedy) and remedy.parts == design.parts
    expect remedy.counts == design.counts and remedy.kept == design.kept
    expect not strands_a_room(design, remedy)
    if remedy.population != design.population {
      expect not really_fits(Design { ..remedy, population: remedy.population + 1 })
    }
  }
}

test "no smaller turn of the spin or the radius than the one offered would do" (design: Design) {
  expect_smallest_turns(design)
}

test "nor would one with rooms kept" (seed: u16) {
  set_time_limit(5m)
  expect_smallest_turns(sample_design(seed))
}

fn expect_smallest_turns(design: Design) {
  if everything_fits(design) { return }
  offers = remedies(design)
  for spin in 0..=60 {
    if not everything_fits(Design { ..design, spin }) { continue }
    is_matched = offers.any(
      offer => offer == Design { ..copy design, spin: offer.spin }
        and (offer.spin - design.spin).abs() <= (spin - design.spin).abs()
    )
    expect is_matched or strands_a_room(design, Design { ..design, spin })
  }

  for radius in 50..=250 {
    if not everything_fits(Design { ..design, radius }) { continue }
    is_matched = offers.any(
      offer => offer == Design { ..copy design, radius: offer.radius }
        and (offer.radius - design.radius).abs() <= (radius - design.radius).abs()
    )
    expect is_matched or strands_a_room(design, Design { ..design, radius })
  }
}

test "there's always a ring for everyone, even the largest town with every part" {
  expect remedies(Design { population: 2000 }).any(remedy => remedy.population == 2000)
}

expect remedies(Design {}).is_empty()

fn dials_offered(design: Design) -> List<(Int, Int, Int)> {
  remedies(design).map(offer => (Int(offer.population), Int(offer.radius), Int(offer.spin)))
}

test "fewer people aren't offered if a kept room would then be one too many" {
  // 464 people need four schools, and 500 need five. At 87 m, schools on Rim 1 need a slower spin.
  crowded = Design { population: 500 }
  expect dials_offered(keeping(crowded, :school, :rim1, [1, 2, 3, 4]))
    == [(500, 87, 32), (464, 80, 33)]
  expect remedies(keeping(crowded, :school, :rim1, [1, 2, 3, 4, 5]))
    .all(offer => offer.population == 500)
}

test "an offer doesn't bring one kept room back at the cost of another" {
  // Rim 1 has a segment 31 from 82 m, and that pool would take over from the one on Rim 2. From
  // 91 m the gravity there is too strong for it, so it goes on waiting.
  design = keeping(Design { population: 520 }.with_count(:pool, 1), :pool, :rim2, [1])
  expect dials_offered(design) == [(520, 88, 33), (480, 80, 33)]
  expect dials_offered(keeping(design, :pool, :rim1, [31])) == [(520, 91, 33), (480, 80, 33)]
}

test "nothing is offered for a room that only waits, or for a count that fits on no ring" {
  expect remedies(keeping(Design {}, :docks, :rim1, [1])).is_empty()
  expect remedies(Design {}.with_count(:flying_hall, 99)).is_empty()
}

test "no offer changes the population together with another dial, even if that would work" {
  design = Design { population: 2000, radius: 250, spin: 60 }.with_count(:pool, 99)
  expect remedies(design).is_empty() and not everything_fits(design)
  expect everything_fits(Design { ..design, population: 1800, spin: 19 })
}
