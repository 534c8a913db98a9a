import ./station { grow }

fn really_fits(design: Design) -> Bool { grow(design).left_out.is_empty() }

test "the quick check agrees with growing the station" (design: Design) {
  expect everything_fits(design) == really_fits(design)
}

test "each remedy works, and turns away no more people than it has to" (design: Design) {
  for remedy in remedies(design) {
    expect really_fits(remedy) and remedy.parts == design.parts
    if remedy.population != design.population {
      expect not really_fits(Design { ..remedy, population: remedy.population + 1 })
    }
  }
}

test "no smaller turn of the spin or the radius than the one offered would do" (design: Design) {
  if everything_fits(design) { return }
  offers = remedies(design)
  for spin in 0..=60 {
    if not everything_fits(Design { ..design, spin }) { continue }
    expect offers.any(
      offer => offer == Design { ..copy design, spin: offer.spin }
        and (offer.spin - design.spin).abs() <= (spin - design.spin).abs()
    )
  }

  for radius in 50..=250 {
    if not everything_fits(Design { ..design, radius }) { continue }
    expect offers.any(
      offer => offer == Design { ..copy design, radius: offer.radius }
        and (offer.radius - design.radius).abs() <= (radius - design.radius).abs()
    )
  }
}

test "there's always a ring for everyone, even the largest town with every part" {
  expect remedies(Design { population: 2000 }).any(remedy => remedy.population == 2000)
}

expect remedies(Design {}).is_empty()
