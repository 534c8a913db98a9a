import ./station { grow }

fn really_fits(design: Design) -> Bool { grow(design).left_out.is_empty() }

test "the quick check agrees with growing the station" (design: Design) {
  expect everything_fits(design) == really_fits(design)
}

test "each remedy works, and turns away no more people than it has to" (design: Design) {
  for remedy in remedies(design) {
    expect really_fits(remedy) and remedy.parts == design.parts
    if remedy.population != design.population {
      expect not really_fits(Design { ..remedy, population: remedy.population + 1 })
    }
  }
}

test "there's always a ring for everyone, even the largest town with every part" {
  expect remedies(Design { population: 2000 }).any(remedy => remedy.population == 2000)
}

expect remedies(Design {}).is_empty()
