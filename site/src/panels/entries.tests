test "every number is read exactly, with any zeros after it, and only if it's in range" {
  for zeros in ["", "0", "00", "0".repeat(30)] {
    for number in 0..=2100 {
      whole = if zeros == "" { "{number}" } else { "{number}.{zeros}" }
      expect PopulationEntry.read(whole)?.population
        == if 1 <= number <= 2000 { number } else { none }
      expect RadiusEntry.read(whole)?.radius == if 50 <= number <= 250 { number } else { none }
      expect CountEntry.read(whole)?.count == if 1 <= number <= 99 { number } else { none }
      expect SpinEntry.read("{number / 10}.{number % 10}{zeros}")?.spin
        == if number <= 60 { number } else { none }
    }
  }
}

expect SpinEntry { spin: 20 }.text() == "2.0" and SpinEntry.read("2") == SpinEntry { spin: 20 }
