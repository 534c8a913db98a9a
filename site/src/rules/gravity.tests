// The textbook wheel has Earth's gravity at 224 m and 2 rpm.
expect gravity_at(224, 20) == 100
expect gravity_at(112, 20) == 50
expect gravity_at(224, 40) == 401
expect gravity_at(250, 0) == 0

expect seconds_a_turn(30) == 20.0
expect seconds_a_turn(0) is none

test "gravity agrees with the formula in ordinary units" (radius: Meters, spin: Spin) {
  radians_a_second = (F64(spin) / 10.0 * 360.0 / 60.0).to_radians()
  in_g = radians_a_second * radians_a_second * F64(radius) / 9.80665
  expect (F64(gravity_at(radius, spin)) / 100.0 - in_g).abs() <= 0.005001
}

// A slip in the constant's last digits only shows where a figure is on the edge of rounding.
test "every radius and spin has the gravity that the formula rounds to" {
  for radius in 0..=250 {
    for spin in 0..=60 {
      radians_a_second = F64(spin) / 10.0 * 2.0 * 3.141592653589793 / 60.0
      in_g = radians_a_second * radians_a_second * F64(radius) / 9.80665
      expect F64(gravity_at(radius, spin)) == (in_g * 100.0).round()
    }
  }
}
