import ./samples

test "every hour is kept" (seed: u64) {
  air = samples.air(seed, 10 * day_hours, 4000, 4002)
  kept = of(air, moisture => moisture)
  claim kept.air() == air
  expect kept.days == 10
}

test "steady days in the same air are one spell" {
  air = List.filled(72, Moisture(5)) + List.filled(24, Moisture(6))
  expect of(air, moisture => moisture).spells == [:steady(5, 3), :steady(6, 1)]
}
