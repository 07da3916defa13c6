import ./lanes
import ./samples

fn expect_bracketed(panels: [Panel], air: [Moisture]) {
  days = samples.whole_days(air)
  exact = lanes.simulate(panels, days)
  for i, bracket in simulate(panels, days) { expect bracket.holds(exact[i]) }
}

test "any panel in any air is bracketed" (panels: List<Panel>, air: List<Moisture>) {
  expect_bracketed(panels, air)
}

test "likely panels are too, in full blocks and part blocks" (seed: u64, count: u8) {
  expect_bracketed(samples.panels(seed, count % 40), samples.air(seed, 120, 4000, 16_000))
}

test "so is a panel in steady spells, whichever way its shares move" (panel: Panel, seed: u64) {
  levels = samples.air(seed, 200, 0, 30_000).chunks(40).map(chunk => chunk[0])
  air = levels.flat_map(level => List.filled(day_hours * (1 + level % 3), level))
  expect_bracketed([samples.panels(seed, 1)[0]], air)
  expect_bracketed([panel], air)
}

// The air moves by a unit or two, where rounding down is all that the exact shares do.
test "so are movements that are no larger than the doubt" (seed: u64) {
  panels = samples.panels(seed, 8).map(panel => {
    Panel { ..panel, start: 10_001, swell_room: 2, shrink_room: 1, crush_limit: 1, strain_limit: 3 }
  })

  expect_bracketed(panels, samples.air(seed, 120, 9999, 10_003))
}

test "so are the slowest and quickest shares, with the largest gains, for months" {
  extreme = [1, 2, 100, 65_535, 65_536].flat_map(rate => [0, 30_000].flat_map(start => {
    [0, 16_384].map(first_gain => Panel {
      ..samples.quick,
      start: Moisture(start),
      rates: [i32(rate), i32(rate), i32(rate), i32(rate)],
      gains: [i32(first_gain), 16_384, 16_384, 16_384],
    })
  }))

  steady = List.filled(40 * day_hours, Moisture(30_000))
  expect_bracketed(extreme, samples.air(1, 50 * day_hours, 0, 30_000) + steady)
}

// The slowest share takes seven years to follow the air, and its rounding piles up all that time.
test "so are slow shares through many years of changing days and steady months" {
  set_time_limit(120s)
  slow = [1, 2, 3, 7, 50, 1000, 30_000, 65_536].flat_map(rate => [0, 30_000].map(start => Panel {
    ..samples.quick,
    start: Moisture(start),
    rates: [i32(rate), 1, i32(rate), 65_535],
    gains: [16_384; 4],
    swell_room: 100_000,
    strain_limit: 200_000,
  }))

  var air = List<Moisture>()
  for year in 0..12 {
    air.append(samples.air(u64(year), 165 * day_hours, 20_000, 30_000))
    air.grow_by(200 * day_hours, if year % 4 == 3 { 0 } else { 30_000 })
  }

  expect_bracketed(slow + samples.panels(1, 16), air)
}

test "an ordinary panel's bracket is a few millionths wide" {
  panel = Panel { ..samples.quick, rates: [200, 2000, 20_000, 60_000] }
  bracket = simulate([panel], samples.whole_days(samples.air(1, 480, 7000, 13_000)))[0]
  expect bracket.worst.swelling - bracket.best.swelling <= 8
  expect bracket.worst.shrinkage - bracket.best.shrinkage <= 8
}
