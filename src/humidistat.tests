import ./advice { End }
import ./plain
import ./samples
import ./sorption { settled_at }

// The panels bear any air from the one percent to the other.
fn bearing(low: Percent, high: Percent) -> Ends {
  Ends { low: End { percent: low, set_by: none }, high: End { percent: high, set_by: none } }
}

test "each end goes to the nearest multiple of 5" {
  (percent, setting): (Percent, Percent) =
    each((0, 0), (2, 0), (3, 5), (40, 40), (41, 40), (42, 40), (43, 45), (44, 45), (98, 100))
  expect round(Range { low: percent, high: 100 }, bearing(0, 100))?.low == setting
  expect round(Range { low: 0, high: percent }, bearing(0, 100))?.high == setting
}

test "an end goes the other way if a panel can't bear the nearest" {
  exact = Range { low: 42, high: 63 }
  expect round(exact, bearing(42, 63)) == Range { low: 45, high: 60 }
  expect round(exact, bearing(41, 65)) == Range { low: 45, high: 65 }
  expect round(exact, bearing(40, 64)) == Range { low: 40, high: 60 }
}

test "the ends may meet, even outside the exact range" {
  expect round(Range { low: 44, high: 46 }, bearing(44, 46)) == Range { low: 45, high: 45 }
  expect round(Range { low: 71, high: 72 }, bearing(71, 79)) == Range { low: 75, high: 75 }
  expect round(Range { low: 28, high: 29 }, bearing(25, 29)) == Range { low: 25, high: 25 }
}

test "there's no range if the panels bear no setting" {
  (low, high): (Percent, Percent) = each((41, 44), (41, 42), (43, 44), (99, 99))
  expect round(Range { low, high }, bearing(low, high)) is none
}

test "no weather within a rounded range splits or crushes a panel" (seed: u64) {
  panels = samples.panels(seed, 3)
  Ends { low, high } = advice.ends(panels, advice.range_around([320, 680]))
  if low.percent > high.percent { return }
  exact = Range { low: low.percent, high: high.percent }
  range = round(exact, advice.ends(panels, any_air)) else return
  air = samples.air(seed, 300, settled_at(range.low), settled_at(range.high))
  for panel in panels {
    outcome = plain.simulate(panel, air)
    expect outcome.most_tension * 5 <= panel.strain_limit * 4 and outcome.crushed == 0
  }
}
