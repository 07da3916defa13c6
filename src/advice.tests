import ./samples { quick }

const everything = Range { low: 0, high: 100 }

// `quick` bears moisture from 7,600 to 11,333, which is 39.5% to 61.8% humidity.
test "the range is as wide as the weakest panel at each end allows" {
  tight = Panel { ..quick, joint: :floating, crush_limit: 1000 }
  expect ends([tight, quick], everything)
    == Ends { low: End { percent: 40, set_by: 1 }, high: End { percent: 56, set_by: 0 } }
}

test "panels with room to move leave the whole searched range" {
  loose = Panel { ..quick, joint: :floating, swell_room: 100_000 }
  expect ends([loose], range_around([205, 801]))
    == Ends { low: End { percent: 20, set_by: none }, high: End { percent: 81, set_by: none } }
}

test "there's no range for panels that were fixed in very different air" {
  found = ends([quick, Panel { ..quick, start: 16_000 }], everything)
  expect not found.is_range() and found.low.set_by == 1 and found.high.set_by == 0
}

test "a panel that was measured in the driest or dampest air has a range" {
  panel = Panel { ..quick, start: settled_moisture(each(0, 1000)), strain_limit: 1, crush_limit: 0 }
  Ends { low, high } = ends([panel], everything)
  expect low.percent == high.percent
}

test "a list has the same ends wherever it's cut in two" (seed: u64, cut: u8) {
  (panels, at) = (samples.panels(seed, 12), Size(cut % 13))
  var found = ends(panels[..at], everything)
  found.narrow(ends(panels[at..], everything), at)
  expect found == ends(panels, everything)
}

expect range_around([]) == Range { low: 40, high: 60 }
expect range_around([1000, 0]) == everything

test "the air is held to the ends of the range, and left alone inside it" {
  hours: List<Humidity> = [0, 455, 1000]
  held: List<Moisture> = [6170, settled_moisture(455), 9243]
  indoors = held_within(hours.repeat(8), Range { low: 30, high: 50 })
  claim indoors.air() == held.repeat(8)
}

test "no weather within the range splits or crushes a panel" (seed: u64) {
  panels = samples.panels(seed, 3)
  Ends { low, high } = ends(panels, everything)
  if low.percent > high.percent { return }
  air = samples.air(seed, 300, settled_at(low.percent), settled_at(high.percent))
  for panel in panels {
    outcome = plain.simulate(panel, air)
    expect outcome.most_tension < panel.strain_limit and outcome.crushed == 0
  }
}

test "a percent beyond either end puts the named panel at risk" {
  panels =
    samples.panels(each(1, 2, 3, 4, 5), 12).map(panel => Panel { ..panel, rates: quick.rates })
  Ends { low, high } = ends(panels, everything)
  expect low.percent <= high.percent
  driest = panels[low.set_by else panic("some are fixed")]
  dampest = panels[high.set_by else panic("some are tight")]
  too_dry = plain.simulate(driest, [settled_at(low.percent - 1)])
  expect too_dry.most_tension * 5 > driest.strain_limit * 4
  expect plain.simulate(dampest, [settled_at(high.percent + 1)]).crushed > 0
}
