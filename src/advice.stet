// Finds the humidity range to recommend.
//
// The search asks what each panel could bear if the air stayed at one end of the range for good, so
// its answer doesn't depend on this year's weather. A replay of the log then has the last word.
part advice_proof

import ./panel { Hour, Outcome, Panel, Water, max_hours }
import ./plain
import ./risks
import ./sorption { Humidity, Moisture, settled_moisture }
import ./weather { Weather }

pub type Percent = i32 where 0 <= it <= 100

pub data Range { low: Percent, high: Percent } where low <= high

// One end of a range, with the position of a panel that can't bear a percent beyond it. There's no
// such panel if the search went as far as it was asked to.
pub data End { percent: Percent, set_by: Size? }

fn End.moved(self, by: Size) -> End {
  End { percent: @percent, set_by: @set_by.map(position => Size(position + by)) }
}

pub data Ends { low: End, high: End }

// If no air suits every panel, the low end is above the high one.
pub fn Ends.is_range(self) -> Bool { @low.percent <= @high.percent }

// The range to search, which has ordinary room air and each of these humidities in it. Nothing is
// gained by advising air that's drier or damper than any that the piece will meet or has known.
pub fn range_around(humidities: [Humidity]) -> Range {
  var low: Percent = 40, high: Percent = 60
  for humidity in humidities {
    low = min(low, humidity / 10)
    high = max(high, (humidity + 9) / 10)
  }

  Range { low, high }
}

fn bears_dry(panel: Panel, percent: Percent) -> Bool {
  shrinkage = -plain.settled_swelling(panel, settled_moisture(percent * 10))
  panel.joint is :floating or shrinkage - panel.shrink_room <= risks.safe_tension(panel)
}

fn bears_damp(panel: Panel, percent: Percent) -> Bool {
  swelling = plain.settled_swelling(panel, settled_moisture(percent * 10))
  swelling - panel.swell_room <= panel.crush_limit
}

fn low_end(panels: [Panel], from: Percent) -> End {
  claim every panel in panels { bears_dry(panel, result.percent) }

  var end = End { percent: from, set_by: none }
  for i, panel in panels {
    while not bears_dry(panel, end.percent) { end = End { percent: end.percent + 1, set_by: i } }
  }

  end
}

fn high_end(panels: [Panel], from: Percent) -> End {
  claim every panel in panels { bears_damp(panel, result.percent) }

  var end = End { percent: from, set_by: none }
  for i, panel in panels {
    while not bears_damp(panel, end.percent) { end = End { percent: end.percent - 1, set_by: i } }
  }

  end
}

// The log's air, as a humidifier and a dehumidifier that were set to the range would leave it.
pub fn held_within(hours: [Humidity], low: Percent, high: Percent) -> Weather {
  require low <= high, hours.size <= max_hours, hours.size % weather.day_hours == 0
  claim result.air()
    == hours.map(humidity => settled_moisture(min(max(humidity, low * 10), high * 10)))

  weather.of(hours, humidity => settled_moisture(humidity.clamp(low * 10, high * 10)))
}

pub spec fn is_unharmed(panel: Panel, outcome: Outcome) -> Bool {
  outcome.most_tension < panel.strain_limit
    and outcome.first_over_limit is none
    and outcome.crushed == 0
}

pub fn ends(panels: [Panel], searched: Range) -> Ends {
  // advice_proof.stet shows that this covers any weather between them.
  claim every panel in panels {
    bears_dry(panel, result.low.percent) and bears_damp(panel, result.high.percent)
  }

  Ends { low: low_end(panels, searched.low), high: high_end(panels, searched.high) }
}

// Takes in the ends of some more panels, which have `before` others ahead of them on the list.
pub fn Ends.narrow(edit self, later: Ends, before: Size) {
  claim @low.percent == max(old @low.percent, later.low.percent)
  claim @high.percent == min(old @high.percent, later.high.percent)

  if later.low.percent > @low.percent { @low = later.low.moved(before) }
  if later.high.percent < @high.percent { @high = later.high.moved(before) }
}
