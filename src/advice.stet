// Finds the humidity range to recommend.
//
// The search asks what each panel could bear if the air stayed at one end of the range for good, so
// its answer doesn't depend on this year's weather. A replay of the log then has the last word.
part advice_proof

import ./lanes
import ./panel { Hour, Outcome, Panel, Water, max_hours }
import ./plain
import ./risks
import ./sorption { Humidity, Moisture, settled_moisture }

pub type Percent = i32 where 0 <= it <= 100

pub data Range { low: Percent, high: Percent } where low <= high

// One end of a range, with the position of a panel that can't bear a percent beyond it. There's no
// such panel if the search went as far as it was asked to.
pub data End { percent: Percent, set_by: Size? }

pub type Advice =
  | keep_within(low: End, high: End, replay: List<Outcome>)
  | no_range(low: End, high: End)  // The low end is above the high one.

// The range to search, which has ordinary room air and each of these humidities in it. Nothing is
// gained by advising air that's drier or damper than any that the piece will meet or has known.
pub fn range_around(humidities: [Humidity]) -> Range {
  var low: Percent = 40, high: Percent = 60
  for humidity in humidities {
    low = min(low, humidity / 10)
    high = max(high, (humidity + 9) / 10)
  }

  Range { low, high }
}

fn bears_dry(panel: Panel, percent: Percent) -> Bool {
  shrinkage = -plain.settled_swelling(panel, settled_moisture(percent * 10))
  panel.joint is :floating or shrinkage - panel.shrink_room <= risks.safe_tension(panel)
}

fn bears_damp(panel: Panel, percent: Percent) -> Bool {
  swelling = plain.settled_swelling(panel, settled_moisture(percent * 10))
  swelling - panel.swell_room <= panel.crush_limit
}

fn low_end(panels: [Panel], from: Percent) -> End {
  claim every panel in panels { bears_dry(panel, result.percent) }

  var end = End { percent: from, set_by: none }
  while panels.find_where(panel => not bears_dry(panel, end.percent)) is some(weak) {
    end = End { percent: end.percent + 1, set_by: weak }
  }

  end
}

fn high_end(panels: [Panel], from: Percent) -> End {
  claim every panel in panels { bears_damp(panel, result.percent) }

  var end = End { percent: from, set_by: none }
  while panels.find_where(panel => not bears_damp(panel, end.percent)) is some(weak) {
    end = End { percent: end.percent - 1, set_by: weak }
  }

  end
}

// The log's air, as a humidifier and a dehumidifier that were set to the range would leave it.
pub fn held_within(hours: [Humidity], low: Percent, high: Percent) -> List<Moisture> {
  require low <= high
  claim result.size == hours.size
  claim every i in 0..hours.size {
    result[i] == settled_moisture(min(max(hours[i], low * 10), high * 10))
  }

  hours.map(humidity => settled_moisture(humidity.clamp(low * 10, high * 10)))
}

pub spec fn is_unharmed(panel: Panel, outcome: Outcome) -> Bool {
  outcome.most_tension < panel.strain_limit
    and outcome.first_over_limit is none
    and outcome.crushed == 0
}

pub fn advise(panels: [Panel], hours: [Humidity], searched: Range) -> Advice {
  require hours.size <= max_hours

  // The replay is of this log, held within the range, and every panel comes through it.
  claim if result is :keep_within(low, high, replay) {
    low.percent <= high.percent and replay.size == panels.size and every i in 0..panels.size {
      replay[i] == plain.simulate(panels[i], held_within(hours, low.percent, high.percent))
        and replay[i].most_tension < panels[i].strain_limit
    }
  }

  // advice_proof.stet shows that this covers any other weather too.
  claim if result is :keep_within(low, high, _) {
    every panel in panels {
      bears_dry(panel, low.percent) and bears_damp(panel, high.percent)
    }
  }

  low = low_end(panels, searched.low)
  high = high_end(panels, searched.high)
  if low.percent > high.percent { return :no_range(low, high) }

  replay = lanes.simulate(panels, held_within(hours, low.percent, high.percent))
  for i, panel in panels {
    if replay[i].most_tension >= panel.strain_limit or replay[i].crushed > 0 {
      panic("air inside the range can't do more than air that stays at its ends")
    }
  }

  :keep_within(low, high, replay)
}
