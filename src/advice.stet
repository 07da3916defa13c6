// Finds the humidity range to recommend.
//
// The search asks what each panel could bear if the air stayed at one end of the range for good, so
// its answer doesn't depend on this year's weather. A replay of the log then has the last word.
part advice_proof

import ./panel { Hour, Outcome, Panel, Water, max_hours }
import ./plain
import ./risks
import ./sorption {
  Humidity, Moisture, Percent, humidity_of, one_percent, settled_at, settled_moisture,
}
import ./weather { Weather }

pub data Range { low: Percent, high: Percent } where low <= high

pub fn Range.driest(self) -> Humidity { humidity_of(@low) }
pub fn Range.dampest(self) -> Humidity { humidity_of(@high) }

pub spec fn Range.has(self, humidity: Humidity) -> Bool {
  humidity_of(@low) <= humidity <= humidity_of(@high)
}

// One end of a range, with the position of a panel that can't bear a percent beyond it. There's no
// such panel if the search went as far as it was asked to.
pub data End { percent: Percent, set_by: Size? }

fn End.moved(self, by: Size) -> End {
  End { percent: @percent, set_by: @set_by.map(position => Size(position + by)) }
}

pub data Ends { low: End, high: End }

// If no air suits every panel, the low end is above the high one.
pub fn Ends.is_range(self) -> Bool { @low.percent <= @high.percent }

pub fn Ends.range(self) -> Range? {
  if @is_range() { Range { low: @low.percent, high: @high.percent } } else { none }
}

// The range to search, which has ordinary room air and each of these humidities in it. Nothing is
// gained by advising air that's drier or damper than any that the piece will meet or has known.
pub fn range_around(humidities: [Humidity]) -> Range {
  claim every humidity in humidities { result.has(humidity) }
  claim result.low == 40
    or result.low < 40 and humidities.any(humidity => humidity < humidity_of(result.low + 1))
  claim result.high == 60
    or result.high > 60 and humidities.any(humidity => humidity > humidity_of(result.high - 1))

  var low: Percent = 40, high: Percent = 60
  for humidity in humidities {
    low = min(low, humidity / one_percent)
    high = max(high, humidity.ceil_div(one_percent))
  }

  Range { low, high }
}

fn bears_dry(panel: Panel, percent: Percent) -> Bool {
  shrinkage = -plain.settled_swelling(panel, settled_at(percent))
  panel.joint is :floating or shrinkage - panel.shrink_room <= risks.safe_tension(panel)
}

fn bears_damp(panel: Panel, percent: Percent) -> Bool {
  swelling = plain.settled_swelling(panel, settled_at(percent))
  swelling - panel.swell_room <= panel.crush_limit
}

// Every panel bears this end, and it's either where the search began, or a percent short of what
// the panel that it names can't bear.
spec fn End.is_lowest(self, panels: [Panel], from: Percent) -> Bool {
  (every panel in panels { bears_dry(panel, @percent) }) and match @set_by {
    none => @percent == from
    some(i) => i < panels.size and @percent > from and not bears_dry(panels[i], @percent - 1)
  }
}

spec fn End.is_highest(self, panels: [Panel], from: Percent) -> Bool {
  (every panel in panels { bears_damp(panel, @percent) }) and match @set_by {
    none => @percent == from
    some(i) => i < panels.size and @percent < from and not bears_damp(panels[i], @percent + 1)
  }
}

// advice_proof.stet shows that any weather between these is safe, and that no wider range is.
pub spec fn Ends.are_for(self, panels: [Panel], searched: Range) -> Bool {
  @low.is_lowest(panels, searched.low) and @high.is_highest(panels, searched.high)
}

fn low_end(panels: [Panel], from: Percent) -> End {
  claim result.is_lowest(panels, from)

  var end = End { percent: from, set_by: none }
  for i, panel in panels {
    invariant end.is_lowest(panels[..i], from)

    spec earlier = end
    while not bears_dry(panel, end.percent) {
      invariant end == earlier
        or end.percent > earlier.percent
          and end.set_by == i
          and not bears_dry(panel, end.percent - 1)

      end = End { percent: end.percent + 1, set_by: i }
    }

    // The earlier panels still bear it, since it only got damper.
    prove every done in 0..i { bears_dry(panels[done], end.percent) } by {
      bears_less(panels[done], earlier.percent, end.percent)
    }
  }

  end
}

fn high_end(panels: [Panel], from: Percent) -> End {
  claim result.is_highest(panels, from)

  var end = End { percent: from, set_by: none }
  for i, panel in panels {
    // As in `low_end`, the end is right for the panels so far.
    invariant end.is_highest(panels[..i], from)

    spec earlier = end
    while not bears_damp(panel, end.percent) {
      invariant end == earlier
        or end.percent < earlier.percent
          and end.set_by == i
          and not bears_damp(panel, end.percent + 1)

      end = End { percent: end.percent - 1, set_by: i }
    }

    // The earlier panels still bear it, since it only got drier.
    prove every done in 0..i { bears_damp(panels[done], end.percent) } by {
      // As in `low_end`, but the other way.
      bears_less(panels[done], end.percent, earlier.percent)
    }
  }

  end
}

// The log's air, as a humidifier and a dehumidifier that were set to the range would leave it.
pub spec fn held_air(hours: [Humidity], range: Range) -> [Moisture] {
  (low, high) = (humidity_of(range.low), humidity_of(range.high))
  hours.map(humidity => settled_moisture(min(max(humidity, low), high)))
}

pub fn held_within(hours: [Humidity], range: Range) -> Weather {
  require hours.size <= max_hours, hours.size % weather.day_hours == 0
  claim result.air() == held_air(hours, range)

  weather.of(hours, humidity => settled_moisture(humidity.clamp(range.driest(), range.dampest())))
}

pub spec fn is_unharmed(panel: Panel, outcome: Outcome) -> Bool {
  outcome.most_tension * 5 <= panel.strain_limit * 4
    and outcome.most_tension < panel.strain_limit
    and outcome.first_over_limit is none
    and outcome.crushed == 0
}

pub fn ends(panels: [Panel], searched: Range) -> Ends {
  claim result.are_for(panels, searched)

  Ends { low: low_end(panels, searched.low), high: high_end(panels, searched.high) }
}

// Takes in the ends of some more panels, which have `before` others ahead of them on the list.
pub fn Ends.narrow(edit self, later: Ends, before: Size) {
  claim @low.percent == max(old @low.percent, later.low.percent)
  claim @high.percent == min(old @high.percent, later.high.percent)
  claim self == narrowed(old self, later, before)

  if later.low.percent > @low.percent { @low = later.low.moved(before) }
  if later.high.percent < @high.percent { @high = later.high.moved(before) }
}
