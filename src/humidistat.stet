// Rounds the recommended range to one that a humidistat can be set to.
import ./advice { Ends, Range }
import ./panel { Panel }
import ./sorption { Percent }

// The dial moves in steps of this many percent.
pub const step = 5

// Rounding can take an end past the air that was searched, so the panels are asked about all of it.
pub const any_air = Range { low: 0, high: 100 }

fn nearest_setting(percent: Percent) -> Percent { (percent + step / 2) / step * step }

// Each end goes to the nearest setting that every panel bears, if there's any. `bearable` has the
// panels' ends in `any_air`.
pub fn round(exact: Range, bearable: Ends) -> Range? {
  lowest = bearable.low.percent.round_up(step)
  highest = bearable.high.percent / step * step
  if lowest > highest { return none }

  Range {
    low: nearest_setting(exact.low).clamp(lowest, highest),
    high: nearest_setting(exact.high).clamp(lowest, highest),
  }
}

pub spec fn is_safe_setting(percent: Percent, panels: [Panel]) -> Bool {
  percent % 5 == 0 and advice.suits_all(panels, percent)
}

spec fn is_nearest_safe_setting(setting: Percent, end: Percent, panels: [Panel]) -> Bool {
  is_safe_setting(setting, panels) and every other: Percent {
    if is_safe_setting(other, panels) { (Int(setting) - end).abs() <= (Int(other) - end).abs() }
  }
}

pub spec fn is_rounded(rounded: Range?, exact: Range, panels: [Panel]) -> Bool {
  match rounded {
    none => every percent: Percent { not is_safe_setting(percent, panels) }
    some(range) => is_nearest_safe_setting(range.low, exact.low, panels)
      and is_nearest_safe_setting(range.high, exact.high, panels)
  }
}

pub proof fn rounding_is_nearest_and_safe(exact: Range, bearable: Ends, panels: [Panel]) {
  require bearable.are_for(panels, any_air)
  claim is_rounded(round(exact, bearable), exact, panels)

  prove every percent: Percent {
    advice.suits_all(panels, percent) == (bearable.low.percent <= percent <= bearable.high.percent)
  } by {
    advice.range_is_the_widest(panels, any_air, bearable, percent)
  }
}
