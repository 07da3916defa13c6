// Rounds the recommended range to one that a humidistat can be set to.
import ./advice { Ends, Percent, Range }

// The dial moves in steps of this many percent.
pub const step = 5

// Rounding can take an end past the air that was searched, so the panels are asked about all of it.
pub const any_air = Range { low: 0, high: 100 }

fn nearest_setting(percent: Percent) -> Percent { (percent + step / 2) / step * step }

// Each end goes to the nearest setting that every panel bears, if there's any. `bearable` has the
// panels' ends in `any_air`.
pub fn round(exact: Range, bearable: Ends) -> Range? {
  lowest = bearable.low.percent.round_up(step)
  highest = bearable.high.percent / step * step
  if lowest > highest { return none }

  Range {
    low: nearest_setting(exact.low).clamp(lowest, highest),
    high: nearest_setting(exact.high).clamp(lowest, highest),
  }
}
