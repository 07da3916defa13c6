// All of an Outcome follows from three extremes, and from when two of them passed their thresholds.
// That's all that a lane keeps.
part extremes_proof

import ./panel { Hour, Outcome, Panel, Strain, TwoStrains, max_hours }
import ./plain
import ./sorption { Moisture }
import ./weather { Days, day_hours }

// An extreme never falls back, so the number of days for which it was within a threshold is also
// the first day on which it wasn't. Counting them takes no branch.
pub data Extremes {
  swelling: Strain,
  shrinkage: Strain,
  narrowing: TwoStrains,  // shrinkage and lasting compression together
  days_unpressed: Days,
  days_sound: Days,
}

// The swelling past which the panel is crushed.
pub inline fn crushes_above(panel: Panel) -> TwoStrains { panel.swell_room + panel.crush_limit }

// The narrowing past which the panel gaps or passes its limit.
pub inline fn fails_above(panel: Panel) -> TwoStrains {
  panel.shrink_room + if panel.joint is :fixed { panel.strain_limit } else { 0 }
}

inline fn midnight(day: Days, days: Days) -> Hour? {
  if day < days { day * day_hours } else { none }
}

// Gives each first time as the hour that its day begins with. `days` is the length of the log.
pub inline fn Extremes.outcome(self, panel: Panel, days: Days) -> Outcome {
  squeezed = max(@swelling - panel.swell_room, 0)
  too_narrow = max(@narrowing - panel.shrink_room, 0)
  first_failure = midnight(@days_sound, days)
  either = Outcome {
    most_swelling: @swelling,
    most_shrinkage: @shrinkage,
    crushed: max(squeezed - panel.crush_limit, 0),
    most_compression: min(squeezed, panel.crush_limit),
    first_pressed: midnight(@days_unpressed, days),
  }

  match panel.joint {
    :fixed => Outcome { ..either, most_tension: too_narrow, first_over_limit: first_failure }
    :floating => Outcome { ..either, widest_gap: too_narrow, first_gap: first_failure }
  }
}

// The same outcome, with each first time moved back to the start of its day.
pub fn to_the_day(outcome: Outcome) -> Outcome {
  Outcome {
    ..outcome,
    first_pressed: outcome.first_pressed.map(hour => Hour(hour - hour % day_hours)),
    first_gap: outcome.first_gap.map(hour => Hour(hour - hour % day_hours)),
    first_over_limit: outcome.first_over_limit.map(hour => Hour(hour - hour % day_hours)),
  }
}
