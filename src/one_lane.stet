// What one lane does in an hour, written as scalar code, and why that matches the plain simulation.
part of lanes

// The ranges of the types show that nothing in the hot loop overflows, so it has no guards.
type Total = i32 where 0 <= it <= 4 * 16_384 * 30_000  // of each share's Gain times its Moisture
type Hours = i32 where 0 <= it <= max_hours

// What a lane needs to know of its panel.
data Setup {
  rates: [Rate; 4],
  gains: [Gain; 4],
  total_at_start: Total,
  presses_above: Strain,
  crushes_above: TwoStrains,
  fails_above: TwoStrains,  // the narrowing at which it gaps or passes its limit
}

// All of an Outcome follows from three extremes. An extreme never falls back, so the number of
// hours for which it was within a threshold is also the first hour at which it wasn't. That takes
// no branch.
data Lane {
  water: [Water; 4],
  swelling: Strain = 0,
  shrinkage: Strain = 0,
  narrowing: TwoStrains = 0,  // shrinkage and lasting compression together
  hours_unpressed: Hours = 0,
  hours_sound: Hours = 0,
}

fn setup_of(panel: Panel) -> Setup {
  Setup {
    rates: panel.rates,
    gains: panel.gains,
    total_at_start: (panel.gains[0] + panel.gains[1] + panel.gains[2] + panel.gains[3])
      * panel.start,
    presses_above: panel.swell_room,
    crushes_above: panel.swell_room + panel.crush_limit,
    fails_above: match panel.joint {
      :fixed => panel.shrink_room + panel.strain_limit
      :floating => panel.shrink_room
    },
  }
}

fn at_rest(panel: Panel) -> Lane {
  Lane { water: [Water((panel.start << rate_bits) + (1 << (rate_bits - 1))); 4] }
}

inline fn soak(water: Water, air: Moisture, rate: Rate) -> Water {
  water + (air - (water >> rate_bits)) * rate
}

inline fn advance(setup: Setup, lane: Lane, air: Moisture, hour: Hour) -> Lane {
  water = [
    soak(lane.water[0], air, setup.rates[0]),
    soak(lane.water[1], air, setup.rates[1]),
    soak(lane.water[2], air, setup.rates[2]),
    soak(lane.water[3], air, setup.rates[3]),
  ]
  total = setup.gains[0] * (water[0] >> rate_bits)
    + setup.gains[1] * (water[1] >> rate_bits)
    + setup.gains[2] * (water[2] >> rate_bits)
    + setup.gains[3] * (water[3] >> rate_bits)
  swollen = (total - setup.total_at_start) >> gain_bits
  swelling = max(lane.swelling, swollen)
  crushed = max(swelling - setup.crushes_above, 0)
  narrowing = max(lane.narrowing, crushed - swollen)
  hours = Hours(hour + 1)
  Lane {
    water,
    swelling,
    shrinkage: max(lane.shrinkage, -swollen),
    narrowing,
    hours_unpressed: if swelling <= setup.presses_above { hours } else { lane.hours_unpressed },
    hours_sound: if narrowing <= setup.fails_above { hours } else { lane.hours_sound },
  }
}

fn outcome_of(panel: Panel, lane: Lane, hours: Size) -> Outcome {
  require hours <= max_hours

  squeezed = max(lane.swelling - panel.swell_room, 0)
  too_narrow = max(lane.narrowing - panel.shrink_room, 0)
  first_failure: Hour? = if lane.hours_sound < hours { Hour(lane.hours_sound) } else { none }
  either = Outcome {
    most_swelling: lane.swelling,
    most_shrinkage: lane.shrinkage,
    crushed: max(squeezed - panel.crush_limit, 0),
    most_compression: min(squeezed, panel.crush_limit),
    first_pressed: if lane.hours_unpressed < hours { Hour(lane.hours_unpressed) } else { none },
  }

  match panel.joint {
    :fixed => Outcome { ..either, most_tension: too_narrow, first_over_limit: first_failure }
    :floating => Outcome { ..either, widest_gap: too_narrow, first_gap: first_failure }
  }
}

// The lane after the first `hours` of the air.
spec fn lane_after(setup: Setup, start: Lane, air: [Moisture], hours: Int) -> Lane {
  if not (0 < hours <= min(air.size, max_hours)) { return start }
  advance(setup, lane_after(setup, start, air, hours - 1), air[hours - 1], hours - 1)
}

// A lane holds all that the plain simulation does, and each count stops once its threshold is
// passed.
spec fn tracks(panel: Panel, lane: Lane, state: plain.State, hours: Size) -> Bool {
  hours <= max_hours
    and lane.water == state.water
    and outcome_of(panel, lane, hours) == state.outcome
    and lane.hours_unpressed <= hours
    and lane.hours_sound <= hours
    and (lane.hours_unpressed == hours) == (lane.swelling <= setup_of(panel).presses_above)
    and (lane.hours_sound == hours) == (lane.narrowing <= setup_of(panel).fails_above)
}

proof fn an_hour_agrees(panel: Panel, lane: Lane, state: plain.State, air: Moisture, hour: Hour) {
  require tracks(panel, lane, state, hour)
  claim tracks(
    panel,
    advance(setup_of(panel), lane, air, hour),
    plain.step(panel, state, air, hour),
    hour + 1,
  )
}

proof fn every_hour_agrees(panel: Panel, air: [Moisture], hours: Size) {
  require hours <= air.size <= max_hours
  claim tracks(
    panel,
    lane_after(setup_of(panel), at_rest(panel), air, hours),
    plain.after(panel, air, hours),
    hours,
  )

  if hours > 0 {
    every_hour_agrees(panel, air, hours - 1)
    an_hour_agrees(
      panel,
      lane_after(setup_of(panel), at_rest(panel), air, hours - 1),
      plain.after(panel, air, hours - 1),
      air[hours - 1],
      hours - 1,
    )
  }
}
