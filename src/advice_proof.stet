// Why no weather inside a recommended range can harm a panel, and why no wider range would do.
part of advice

// A share only moves toward the air, so it stays between its start and the ends of the range.
spec fn stays_between(water: [Water; 4], driest: Int, dampest: Int) -> Bool {
  every share in 0..4 { driest <= water[share] / 65_536 <= dampest }
}

proof fn an_hour_stays_between(
  panel: Panel,
  state: plain.State,
  air: Moisture,
  hour: Hour,
  driest: Moisture,
  dampest: Moisture,
) {
  require stays_between(state.water, driest, dampest), driest <= air <= dampest
  claim stays_between(plain.step(panel, state, air, hour).water, driest, dampest)
}

proof fn wetter_is_wider(panel: Panel, water: [Water; 4], driest: Moisture, dampest: Moisture) {
  require stays_between(water, driest, dampest)
  claim plain.settled_swelling(panel, driest) <= plain.swelling(panel, water)
  claim plain.swelling(panel, water) <= plain.settled_swelling(panel, dampest)
}

// It's only pressed if it would be at the high end, and gaps no more than it would at the low one.
pub spec fn is_within_ends(panel: Panel, outcome: Outcome, range: Range) -> Bool {
  (outcome.first_pressed is none or once_settled(panel, range.high).first_pressed is not none)
    and outcome.widest_gap <= once_settled(panel, range.low).widest_gap
}

proof fn borne_ends_cover_any_air(panel: Panel, range: Range, air: [Moisture], hours: Size) {
  require bears_dry(panel, range.low), bears_damp(panel, range.high), hours <= air.size <= max_hours
  require every moisture in air { settled_at(range.low) <= moisture <= settled_at(range.high) }

  spec driest = min(panel.start, settled_at(range.low))
  spec dampest = max(panel.start, settled_at(range.high))
  claim stays_between(plain.after(panel, air, hours).water, driest, dampest)
  claim is_unharmed(panel, plain.after(panel, air, hours).outcome)
  claim is_within_ends(panel, plain.after(panel, air, hours).outcome, range)

  if hours > 0 {
    borne_ends_cover_any_air(panel, range, air, hours - 1)
    an_hour_stays_between(
      panel,
      plain.after(panel, air, hours - 1),
      air[hours - 1],
      hours - 1,
      driest,
      dampest,
    )
    wetter_is_wider(panel, plain.after(panel, air, hours).water, driest, dampest)
  }
}

proof fn bears_less(panel: Panel, lower: Percent, higher: Percent) {
  require lower <= higher
  claim if bears_dry(panel, lower) { bears_dry(panel, higher) }
  claim if bears_damp(panel, higher) { bears_damp(panel, lower) }

  // The sorption curve only rises.
  sorption.damper_air_wets_more(humidity_of(lower), humidity_of(higher))
}

pub spec fn narrowed(ends: Ends, later: Ends, before: Size) -> Ends {
  Ends {
    low: if later.low.percent > ends.low.percent { later.low.moved(before) } else { ends.low },
    high: if later.high.percent < ends.high.percent { later.high.moved(before) } else { ends.high },
  }
}

// The ends of two lists together are the narrower of each one's.
pub proof fn narrowing_joins_lists(
  ends: Ends,
  panels: [Panel],
  later: Ends,
  more: [Panel],
  searched: Range,
) {
  require ends.are_for(panels, searched),
    later.are_for(more, searched),
    panels.size + more.size <= 1 << 56

  spec both = narrowed(ends, later, panels.size)
  claim both.are_for(panels + more, searched)

  prove every panel in panels {
    bears_dry(panel, both.low.percent) and bears_damp(panel, both.high.percent)
  } by {
    bears_less(panel, ends.low.percent, both.low.percent)
    bears_less(panel, both.high.percent, ends.high.percent)
  }

  prove every panel in more {
    bears_dry(panel, both.low.percent) and bears_damp(panel, both.high.percent)
  } by {
    bears_less(panel, later.low.percent, both.low.percent)
    bears_less(panel, both.high.percent, later.high.percent)
  }
}

// `humidities` is any other log, of any length, that stays inside the recommended range.
pub proof fn any_weather_in_the_range_is_safe(
  panels: [Panel],
  range: Range,
  i: Size,
  humidities: [Humidity],
  air: [Moisture],
) {
  require range.suits(panels), i < panels.size, air.size == humidities.size <= max_hours
  require every hour in 0..air.size {
    range.has(humidities[hour]) and air[hour] == settled_moisture(humidities[hour])
  }

  claim is_unharmed(panels[i], plain.after(panels[i], air, air.size).outcome)
  claim is_within_ends(panels[i], plain.after(panels[i], air, air.size).outcome, range)

  // The sorption curve only rises, so a range of humidity is a range of moisture.
  prove every hour in 0..air.size {
    settled_at(range.low) <= air[hour] <= settled_at(range.high)
  } by {
    // The air is no drier than the low end,
    sorption.damper_air_wets_more(range.driest(), humidities[hour])

    // and no damper than the high one.
    sorption.damper_air_wets_more(humidities[hour], range.dampest())
  }

  borne_ends_cover_any_air(panels[i], range, air, air.size)
}

// What the plain simulation makes of a panel that has settled in this air all the way through.
pub spec fn once_settled(panel: Panel, percent: Percent) -> Outcome {
  air = settled_at(percent)
  settled = plain.State { water: [Water(air * 65_536); 4], outcome: Outcome {} }
  plain.step(panel, settled, air, 0).outcome
}

// The search and its claims share these two tests, so this holds them to the plain simulation.
pub proof fn bearing_is_settling_unharmed(panel: Panel, percent: Percent) {
  spec outcome = once_settled(panel, percent)
  claim bears_dry(panel, percent) == (outcome.most_tension * 5 <= panel.strain_limit * 4)
  claim bears_damp(panel, percent) == (outcome.crushed == 0)
}

// Every panel could settle in this air and come to no harm.
pub spec fn suits_all(panels: [Panel], percent: Percent) -> Bool {
  every panel in panels { bears_dry(panel, percent) and bears_damp(panel, percent) }
}

pub spec fn Range.suits(self, panels: [Panel]) -> Bool {
  suits_all(panels, @low) and suits_all(panels, @high)
}

// Of the humidities that were searched, the range has just those that suit every panel.
pub proof fn range_is_the_widest(panels: [Panel], searched: Range, found: Ends, percent: Percent) {
  require found.are_for(panels, searched), searched.low <= percent <= searched.high
  claim suits_all(panels, percent) == (found.low.percent <= percent <= found.high.percent)

  if percent < found.low.percent and found.low.set_by is some(i) {
    bears_less(panels[i], percent, found.low.percent - 1)
  } else if percent > found.high.percent and found.high.set_by is some(i) {
    bears_less(panels[i], found.high.percent + 1, percent)
  } else {
    prove every panel in panels { bears_dry(panel, percent) and bears_damp(panel, percent) } by {
      bears_less(panel, found.low.percent, percent)
      bears_less(panel, percent, found.high.percent)
    }
  }
}

// The search has the air that each panel was measured in.
pub spec fn Range.has_starts(self, panels: [Panel]) -> Bool {
  every panel in panels { settled_at(@low) <= panel.start <= settled_at(@high) }
}

proof fn bears_its_own_side(panel: Panel, percent: Percent) {
  claim if panel.start <= settled_at(percent) { bears_dry(panel, percent) }
  claim if settled_at(percent) <= panel.start { bears_damp(panel, percent) }
}

// If any whole percent suits every panel, even one that wasn't searched, there's a range.
pub proof fn range_is_found(panels: [Panel], searched: Range, found: Ends, percent: Percent) {
  require found.are_for(panels, searched), searched.has_starts(panels), suits_all(panels, percent)
  claim found.is_range()

  spec nearest = min(max(percent, searched.low), searched.high)
  prove every panel in panels { bears_dry(panel, nearest) and bears_damp(panel, nearest) } by {
    bears_its_own_side(panel, nearest)
    bears_less(panel, min(percent, nearest), max(percent, nearest))
  }

  range_is_the_widest(panels, searched, found, nearest)
}
