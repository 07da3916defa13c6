// Why no weather inside a recommended range can harm a panel.
part of advice

// A share only moves toward the air, so it stays between its start and the ends of the range.
spec fn stays_between(water: [Water; 4], driest: Int, dampest: Int) -> Bool {
  every share in 0..4 { driest <= water[share] / 65_536 <= dampest }
}

proof fn an_hour_stays_between(
  panel: Panel,
  state: plain.State,
  air: Moisture,
  hour: Hour,
  driest: Moisture,
  dampest: Moisture,
) {
  require stays_between(state.water, driest, dampest), driest <= air <= dampest
  claim stays_between(plain.step(panel, state, air, hour).water, driest, dampest)
}

proof fn wetter_is_wider(panel: Panel, water: [Water; 4], driest: Moisture, dampest: Moisture) {
  require stays_between(water, driest, dampest)
  claim plain.settled_swelling(panel, driest) <= plain.swelling(panel, water)
  claim plain.swelling(panel, water) <= plain.settled_swelling(panel, dampest)
}

proof fn borne_ends_cover_any_air(
  panel: Panel,
  low: Percent,
  high: Percent,
  air: [Moisture],
  hours: Size,
) {
  require bears_dry(panel, low), bears_damp(panel, high), hours <= air.size <= max_hours
  require every moisture in air {
    settled_moisture(low * 10) <= moisture <= settled_moisture(high * 10)
  }

  spec driest = min(panel.start, settled_moisture(low * 10))
  spec dampest = max(panel.start, settled_moisture(high * 10))
  claim stays_between(plain.after(panel, air, hours).water, driest, dampest)
  claim is_unharmed(panel, plain.after(panel, air, hours).outcome)

  if hours > 0 {
    borne_ends_cover_any_air(panel, low, high, air, hours - 1)
    an_hour_stays_between(
      panel,
      plain.after(panel, air, hours - 1),
      air[hours - 1],
      hours - 1,
      driest,
      dampest,
    )
    wetter_is_wider(panel, plain.after(panel, air, hours).water, driest, dampest)
  }
}

proof fn bears_less(panel: Panel, low: Percent, high: Percent, higher: Percent, lower: Percent) {
  require bears_dry(panel, low), bears_damp(panel, high), low <= higher, lower <= high
  claim bears_dry(panel, higher), bears_damp(panel, lower)

  sorption.damper_air_wets_more(low * 10, higher * 10)
  sorption.damper_air_wets_more(lower * 10, high * 10)
}

// `humidities` is any other log, of any length, that stays inside the recommended range.
pub proof fn any_weather_in_the_range_is_safe(
  panels: [Panel],
  searched: Range,
  low: End,
  high: End,
  i: Size,
  humidities: [Humidity],
  air: [Moisture],
) {
  require air.size == humidities.size <= max_hours, i < panels.size

  // The panels are one batch, and the others may have narrowed its ends.
  require ends(panels, searched).low.percent <= low.percent
  require high.percent <= ends(panels, searched).high.percent
  require every hour in 0..air.size {
    low.percent * 10 <= humidities[hour] <= high.percent * 10
      and air[hour] == settled_moisture(humidities[hour])
  }

  claim is_unharmed(panels[i], plain.simulate(panels[i], air))

  // The sorption curve only rises, so a range of humidity is a range of moisture.
  prove every hour in 0..air.size {
    settled_moisture(low.percent * 10) <= air[hour] <= settled_moisture(high.percent * 10)
  } by {
    // The air is no drier than the low end,
    sorption.damper_air_wets_more(low.percent * 10, humidities[hour])

    // and no damper than the high one.
    sorption.damper_air_wets_more(humidities[hour], high.percent * 10)
  }

  // A panel that bears its own batch's ends bears any that are inside them.
  spec own = ends(panels, searched)
  bears_less(panels[i], own.low.percent, own.high.percent, low.percent, high.percent)
  borne_ends_cover_any_air(panels[i], low.percent, high.percent, air, air.size)
}
