// Why a bracket whose ends agree gives the plain simulation's finding, why a replay passes, and why
// it leaves out no joint that could bind or gap.
part of forecast

proof fn extremes_give_the_finding(row: Row, weather: Weather) {
  spec exact = extremes.after(row.panel(), weather.air(), weather.days)
  claim finding_of(row, row.panel(), exact, weather.days) == finding.plainly(row, weather.air())

  extremes.give_the_plain_outcome(row.panel(), weather.air(), weather.days)
}

spec fn is_no_later(a: finding.Day?, b: finding.Day?) -> Bool {
  some(later) = b else return true
  a is some(earlier) and earlier <= later
}

spec fn is_no_worse(a: Finding, b: Finding) -> Bool {
  a.to_swell <= b.to_swell
    and a.to_shrink <= b.to_shrink
    and a.harm.tension <= b.harm.tension
    and a.harm.gap <= b.harm.gap
    and a.harm.crushed <= b.harm.crushed
    and is_no_later(b.harm.binds_on, a.harm.binds_on)
    and is_no_later(b.harm.gaps_on, a.harm.gaps_on)
    and is_no_later(b.harm.splits_on, a.harm.splits_on)
}

proof fn findings_rise(row: Row, a: Extremes, b: Extremes, days: Days) {
  require a.swelling <= b.swelling, a.shrinkage <= b.shrinkage, a.narrowing <= b.narrowing
  require a.days_unpressed >= b.days_unpressed, a.days_sound >= b.days_sound
  claim is_no_worse(finding_of(row, row.panel(), a, days), finding_of(row, row.panel(), b, days))
}

proof fn settled_is_exact(need: Need, row: Row, weather: Weather, bracket: Bracket) {
  spec exact = extremes.after(row.panel(), weather.air(), weather.days)
  spec best = finding_of(row, row.panel(), bracket.best, weather.days)
  spec worst = finding_of(row, row.panel(), bracket.worst, weather.days)

  require bracket.holds(exact)

  claim if not need.shows(worst) or need.is_settled(best, worst) {
    need.is_met(worst, finding.plainly(row, weather.air()))
  }

  extremes_give_the_finding(row, weather)
  findings_rise(row, bracket.best, exact, weather.days)
  findings_rise(row, exact, bracket.worst, weather.days)
}

proof fn damage_is_harm(row: Row, air: [Moisture]) {
  require air.size <= max_hours
  claim finding.plainly(row, air).harm.is_damage()
    == not advice.is_unharmed(row.panel(), plain.after(row.panel(), air, air.size).outcome)

  extremes.figures_follow(row.panel(), air, air.size)
}

// So a range that's found is also given.
pub proof fn replay_passes(panels: [Panel], range: Range, i: Size, row: Row, hours: [Humidity]) {
  require range.suits(panels), hours.size <= max_hours
  require i < panels.size, panels[i] == row.panel()

  claim not finding.plainly(row, advice.held_air(hours, range)).harm.is_damage()

  spec held = hours.map(humidity => Humidity(min(max(humidity, range.driest()), range.dampest())))
  advice.any_weather_in_the_range_is_safe(panels, range, i, held, advice.held_air(hours, range))
  damage_is_harm(row, advice.held_air(hours, range))
}

// `hours` is any weather that stays inside the range from the start, whatever air was replayed.
pub proof fn unlisted_never_binds_or_gaps(
  listed: [Remaining],
  rows: [Row],
  replayed: [Moisture],
  range: Range,
  i: Size,
  hours: [Humidity],
) {
  require are_remaining(listed, rows, replayed, range), i < rows.size
  require range.suits([rows[i].panel()]), every risk in listed { risk.position != i }
  require hours.size <= max_hours, every humidity in hours { range.has(humidity) }

  spec air = hours.map(humidity => sorption.settled_moisture(humidity))
  spec outcome = plain.after(rows[i].panel(), air, air.size).outcome
  claim outcome.widest_gap == 0
  claim if rows[i].joint is :floating { outcome.first_pressed is none }

  settling.no_weather_in_the_range_does_more(rows[i], range, hours)
}
