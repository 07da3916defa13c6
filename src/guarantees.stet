// What's true of the plain simulation for every panel and every log, and of the findings that the
// report takes from it. `forecast.of` proves that its findings are these.
import time
import ./advice { Range, held_air }
import ./batch { Row }
import ./extremes
import ./finding { Finding, Harm }
import ./humidity_log { HumidityLog }
import ./panel { Hour, Outcome, Panel, max_hours }
import ./parts { Length, Width }
import ./plain { after }
import ./sorption { Humidity, Moisture, settled_moisture }
import ./stay { Years }

// The hour that's reported is the one in which the tension first goes over the limit.
pub proof fn first_hour_over_limit(panel: Panel, air: [Moisture], hours: Size) {
  require hours <= air.size <= max_hours
  claim match after(panel, air, hours).outcome.first_over_limit {
    none => after(panel, air, hours).outcome.most_tension <= panel.strain_limit
    some(hour) => hour < hours
      and after(panel, air, hour).outcome.most_tension <= panel.strain_limit
      and after(panel, air, hour + 1).outcome.most_tension > panel.strain_limit
  }

  if hours > 0 { first_hour_over_limit(panel, air, hours - 1) }
}

proof fn tension_never_falls(panel: Panel, air: [Moisture], from: Size, to: Size) {
  require from <= to <= air.size <= max_hours
  claim after(panel, air, from).outcome.most_tension <= after(panel, air, to).outcome.most_tension

  if from < to { tension_never_falls(panel, air, from, to - 1) }
}

proof fn fixed_never_gaps(panel: Panel, air: [Moisture], hours: Size) {
  require panel.joint is :fixed
  claim after(panel, air, hours).outcome.first_gap is none

  if hours > 0 { fixed_never_gaps(panel, air, hours - 1) }
}

spec fn has_passed_limit(row: Row, air: [Moisture], days: Int) -> Bool {
  after(row.panel(), air, days * 24).outcome.most_tension > row.strain_limit
}

// A panel that passes its limit is named as a risk, at over 100%, with the day on which it first
// does. One that doesn't has no such day, and shows 100% at most.
pub proof fn reported_day_is_the_first(row: Row, air: [Moisture], days: Size) {
  require row.joint is :fixed, air.size == days * 24 <= max_hours

  spec harm = finding.plainly(row, air).harm
  claim harm.gaps_on is none
  claim match harm.splits_on {
    none => not has_passed_limit(row, air, days) and harm.tension <= 100
    some(day) => day < days
      and not has_passed_limit(row, air, day)
      and has_passed_limit(row, air, day + 1)
      and harm.tension > 100
      and harm.is_near_limit()
      and harm.is_risk()
  }

  unfold finding.plainly(row, air)
  first_hour_over_limit(row.panel(), air, air.size)
  fixed_never_gaps(row.panel(), air, air.size)
  if after(row.panel(), air, air.size).outcome.first_over_limit is some(hour) {
    tension_never_falls(row.panel(), air, hour / 24 * 24, hour)
    tension_never_falls(row.panel(), air, hour + 1, (hour / 24 + 1) * 24)
    tension_never_falls(row.panel(), air, hour + 1, air.size)
  }
}

// Nothing presses, crushes or stretches the panel, and no gap opens.
spec fn moves_freely(outcome: Outcome) -> Bool {
  outcome
    == Outcome { most_swelling: outcome.most_swelling, most_shrinkage: outcome.most_shrinkage }
}

pub proof fn room_to_move_means_no_stress(panel: Panel, air: [Moisture], hours: Size) {
  require hours <= air.size <= max_hours
  require after(panel, air, hours).outcome.most_swelling <= panel.swell_room
  require after(panel, air, hours).outcome.most_shrinkage <= panel.shrink_room
  claim moves_freely(after(panel, air, hours).outcome)

  if hours > 0 { room_to_move_means_no_stress(panel, air, hours - 1) }
}

pub proof fn floating_is_never_stretched(panel: Panel, air: [Moisture], hours: Size) {
  require panel.joint is :floating
  claim after(panel, air, hours).outcome.most_tension == 0

  if hours > 0 { floating_is_never_stretched(panel, air, hours - 1) }
}

spec fn is_same_board(a: Panel, b: Panel) -> Bool {
  a.start == b.start and a.rates == b.rates and a.gains == b.gains
}

proof fn movement_ignores_the_joint(a: Panel, b: Panel, air: [Moisture], hours: Size) {
  require is_same_board(a, b)
  claim after(a, air, hours).water == after(b, air, hours).water
  claim after(a, air, hours).outcome.most_swelling == after(b, air, hours).outcome.most_swelling
  claim after(a, air, hours).outcome.most_shrinkage == after(b, air, hours).outcome.most_shrinkage

  if hours > 0 { movement_ignores_the_joint(a, b, air, hours - 1) }
}

// A restorer who cuts at least the reported lengths, and lists the panel again, finds it free.
pub proof fn reported_clearance_is_enough(
  panel: Panel,
  refitted: Panel,
  air: [Moisture],
  width: Width,
  to_swell: Length,
  to_shrink: Length,
) {
  require air.size <= max_hours, is_same_board(panel, refitted)
  require parts.length_of(after(panel, air, air.size).outcome.most_swelling, width)
    <= to_swell
    <= width
  require parts.length_of(after(panel, air, air.size).outcome.most_shrinkage, width)
    <= to_shrink
    <= width
  require refitted.swell_room == parts.strain_of(to_swell, width)
  require refitted.shrink_room == parts.strain_of(to_shrink, width)
  claim moves_freely(after(refitted, air, air.size).outcome)

  movement_ignores_the_joint(panel, refitted, air, air.size)
  room_to_move_means_no_stress(refitted, air, air.size)
}

// The same, from the report's own figures: a panel that's listed again with at least those tenths
// of a millimeter, and with either joint, comes to no harm, and needs the same clearances as
// before.
pub proof fn listed_again_is_free(row: Row, again: Row, air: [Moisture]) {
  spec found = finding.plainly(row, air)

  require air.size <= max_hours
  require again.width == row.width, again.measured_at == row.measured_at
  require again.rates == row.rates, again.gains == row.gains
  require again.swell_room >= found.to_swell * 100, again.shrink_room >= found.to_shrink * 100

  claim moves_freely(after(again.panel(), air, air.size).outcome)
  claim finding.plainly(again, air) == finding.Finding { ..found, harm: Harm {} }

  reported_clearance_is_enough(
    row.panel(),
    again.panel(),
    air,
    row.width,
    again.swell_room,
    again.shrink_room,
  )
  movement_ignores_the_joint(row.panel(), again.panel(), air, air.size)
}

// A panel that has room to move is never named as a risk.
pub proof fn room_to_move_means_no_risk(row: Row, air: [Moisture]) {
  spec (panel, outcome) = (row.panel(), after(row.panel(), air, air.size).outcome)

  require air.size <= max_hours
  require outcome.most_swelling <= panel.swell_room, outcome.most_shrinkage <= panel.shrink_room

  claim finding.plainly(row, air).harm == Harm {} and not finding.plainly(row, air).harm.is_risk()

  room_to_move_means_no_stress(panel, air, air.size)
}

// Rounding never hides harm, and never makes any up.
pub proof fn every_harm_is_a_risk(row: Row, air: [Moisture]) {
  spec outcome = after(row.panel(), air, air.size).outcome
  claim finding.plainly(row, air).harm.is_risk()
    == (outcome.most_tension * 5 > row.strain_limit * 4
      or outcome.crushed > 0
      or outcome.widest_gap > 0
      or row.joint is :floating and outcome.first_pressed is not none)
}

// The fewest tenths of a millimeter that cover this many millionths of a width in micrometers.
spec fn just_covers(tenths: Int, strain: Int, width: Int) -> Bool {
  (tenths - 1) * 100_000_000 < strain * width <= tenths * 100_000_000
}

spec fn is_day_of(day: finding.Day?, hour: Hour?) -> Bool {
  if hour is some(at) { day is some(on) and on * 24 <= at < on * 24 + 24 } else { day is none }
}

// Each figure is the plain simulation's own, rounded up by less than its last place.
pub proof fn figures_are_only_rounded(row: Row, air: [Moisture]) {
  spec (found, outcome) = (finding.plainly(row, air), after(row.panel(), air, air.size).outcome)

  require air.size <= max_hours

  claim just_covers(found.to_swell, outcome.most_swelling, row.width)
  claim just_covers(found.to_shrink, outcome.most_shrinkage, row.width)
  claim just_covers(found.harm.gap, outcome.widest_gap, row.width)
  claim just_covers(found.harm.crushed, outcome.crushed, row.width)
  claim (found.harm.tension - 1) * row.strain_limit
    < outcome.most_tension * 100
    <= found.harm.tension * row.strain_limit
  claim if row.joint is :floating {
    is_day_of(found.harm.binds_on, outcome.first_pressed)
      and is_day_of(found.harm.gaps_on, outcome.first_gap)
      and found.harm.splits_on is none
  }

  extremes.figures_follow(row.panel(), air, air.size)
}

// A panel is simulated with the room that's on the list, and no more or less: it's free just when
// its movement, in micrometers, fits in that room.
pub proof fn free_just_when_it_fits(row: Row, air: [Moisture]) {
  spec outcome = after(row.panel(), air, air.size).outcome

  require air.size <= max_hours

  claim moves_freely(outcome)
    == (outcome.most_swelling * row.width <= row.swell_room * 1_000_000
      and outcome.most_shrinkage * row.width <= row.shrink_room * 1_000_000)

  extremes.figures_follow(row.panel(), air, air.size)
  if outcome.most_swelling <= row.panel().swell_room
      and outcome.most_shrinkage <= row.panel().shrink_room {
    room_to_move_means_no_stress(row.panel(), air, air.size)
  }
}

proof fn later_air_changes_nothing_yet(
  panel: Panel,
  air: [Moisture],
  longer: [Moisture],
  hours: Size,
) {
  require hours <= air.size <= longer.size <= max_hours, air == longer[..air.size]
  claim after(panel, air, hours) == after(panel, longer, hours)

  if hours > 0 { later_air_changes_nothing_yet(panel, air, longer, hours - 1) }
}

proof fn harm_is_never_undone(panel: Panel, air: [Moisture], from: Size, to: Size) {
  require from <= to <= air.size <= max_hours

  spec (early, late) = (after(panel, air, from).outcome, after(panel, air, to).outcome)
  claim early.most_swelling <= late.most_swelling, early.most_shrinkage <= late.most_shrinkage
  claim early.widest_gap <= late.widest_gap, early.crushed <= late.crushed

  if from < to { harm_is_never_undone(panel, air, from, to - 1) }
}

// No figure is smaller in the later finding, and no first day has moved.
spec fn leads_to(early: Finding, late: Finding) -> Bool {
  early.to_swell <= late.to_swell
    and early.to_shrink <= late.to_shrink
    and early.harm.tension <= late.harm.tension
    and early.harm.gap <= late.harm.gap
    and early.harm.crushed <= late.harm.crushed
    and (early.harm.binds_on is none or late.harm.binds_on == early.harm.binds_on)
    and (early.harm.gaps_on is none or late.harm.gaps_on == early.harm.gaps_on)
    and (early.harm.splits_on is none or late.harm.splits_on == early.harm.splits_on)
}

proof fn more_air_shows_no_less(row: Row, air: [Moisture], longer: [Moisture]) {
  require air.size <= longer.size <= max_hours, air == longer[..air.size]
  claim leads_to(finding.plainly(row, air), finding.plainly(row, longer))

  later_air_changes_nothing_yet(row.panel(), air, longer, air.size)
  harm_is_never_undone(row.panel(), longer, air.size, longer.size)
  tension_never_falls(row.panel(), longer, air.size, longer.size)
  extremes.first_times_are_kept(row.panel(), longer, air.size, longer.size)
}

// That goes for the forecast, and for the replay within any range.
pub proof fn a_longer_stay_shows_no_less(
  row: Row,
  log: HumidityLog,
  from: time.Date,
  fewer: Years,
  more: Years,
  shorter: [Humidity],
  longer: [Humidity],
  range: Range,
) {
  require fewer <= more
  require stay.are_hours_of(shorter, log, from, fewer), stay.are_hours_of(longer, log, from, more)

  spec air = shorter.map(humidity => settled_moisture(humidity))
  spec more_air = longer.map(humidity => settled_moisture(humidity))
  spec held = held_air(shorter, range)
  spec more_held = held_air(longer, range)
  claim leads_to(finding.plainly(row, air), finding.plainly(row, more_air))
  claim leads_to(finding.plainly(row, held), finding.plainly(row, more_held))

  stay.a_longer_one_begins_the_same(log, from, fewer, more, shorter, longer)
  more_air_shows_no_less(row, air, more_air)
  more_air_shows_no_less(row, held, more_held)
}
