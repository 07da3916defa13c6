// Words the report, and prints it a batch at a time.
import io
import ./advice { End, Ends, Range }
import ./batch { Batch, panels_in }
import ./choice { Choice }
import ./clearances
import ./exposure { Exposure }
import ./finding { Findings }
import ./forecast { Held, Replay, Tally }
import ./humidistat
import ./humidity_log { HumidityLog }
import ./joint_lists { Calendar }
import ./output
import ./replays
import ./sorption { Humidity, Percent, one_percent }
import ./stay { Stay }
import ./survey { Survey, air_of, are_plain }
import ./worsening

fn percent(humidity: Humidity) -> Text { "{F64(humidity) / F64(one_percent)}%" }

// Some logged hour is drier than every hour that's met, or damper.
spec fn misses_air(exposed: Exposure) -> Bool {
  any logged in exposed.log.hours {
    (every met in exposed.hours { logged < met }) or (every met in exposed.hours { logged > met })
  }
}

const whole_log_too = "Forecast the whole log too, without --from or --years.\n"

fn heading(count: Size, exposed: Exposure) -> Text {
  claim if misses_air(exposed) { result.ends_with(whole_log_too) }

  Exposure { log, period, .. } = exposed
  days = period.days().with_noun("day", "days")
  var text =
    "{count.with_noun("panel", "panels")} over {days}, from {period.first} to {period.last}\n"
  if exposed.taken_from is some(source) {
    text.add("Air taken from the log of {source.first} to {source.last}\n")
  }

  logged = humidity_log.driest_and_dampest(log.hours)
  text.add("Logged humidity: {percent(logged.0)} to {percent(logged.1)}\n")
  if log.longest_silence > 48h {
    silence = log.longest_silence.seconds().ceil_div(24 * 3600)
    text.add("Careful: readings are up to {silence} days apart, and each holds until the next.\n")
  }

  if log.is_under_a_year() {
    text.add("Careful: the log is shorter than a year, so it may miss the worst season.\n")
  }

  met = humidity_log.driest_and_dampest(exposed.hours)
  if met != logged {
    text.add("Careful: the stay only meets {percent(met.0)} to {percent(met.1)}. {whole_log_too}")
  }

  text
}

// Above this, mold can grow and hide glue softens. The simulation knows nothing of either.
const moldy_percent = 70

// `position` counts through all the batches.
fn name_at(batches: [Batch], position: Size) -> Text {
  var rest = position
  for batch in batches {
    if rest < batch.size { return batch.name(rest).utf8_lossy() }
    rest -= batch.size
  }

  panic("the panel is on the list")
}

fn reasons(batches: [Batch], low: End, high: End) -> Text {
  var text = ""
  if low.set_by is some(i) {
    text.add("  Below {low.percent}%, {name_at(batches, i)} is at risk of splitting.\n")
  }

  if high.set_by is some(i) {
    text.add("  Above {high.percent}%, {name_at(batches, i)} is at risk of being crushed.\n")
  }

  text
}

fn days_outside(log: HumidityLog, range: Range) -> Text {
  too_dry = log.days_with(humidity => humidity < range.driest()).with_noun("day", "days")
  too_damp = log.days_with(humidity => humidity > range.dampest()).with_noun("day", "days")
  "  The logged room is too dry on {too_dry}, and too damp on {too_damp}.\n"
}

fn no_range(found: Survey, ends: Ends) -> Text {
  // This is only said if it's so: with these, `advice.range_is_found` leaves no percent that suits.
  proved require ends.are_for(panels_in(found.batches), found.searched)
  proved require found.searched.has_starts(panels_in(found.batches))
  proved require not ends.is_range()

  "No humidity range is safe for every panel\n{reasons(found.batches, ends.low, ends.high)}"
    + "  Give the first more room to shrink, or the second more room to swell, and forecast again.\n"
    + "  That can take more than the clearances above, which are only for the logged air.\n"
}

fn no_setting(batches: [Batch], ends: Ends) -> Text {
  // This too is only said if it's so.
  proved require ends.is_range()
  proved require every setting: Percent {
    not humidistat.is_safe_setting(setting, panels_in(batches))
  }

  "No humidity range in steps of {humidistat.step}% is safe for every panel\n"
    + reasons(batches, ends.low, ends.high)
    + "  Forecast again without --humidistat for a range in whole percents.\n"
}

// The range is for panels as they were measured, and a crushed one is already too narrow for that.
const once_crushed =
  "  Careful: keep to this range from the first day. Once crushed, a panel may split inside it.\n"

fn recommendation(found: Survey, ends: Ends, range: Range, replayed: [Replay]) -> Text {
  require replayed.size == found.batches.size

  // Each batch has come through the log or the stay, held within the very range that's printed.
  proved require replays.are_of(replayed, found.batches, found.exposed.hours, range)

  // By `advice.any_weather_in_the_range_is_safe`, no weather in it harms a panel.
  proved require range.suits(panels_in(found.batches))

  // The ends are those of the widest range that's safe for the whole list.
  proved require ends.are_for(panels_in(found.batches), found.searched), ends.is_range()
  claim result.starts_with("Recommended humidity: {range.low}% to {range.high}%\n")
  claim if survey.plainly_crushes_fixed_panel(found.batches, found.exposed.hours) {
    result.ends_with(once_crushed)
  }

  var text = "Recommended humidity: {range.low}% to {range.high}%\n"
  text.add(reasons(found.batches, ends.low, ends.high))
  text.add(days_outside(found.exposed.log, range))
  text.add(
    "  Replayed within this range, the {found.exposed.noun} keeps every panel under its strain limit.\n"
  )
  if range.high > moldy_percent {
    text.add("  Careful: air above {moldy_percent}% also invites mold, which isn't forecast.\n")
  }

  if found.has_crushed_fixed_panel() { text.add(once_crushed) }
  text
}

fn risk_lines(batch: Batch, findings: Findings, name_width: Int, calendar: Calendar) -> List<u8> {
  claim before joint_lists.risks(batch: shown, at_risk: listed) {
    shown.listed == batch.listed and forecast.are_at_risk(listed, findings.listed)
  }

  joint_lists.risks(batch, forecast.at_risk(findings), name_width, calendar)
}

fn print_worsening(found: Survey, first_year: [Humidity]) {
  // The list is given just the panels that get worse by the two plain simulations.
  claim before joint_lists.changes(batch: shown, worse: listed) {
    worsening.are_worse(
      listed,
      shown.listed.map(row => finding.plainly(row, air_of(first_year))),
      shown.listed.map(row => finding.plainly(row, air_of(found.exposed.hours))),
    )
  }

  first_years = found.first_years(first_year)
  worse = Tally.total(first_years.map(year => year.tally))
  title = "Joints that get worse after the first year"
  io.write_stdout(joint_lists.heading(title, worse, found.panel_count()))
  output.print(found.batches.size, i => {
    changes = worsening.between(first_years[i].findings, found.forecasts[i].findings)
    joint_lists.changes(found.batches[i], changes, worse.name_width)
  })
}

fn print_remaining(found: Survey, range: Range, replayed: [Replay], calendar: Calendar) {
  proved require replays.are_of(replayed, found.batches, found.exposed.hours, range)

  // The last list is given just the panels that the plain simulation finds at risk in the replay,
  // or once settled at an end of the range. `forecast.unlisted_never_binds_or_gaps` covers the
  // rest.
  spec air = advice.held_air(found.exposed.hours, range)
  claim before joint_lists.remaining(batch: shown, at_risk: listed, range: within) {
    within == range and forecast.are_remaining(listed, shown.listed, air, range)
  }

  remaining = Tally.total(replayed.map(replay => replay.tally))
  title = "Joints still at risk within that range"
  io.write_stdout(joint_lists.heading(title, remaining, found.panel_count()))
  output.print(found.batches.size, i => {
    joint_lists.remaining(
      found.batches[i],
      replayed[i].at_risk,
      range,
      remaining.name_width,
      calendar,
    )
  })
}

pub fn print(batches: [Batch], log: HumidityLog, stay: Stay? = none, for_humidistat: Bool = false) {
  spec asked = exposure.of(log, stay)

  // Every report has the opening lines, with their warnings, for its own log and stay.
  claim if succeeds {
    any heading(exposed: shown) returned opening {
      shown == asked and any io.write_stdout(text) returned _ { text.starts_with(opening) }
    }
  }

  // The table of clearances is given each batch's own findings, which are the plain simulation's.
  claim before clearances.lines(batch: shown, findings: given) {
    are_plain(given, shown, asked.hours)
  }

  // So is the list of risks, which picks out just the panels that are at risk.
  claim before risk_lines(batch: shown, findings: given) { are_plain(given, shown, asked.hours) }

  // The range that's printed is the widest, or for a humidistat, the nearest safe one to that.
  claim before recommendation(ends: widest, range: printed) {
    choice.is_to_give(printed, batches, widest, for_humidistat)
  }

  // An owner can set it on the dial.
  claim before recommendation(range: printed) {
    if for_humidistat { printed.low % 5 == 0 and printed.high % 5 == 0 }
  }

  // Its replay, and its warning about a crushed panel, are of this list in this air.
  claim before recommendation(found: given) {
    identical(given.batches, batches) and given.exposed == asked
  }

  // The joints that are listed after it are those of the range as it's printed.
  claim before print_remaining(range: within) { recommendation(range: within) returned _ }

  claim if not for_humidistat { no_setting never called }

  exposed = exposure.of(log, stay)
  found = survey.of(batches, exposed)
  Choice { ends, range: chosen } = found.choose_range(for_humidistat)
  held = chosen.map(range => Held { range, weather: advice.held_within(exposed.hours, range) })

  calendar = Calendar(exposed.period, found.panel_count())
  at_risk = found.at_risk()
  io.write_stdout(
    heading(found.panel_count(), exposed)
      + joint_lists.heading("Joints at risk", at_risk, found.panel_count())
  )
  even = replays.while_printing(:even, batches, held, i => {
    risk_lines(batches[i], found.forecasts[i].findings, at_risk.name_width, calendar)
  })

  if exposed.first_year is some(first_year) { print_worsening(found, first_year) }

  widths = found.widths()
  io.write_stdout(clearances.heading(widths))
  odd = replays.while_printing(:odd, batches, held, i => {
    clearances.lines(batches[i], found.forecasts[i].findings, widths)
  })

  if not ends.is_range() { return io.write_stdout("\n{no_range(found, ends)}") }

  range = chosen else return io.write_stdout("\n{no_setting(batches, ends)}")
  replayed = replays.joined(even, odd)
  io.write_stdout("\n{recommendation(found, ends, range, replayed)}")
  print_remaining(found, range, replayed, calendar)
}
