// Runs the forecast on all cores, and prints it a batch at a time.
import io
import parallel
import ./advice { End, Ends, Range }
import ./batch { Batch, Row, panels_in }
import ./choice { Choice }
import ./clearances { Widths }
import ./exposure { Exposure }
import ./finding { Findings }
import ./forecast { Forecast, Held, Replay, Tally }
import ./humidistat
import ./humidity_log { HumidityLog }
import ./joint_lists { Calendar }
import ./output
import ./replays
import ./sorption { Humidity, Moisture, Percent, one_percent }
import ./stay { Stay }
import ./weather
import ./worsening

fn percent(humidity: Humidity) -> Text { "{F64(humidity) / F64(one_percent)}%" }

// Some logged hour is drier than every hour that's met, or damper.
spec fn misses_air(exposed: Exposure) -> Bool {
  any logged in exposed.log.hours {
    (every met in exposed.hours { logged < met }) or (every met in exposed.hours { logged > met })
  }
}

const whole_log_too = "Forecast the whole log too, without --from or --years.\n"

fn heading(count: Size, exposed: Exposure) -> Text {
  claim if misses_air(exposed) { result.ends_with(whole_log_too) }

  Exposure { log, period, .. } = exposed
  days = period.days().with_noun("day", "days")
  var text =
    "{count.with_noun("panel", "panels")} over {days}, from {period.first} to {period.last}\n"
  if exposed.taken_from is some(source) {
    text.add("Air taken from the log of {source.first} to {source.last}\n")
  }

  logged = humidity_log.driest_and_dampest(log.hours)
  text.add("Logged humidity: {percent(logged.0)} to {percent(logged.1)}\n")
  if log.longest_silence > 48h {
    silence = log.longest_silence.seconds().ceil_div(24 * 3600)
    text.add("Careful: readings are up to {silence} days apart, and each holds until the next.\n")
  }

  if log.is_under_a_year() {
    text.add("Careful: the log is shorter than a year, so it may miss the worst season.\n")
  }

  met = humidity_log.driest_and_dampest(exposed.hours)
  if met != logged {
    text.add("Careful: the stay only meets {percent(met.0)} to {percent(met.1)}. {whole_log_too}")
  }

  text
}

// Above this, mold can grow and hide glue softens. The simulation knows nothing of either.
const moldy_percent = 70

// `position` counts through all the batches.
fn name_at(batches: [Batch], position: Size) -> Text {
  var rest = position
  for batch in batches {
    if rest < batch.size { return batch.name(rest).utf8_lossy() }
    rest -= batch.size
  }

  panic("the panel is on the list")
}

fn reasons(batches: [Batch], low: End, high: End) -> Text {
  var text = ""
  if low.set_by is some(i) {
    text.add("  Below {low.percent}%, {name_at(batches, i)} is at risk of splitting.\n")
  }

  if high.set_by is some(i) {
    text.add("  Above {high.percent}%, {name_at(batches, i)} is at risk of being crushed.\n")
  }

  text
}

fn days_outside(log: HumidityLog, range: Range) -> Text {
  too_dry = log.days_with(humidity => humidity < range.driest()).with_noun("day", "days")
  too_damp = log.days_with(humidity => humidity > range.dampest()).with_noun("day", "days")
  "  The logged room is too dry on {too_dry}, and too damp on {too_damp}.\n"
}

fn no_range(batches: [Batch], ends: Ends, searched: ProofOnly<Range>) -> Text {
  // This is only said if it's so: with these, `advice.range_is_found` leaves no percent that suits.
  proved require ends.are_for(panels_in(batches), searched), searched.has_starts(panels_in(batches))
  proved require not ends.is_range()

  "No humidity range is safe for every panel\n{reasons(batches, ends.low, ends.high)}"
    + "  Give the first more room to shrink, or the second more room to swell, and forecast again.\n"
    + "  That can take more than the clearances above, which are only for the logged air.\n"
}

fn no_setting(batches: [Batch], ends: Ends) -> Text {
  // This too is only said if it's so.
  proved require ends.is_range()
  proved require every setting: Percent {
    not humidistat.is_safe_setting(setting, panels_in(batches))
  }

  "No humidity range in steps of {humidistat.step}% is safe for every panel\n"
    + reasons(batches, ends.low, ends.high)
    + "  Forecast again without --humidistat for a range in whole percents.\n"
}

spec fn is_fixed_and_crushed(row: Row, air: [Moisture]) -> Bool {
  row.joint is :fixed and finding.plainly(row, air).harm.crushed > 0
}

fn has_crushed_fixed_panel(
  batches: [Batch],
  forecasts: [Forecast],
  air: ProofOnly<List<Moisture>>,
) -> Bool {
  proved require forecasts.size == batches.size
  proved require every i in 0..batches.size {
    forecasts[i].findings.listed == batches[i].listed.map(row => finding.plainly(row, air))
  }

  claim result == any batch in batches {
    any row in batch.listed { is_fixed_and_crushed(row, air) }
  }

  for i, batch in batches {
    for position in 0..batch.size {
      invariant every row in batch.listed[..position] { not is_fixed_and_crushed(row, air) }

      if batch.joint(position) is :fixed and forecasts[i].findings.get(position).harm.crushed > 0 {
        return true
      }
    }
  }

  false
}

// The range is for panels as they were measured, and a crushed one is already too narrow for that.
const once_crushed =
  "  Careful: keep to this range from the first day. Once crushed, a panel may split inside it.\n"

fn recommendation(
  batches: [Batch],
  ends: Ends,
  range: Range,
  replayed: [Replay],
  exposed: Exposure,
  crushes_fixed_panel: Bool,
  searched: ProofOnly<Range>,
) -> Text {
  require replayed.size == batches.size

  // Each batch has come through the log or the stay, held within the very range that's printed.
  proved require every i in 0..batches.size {
    replayed[i].is_of(batches[i], advice.held_air(exposed.hours, range), range)
  }

  // By `advice.any_weather_in_the_range_is_safe`, no weather in it harms a panel.
  proved require range.suits(panels_in(batches))

  // The ends are those of the widest range that's safe for the whole list.
  proved require ends.are_for(panels_in(batches), searched), ends.is_range()
  claim result.starts_with("Recommended humidity: {range.low}% to {range.high}%\n")
  claim if crushes_fixed_panel { result.ends_with(once_crushed) }

  var text = "Recommended humidity: {range.low}% to {range.high}%\n"
  text.add(reasons(batches, ends.low, ends.high))
  text.add(days_outside(exposed.log, range))
  text.add(
    "  Replayed within this range, the {exposed.noun} keeps every panel under its strain limit.\n"
  )
  if range.high > moldy_percent {
    text.add("  Careful: air above {moldy_percent}% also invites mold, which isn't forecast.\n")
  }

  if crushes_fixed_panel { text.add(once_crushed) }
  text
}

fn first_risks(
  risks: Tally,
  batches: [Batch],
  i: Size,
  findings: Findings,
  calendar: Calendar,
) -> List<u8> {
  claim before joint_lists.risks(batch, at_risk, _, _) {
    i < batches.size
      and batch.listed == batches[i].listed
      and forecast.are_at_risk(at_risk, findings.listed)
  }

  joint_lists.risks(batches[i], forecast.at_risk(findings), risks.name_width, calendar)
}

fn print_worsening(
  batches: [Batch],
  forecasts: [Forecast],
  first_year: [Humidity],
  panel_count: Size,
  air: ProofOnly<List<Moisture>>,
) {
  spec early_air = first_year.map(humidity => sorption.settled_moisture(humidity))

  proved require forecasts.size == batches.size
  proved require every i in 0..batches.size {
    forecasts[i].findings.listed == batches[i].listed.map(row => finding.plainly(row, air))
  }

  // The table is given just the panels that get worse by the two plain simulations.
  claim before joint_lists.changes(batch, changes, _) {
    worsening.are_worse(
      changes,
      batch.listed.map(row => finding.plainly(row, early_air)),
      batch.listed.map(row => finding.plainly(row, air)),
    )
  }

  indoors = weather.of(first_year, sorption.settled_moisture)
  prove indoors.air() == early_air
  first_years = parallel.map(
    List.filled_by(batches.size, i => Size(i)),
    i => forecast.first_year(batches[i], indoors, forecasts[i].findings),
  )

  worse = Tally.total(first_years.map(year => year.tally))
  io.write_stdout(
    joint_lists.heading("Joints that get worse after the first year", worse, panel_count)
  )
  output.print(batches.size, i => {
    changes = worsening.between(first_years[i].findings, forecasts[i].findings)
    joint_lists.changes(batches[i], changes, worse.name_width)
  })
}

fn print_remaining(
  risks: Tally,
  batches: [Batch],
  replayed: [Replay],
  range: Range,
  calendar: Calendar,
  held_air: ProofOnly<List<Moisture>>,
) {
  proved require replayed.size == batches.size
  proved require every i in 0..batches.size { replayed[i].is_of(batches[i], held_air, range) }

  // The last table is given just the panels that the plain simulation finds at risk in that air, or
  // once settled at an end of the range. `forecast.unlisted_never_binds_or_gaps` covers the rest.
  claim before joint_lists.remaining(batch, at_risk, shown, _, _) {
    shown == range and forecast.are_remaining(at_risk, batch.listed, held_air, range)
  }

  output.print(
    batches.size,
    i => joint_lists.remaining(batches[i], replayed[i].at_risk, range, risks.name_width, calendar),
  )
}

pub fn print(batches: [Batch], log: HumidityLog, stay: Stay? = none, for_humidistat: Bool = false) {
  spec air = exposure.of(log, stay).hours.map(humidity => sorption.settled_moisture(humidity))

  // Every report has the opening lines, with their warnings, for its own log and stay.
  claim if succeeds {
    any heading(_, shown) returned opening {
      shown == exposure.of(log, stay)
        and any io.write_stdout(text) returned _ { text.starts_with(opening) }
    }
  }

  // The table of clearances is given each batch's own findings, which are the plain simulation's.
  claim before clearances.lines(batch, findings, _) {
    findings.listed == batch.listed.map(row => finding.plainly(row, air))
  }

  // So is the first table of risks, which is given just the panels that are at risk.
  claim before first_risks(_, listed, i, findings, _) {
    i < listed.size and findings.listed == listed[i].listed.map(row => finding.plainly(row, air))
  }

  // The range that's printed is the widest, or for a humidistat, the nearest safe one to that.
  claim before recommendation(_, ends, range, _, _, _, _) {
    choice.is_to_give(range, batches, ends, for_humidistat)
  }

  // An owner can set it on the dial.
  claim before recommendation(_, _, range, _, _, _, _) {
    if for_humidistat { range.low % 5 == 0 and range.high % 5 == 0 }
  }

  // It's said to hold only from the first day just when the plain simulation crushes a fixed panel.
  claim before recommendation(_, _, _, _, _, warns, _) {
    warns == any batch in batches {
      any row in batch.listed { is_fixed_and_crushed(row, air) }
    }
  }

  // The joints that are listed after it are those of the range as it's printed.
  claim before print_remaining(_, _, _, within, _, _) { recommendation(range: within) returned _ }

  claim if not for_humidistat { no_setting never called }

  panel_count = Size(batches.sum(batch => batch.size))
  searched = choice.range_to_search(batches, log)
  exposed = exposure.of(log, stay)
  hours = exposed.hours
  indoors = weather.of(hours, sorption.settled_moisture)
  forecasts = parallel.map(batches, batch => forecast.of(batch, indoors, searched))
  prove indoors.air() == air
  prove every i in 0..batches.size {
    forecasts[i].findings.listed == batches[i].listed.map(row => finding.plainly(row, air))
  }

  Choice { ends, range: given } =
    choice.of(batches, forecasts.map(forecast => forecast.ends), searched, for_humidistat)
  bounds: ProofOnly<Range> = proof_only(searched)
  held = given.map(range => Held { range, weather: advice.held_within(hours, range) })

  calendar = Calendar(exposed.period, panel_count)
  risks = Tally.total(forecasts.map(forecast => forecast.tally))
  io.write_stdout(
    heading(panel_count, exposed) + joint_lists.heading("Joints at risk", risks, panel_count)
  )
  even = replays.while_printing(
    :even,
    batches,
    held,
    i => first_risks(risks, batches, i, forecasts[i].findings, calendar),
  )

  if exposed.first_year is some(first_year) {
    print_worsening(batches, forecasts, first_year, panel_count, proof_only(air))
  }

  var widths = Widths {}
  for forecast in forecasts { widths.widen(forecast.widths) }
  io.write_stdout(clearances.heading(widths))
  odd = replays.while_printing(
    :odd,
    batches,
    held,
    i => clearances.lines(batches[i], forecasts[i].findings, widths),
  )

  if not ends.is_range() {
    return io.write_stdout("\n{no_range(batches, ends, bounds)}")
  }

  range = given else return io.write_stdout("\n{no_setting(batches, ends)}")

  replayed = replays.joined(even, odd)
  remaining = Tally.total(replayed.map(replay => replay.tally))
  crushes_fixed_panel = has_crushed_fixed_panel(batches, forecasts, proof_only(air))
  io.write_stdout(
    "\n{recommendation(batches, ends, range, replayed, exposed, crushes_fixed_panel, bounds)}"
      + joint_lists.heading("Joints still at risk within that range", remaining, panel_count)
  )
  spec held_air = advice.held_air(hours, range)
  print_remaining(remaining, batches, replayed, range, calendar, proof_only(held_air))
}
