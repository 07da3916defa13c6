// Words the report's opening lines and its advice.
import ./advice { End, Ends, Range }
import ./batch { Batch, panels_in }
import ./exposure { Exposure, Spread }
import ./forecast { Replay }
import ./humidistat
import ./humidity_log { HumidityLog }
import ./replays
import ./sorption { Humidity, Percent, one_percent }
import ./survey { Survey }

fn percent(humidity: Humidity) -> Text { "{F64(humidity) / F64(one_percent)}%" }

fn percents(spread: Spread) -> Text { "{percent(spread.driest)} to {percent(spread.dampest)}" }

// Some logged hour is drier than every hour that's met, or damper.
spec fn misses_air(exposed: Exposure) -> Bool {
  any logged in exposed.log.hours {
    (every met in exposed.hours { logged < met }) or (every met in exposed.hours { logged > met })
  }
}

const whole_log_too = "Forecast the whole log too, without --from or --years.\n"

pub fn heading(count: Size, exposed: Exposure) -> Text {
  claim if misses_air(exposed) { result.ends_with(whole_log_too) }

  Exposure { log, period, .. } = exposed
  days = period.days().with_noun("day", "days")
  var text =
    "{count.with_noun("panel", "panels")} over {days}, from {period.first} to {period.last}\n"
  if exposed.taken_from is some(source) {
    text.add("Air taken from the log of {source.first} to {source.last}\n")
  }

  text.add("Logged humidity: {percents(exposed.logged)}\n")
  if log.longest_silence > 48h {
    silence = log.longest_silence.seconds().ceil_div(24 * 3600)
    text.add("Careful: readings are up to {silence} days apart, and each holds until the next.\n")
  }

  if log.is_under_a_year() {
    text.add("Careful: the log is shorter than a year, so it may miss the worst season.\n")
  }

  if exposed.met != exposed.logged {
    text.add("Careful: the stay only meets {percents(exposed.met)}. {whole_log_too}")
  }

  text
}

// Above this, mold can grow and hide glue softens. The simulation knows nothing of either.
const moldy_percent = 70

// `position` counts through all the batches.
fn name_at(batches: [Batch], position: Size) -> Text {
  var rest = position
  for batch in batches {
    if rest < batch.size { return batch.name(rest).utf8_lossy() }
    rest -= batch.size
  }

  panic("the panel is on the list")
}

fn reasons(batches: [Batch], low: End, high: End) -> Text {
  var text = ""
  if low.set_by is some(i) {
    text.add("  Below {low.percent}%, {name_at(batches, i)} is at risk of splitting.\n")
  }

  if high.set_by is some(i) {
    text.add("  Above {high.percent}%, {name_at(batches, i)} is at risk of being crushed.\n")
  }

  text
}

fn days_outside(log: HumidityLog, range: Range) -> Text {
  too_dry = log.days_with(humidity => humidity < range.driest()).with_noun("day", "days")
  too_damp = log.days_with(humidity => humidity > range.dampest()).with_noun("day", "days")
  "  The logged room is too dry on {too_dry}, and too damp on {too_damp}.\n"
}

pub fn no_range(found: Survey, ends: Ends) -> Text {
  // This is only said if it's so: with these, `advice.range_is_found` leaves no percent that suits.
  proved require ends.are_for(panels_in(found.batches), found.searched)
  proved require found.searched.has_starts(panels_in(found.batches))
  proved require not ends.is_range()

  "No humidity range is safe for every panel\n{reasons(found.batches, ends.low, ends.high)}"
    + "  Give the first more room to shrink, or the second more room to swell, and forecast again.\n"
    + "  That can take more than the clearances above, which are only for the logged air.\n"
}

pub fn no_setting(found: Survey, ends: Ends) -> Text {
  // This too is only said if it's so.
  proved require ends.is_range()
  proved require every setting: Percent {
    not humidistat.is_safe_setting(setting, panels_in(found.batches))
  }

  "No humidity range in steps of {humidistat.step}% is safe for every panel\n"
    + reasons(found.batches, ends.low, ends.high)
    + "  Forecast again without --humidistat for a range in whole percents.\n"
}

// The range is for panels as they were measured, and a crushed one is already too narrow for that.
const once_crushed =
  "  Careful: keep to this range from the first day. Once crushed, a panel may split inside it.\n"

pub fn recommendation(found: Survey, ends: Ends, range: Range, replayed: [Replay]) -> Text {
  require replayed.size == found.batches.size

  // Each batch has come through the log or the stay, held within the very range that's printed.
  proved require replays.are_of(replayed, found.batches, found.exposed.hours, range)

  // By `advice.any_weather_in_the_range_is_safe`, no weather in it harms a panel.
  proved require range.suits(panels_in(found.batches))

  // The ends are those of the widest range that's safe for the whole list.
  proved require ends.are_for(panels_in(found.batches), found.searched), ends.is_range()
  claim result.starts_with("Recommended humidity: {range.low}% to {range.high}%\n")
  claim if survey.plainly_crushes_fixed_panel(found.batches, found.exposed.hours) {
    result.ends_with(once_crushed)
  }

  var text = "Recommended humidity: {range.low}% to {range.high}%\n"
  text.add(reasons(found.batches, ends.low, ends.high))
  text.add(days_outside(found.exposed.log, range))
  text.add(
    "  Replayed within this range, the {found.exposed.noun} keeps every panel under its strain limit.\n"
  )
  if range.high > moldy_percent {
    text.add("  Careful: air above {moldy_percent}% also invites mold, which isn't forecast.\n")
  }

  if found.has_crushed_fixed_panel() { text.add(once_crushed) }
  text
}
