// The whole forecast, the plain way: one panel at a time, with the library's tables and floats. The
// tests hold the real report to this one, byte for byte.
import time
import unicode
import ./advice { End }
import ./humidity_log { HumidityLog }
import ./panel { Outcome, Panel, TwoStrains }
import ./parts { Part }
import ./plain
import ./plain_stay
import ./risks { Risk }
import ./sorption { Humidity, Percent, settled_moisture }

fn simulate(list: [Part], hours: [Humidity]) -> List<Outcome> {
  air = hours.map(settled_moisture)
  list.map(part => plain.simulate(part.panel, air))
}

fn driest(log: HumidityLog) -> Humidity { log.hours.min() else panic("a log has hours") }
fn dampest(log: HumidityLog) -> Humidity { log.hours.max() else panic("a log has hours") }

fn percent(humidity: Humidity) -> Text { "{F64(humidity) / 10.0}%" }

fn millimeters(micrometers: Int) -> Text {
  exact = F64(micrometers) / 1000.0
  if micrometers % 100 == 0 { exact.to_fixed(1) } else { "{exact}" }
}

fn across(part: Part, strain: TwoStrains) -> Text {
  millimeters(parts.length_of(strain, part.width))
}

// Rounds up, so that a panel that's over its limit never shows 100%.
fn share_of_limit(part: Part, outcome: Outcome) -> Text {
  "{(outcome.most_tension * 100).ceil_div(part.panel.strain_limit)}%"
}

fn heading(count: Size, log: HumidityLog, stay: HumidityLog?) -> Text {
  lived = stay else log
  days = (lived.hours.size / 24).with_noun("day", "days")
  last_day = lived.day_of(lived.hours.size - 1)
  var text =
    "{count.with_noun("panel", "panels")} over {days}, from {lived.first_day} to {last_day}\n"
  if stay is not none {
    text.add("Air taken from the log of {log.first_day} to {log.day_of(log.hours.size - 1)}\n")
  }

  text.add("Logged humidity: {percent(driest(log))} to {percent(dampest(log))}\n")
  if log.longest_silence > 48h {
    silence = log.longest_silence.seconds().ceil_div(24 * 3600)
    text.add("Careful: readings are up to {silence} days apart, and each holds until the next.\n")
  }

  if log.hours.size < 365 * 24 {
    text.add("Careful: the log is shorter than a year, so it may miss the worst season.\n")
  }

  met = "{percent(driest(lived))} to {percent(dampest(lived))}"
  if not text.contains("Logged humidity: {met}\n") {
    text.add(
      "Careful: the stay only meets {met}. Forecast the whole log too, without --from or --years.\n"
    )
  }

  text
}

fn describe(risk: Risk, part: Part, outcome: Outcome, log: HumidityLog) -> Text {
  match risk {
    :splits(hour) => "may split: over its strain limit on {log.day_of(hour)}, and peaks at {share_of_limit(part, outcome)} of it"
    :near_limit =>
      "comes close to splitting, at {share_of_limit(part, outcome)} of its strain limit"
    :binds(hour) => "binds, first on {log.day_of(hour)}"
    :gaps(hour) =>
      "opens a gap of up to {across(part, outcome.widest_gap)} mm, first on {log.day_of(hour)}"
    :crushed =>
      "is crushed by its frame, and stays up to {across(part, outcome.crushed)} mm narrower"
  }
}

// A name of over 80 columns is laid out by a stand-in of 80, and then put in its place.
fn indented(rows: [List<Text>], alignments: [unicode.Align]) -> Text {
  stand_in = "#".repeat(80)
  var narrow = copy rows, text = ""
  for edit row in narrow {
    if unicode.display_width(row[0]) > 80 { row[0] = stand_in }
  }

  table = unicode.format_table(narrow, alignments)
  lines = table.split('\n').list()
  for i, row in rows { text.add("  {row[0]}{lines[i][narrow[i][0].size..]}\n") }
  text
}

fn section(title: Str, list: [Part], lines_of: fn(Size) -> List<Text>) -> Text {
  var rows = List<List<Text>>(), count = 0
  for i, part in list {
    found = lines_of(i)
    if not found.is_empty() { count += 1 }
    for n, line in found {
      rows.push([if n == 0 { part.name } else { "" }, line])
    }
  }

  if count == 0 {
    "{title}: none\n"
  } else {
    "{title}: {count} of {list.size}\n{indented(rows, [])}"
  }
}

fn joints_at_risk(title: Str, list: [Part], outcomes: [Outcome], log: HumidityLog) -> Text {
  section(title, list, i => {
    risks.of(list[i].panel, outcomes[i]).map(risk => describe(risk, list[i], outcomes[i], log))
  })
}

// The replay's lines, and then those of an hour in which the panel has settled at each end.
fn still_at_risk(
  part: Part,
  replay: Outcome,
  low: Percent,
  high: Percent,
  log: HumidityLog,
) -> List<Text> {
  var lines = risks.of(part.panel, replay).map(risk => describe(risk, part, replay, log))
  if part.panel.joint is :fixed { return lines }

  at_once = Panel { ..part.panel, rates: [65_536; 4] }
  damp = plain.simulate(at_once, [settled_moisture(high * 10)])
  if damp.first_pressed is not none and replay.first_pressed is none {
    lines.push("would bind if the air stayed at {high}%")
  }

  dry = plain.simulate(at_once, [settled_moisture(low * 10)])
  if dry.first_gap is not none and replay.first_gap is none {
    lines.push(
      "would open a gap of up to {across(part, dry.widest_gap)} mm if the air stayed at {low}%"
    )
  }

  lines
}

fn rises(from: Str, to: Str) -> Bool {
  figures =
    [from, to].map(printed => printed.trim_suffix("%").to_float() else panic("it's a figure"))
  figures[0] < figures[1]
}

fn what_gets_worse(part: Part, early: Outcome, late: Outcome) -> List<Text> {
  var lines = List<Text>()
  strain = (share_of_limit(part, early), share_of_limit(part, late))
  if rises(strain.0, strain.1) and rises("80%", strain.1) {
    lines.push("strain rises from {strain.0} to {strain.1} of its limit")
  }

  if part.panel.joint is :floating
      and early.first_pressed is none
      and late.first_pressed is not none {
    lines.push("starts to bind")
  }

  gap = (across(part, early.widest_gap), across(part, late.widest_gap))
  if rises(gap.0, gap.1) { lines.push("gap widens from {gap.0} to {gap.1} mm") }

  crushed = (across(part, early.crushed), across(part, late.crushed))
  if rises(crushed.0, crushed.1) {
    lines.push("crushing grows from {crushed.0} to {crushed.1} mm")
  }

  lines
}

fn clearances(list: [Part], outcomes: [Outcome]) -> Text {
  var rows: List<List<Text>> = [
    ["panel", "joint", "to swell", "has", "to shrink", "has", "of strain limit"],
  ]
  for i, part in list {
    rows.push([
      part.name,
      part.panel.joint.name,
      across(part, outcomes[i].most_swelling),
      millimeters(part.swell_room),
      across(part, outcomes[i].most_shrinkage),
      millimeters(part.shrink_room),
      if part.panel.joint is :fixed { share_of_limit(part, outcomes[i]) } else { "-" },
    ])
  }

  body = indented(rows, [:left, :left, :right, :right, :right, :right, :right])
  "Clearance that each joint needs to move freely, in mm\n{body}"
}

// Above this, mold can grow and hide glue softens. The simulation knows nothing of either.
const moldy_percent = 70

fn reasons(list: [Part], low: End, high: End) -> Text {
  var text = ""
  if low.set_by is some(i) {
    text.add("  Below {low.percent}%, {list[i].name} is at risk of splitting.\n")
  }

  if high.set_by is some(i) {
    text.add("  Above {high.percent}%, {list[i].name} is at risk of being crushed.\n")
  }

  text
}

fn days_outside(log: HumidityLog, low: Int, high: Int) -> Text {
  too_dry = log.days_with(humidity => humidity < low * 10).with_noun("day", "days")
  too_damp = log.days_with(humidity => humidity > high * 10).with_noun("day", "days")
  "  The logged room is too dry on {too_dry}, and too damp on {too_damp}.\n"
}

fn is_too_dry(panel: Panel, humidity: Humidity) -> Bool {
  shrinkage = -plain.settled_swelling(panel, settled_moisture(humidity))
  panel.joint is :fixed and shrinkage - panel.shrink_room > risks.safe_tension(panel)
}

fn is_too_damp(panel: Panel, humidity: Humidity) -> Bool {
  plain.settled_swelling(panel, settled_moisture(humidity)) - panel.swell_room > panel.crush_limit
}

// Tries every setting of the dial on every panel.
fn nearest_safe_setting(list: [Part], end: End) -> Percent? {
  safe = List.filled_by(21, i => Percent(i * 5)).filter(setting => {
    not list.any(
      part => is_too_dry(part.panel, setting * 10) or is_too_damp(part.panel, setting * 10)
    )
  })

  safe.min_by(setting => (Int(setting) - end.percent).abs())
}

fn recommendation(
  list: [Part],
  outcomes: [Outcome],
  log: HumidityLog,
  stay: HumidityLog?,
  humidistat: Bool,
) -> Text {
  searched = advice.range_around(list.map(part => part.measured_at) + [driest(log), dampest(log)])
  var low = End { percent: searched.low, set_by: none }
  while list.find_where(part => is_too_dry(part.panel, low.percent * 10)) is some(weak) {
    low = End { percent: low.percent + 1, set_by: weak }
  }

  var high = End { percent: searched.high, set_by: none }
  while list.find_where(part => is_too_damp(part.panel, high.percent * 10)) is some(weak) {
    high = End { percent: high.percent - 1, set_by: weak }
  }

  if low.percent > high.percent {
    return "No humidity range is safe for every panel\n{reasons(list, low, high)}"
      + "  Give the first more room to shrink, or the second more room to swell, and forecast again.\n"
      + "  That can take more than the clearances above, which are only for the logged air.\n"
  }

  var from = low.percent, to = high.percent
  if humidistat {
    (some(lower), some(upper)) = (nearest_safe_setting(list, low), nearest_safe_setting(list, high))
      else return "No humidity range in steps of 5% is safe for every panel\n{reasons(list, low, high)}"
        + "  Forecast again without --humidistat for a range in whole percents.\n"

    (from, to) = (lower, upper)
  }

  var text = "Recommended humidity: {from}% to {to}%\n"
  text.add(reasons(list, low, high))
  text.add(days_outside(log, from, to))
  (lived, noun) = (stay else log, if stay is none { "log" } else { "stay" })
  text.add("  Replayed within this range, the {noun} keeps every panel under its strain limit.\n")
  if to > moldy_percent {
    text.add("  Careful: air above {moldy_percent}% also invites mold, which isn't forecast.\n")
  }

  for i, part in list {
    if part.panel.joint is :fixed and risks.of(part.panel, outcomes[i]).has(:crushed) {
      text.add(
        "  Careful: keep to this range from the first day. Once crushed, a panel may split inside it.\n"
      )
      break
    }
  }

  replay = simulate(list, lived.hours.map(hour => hour.clamp(from * 10, to * 10)))
  title = "Joints still at risk within that range"
  "{text}\n{section(title, list, i => still_at_risk(list[i], replay[i], from, to, lived))}"
}

pub fn write(
  list: [Part],
  log: HumidityLog,
  from: time.Date? = none,
  years: Int? = none,
  humidistat: Bool = false,
) -> Text {
  first_day = from else log.first_day
  stay: HumidityLog? = if from is none and years is none {
    none
  } else {
    plain_stay.log(log, first_day, years else 1)
  }

  lived = stay else log
  outcomes = simulate(list, lived.hours)
  var sections: List<Text> = [
    heading(list.size, log, stay),
    joints_at_risk("Joints at risk", list, outcomes, lived),
    clearances(list, outcomes),
    recommendation(list, outcomes, log, stay, humidistat),
  ]

  if (years else 1) >= 2 {
    early = simulate(list, plain_stay.log(log, first_day, 1).hours)
    title = "Joints that get worse after the first year"
    sections.insert(2, section(title, list, i => what_gets_worse(list[i], early[i], outcomes[i])))
  }

  sections.join("\n")
}
