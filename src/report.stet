// Prints the report's sections in order. The claims here say what each of them is given.
import io
import ./advice { Range }
import ./batch { Batch }
import ./choice { Choice }
import ./clearances
import ./exposure
import ./finding { Findings }
import ./forecast { Held, Replay, Tally }
import ./humidity_log { HumidityLog }
import ./joint_lists { Calendar }
import ./output
import ./replays
import ./sorption { Humidity }
import ./stay { Stay }
import ./survey { Survey, air_of, are_plain }
import ./wording
import ./worsening

fn risk_lines(batch: Batch, findings: Findings, name_width: Int, calendar: Calendar) -> List<u8> {
  claim before joint_lists.risks(batch: shown, at_risk: listed) {
    shown.listed == batch.listed and forecast.are_at_risk(listed, findings.listed)
  }

  joint_lists.risks(batch, forecast.at_risk(findings), name_width, calendar)
}

fn print_worsening(found: Survey, first_year: [Humidity]) {
  // The list is given just the panels that get worse by the two plain simulations.
  claim before joint_lists.changes(batch: shown, worse: listed) {
    worsening.are_worse(
      listed,
      shown.listed.map(row => finding.plainly(row, air_of(first_year))),
      shown.listed.map(row => finding.plainly(row, air_of(found.exposed.hours))),
    )
  }

  first_years = found.first_years(first_year)
  worse = Tally.total(first_years.map(year => year.tally))
  title = "Joints that get worse after the first year"
  io.write_stdout(joint_lists.heading(title, worse, found.panel_count()))
  output.print(found.batches.size, i => {
    changes = worsening.between(first_years[i].findings, found.forecasts[i].findings)
    joint_lists.changes(found.batches[i], changes, worse.name_width)
  })
}

// Prints all that's between the opening lines and the advice. If there's a range, the batches are
// replayed within it meanwhile.
fn print_findings(found: Survey, range: Range?, calendar: Calendar) -> List<Replay> {
  // The table of clearances is given each batch's own findings, which are the plain simulation's.
  claim before clearances.lines(batch: shown, findings: given) {
    are_plain(given, shown, found.exposed.hours)
  }

  // So is the list of risks, which picks out just the panels that are at risk.
  claim before risk_lines(batch: shown, findings: given) {
    are_plain(given, shown, found.exposed.hours)
  }

  claim if succeeds and range is some(within) {
    replays.are_of(result, found.batches, found.exposed.hours, within)
  }

  held = range.map(within => Held(found.exposed.hours, within))
  at_risk = found.at_risk()
  io.write_stdout(joint_lists.heading("Joints at risk", at_risk, found.panel_count()))
  even = replays.while_printing(:even, found.batches, held, i => {
    risk_lines(found.batches[i], found.forecasts[i].findings, at_risk.name_width, calendar)
  })

  if found.exposed.first_year is some(first_year) { print_worsening(found, first_year) }

  widths = found.widths()
  io.write_stdout(clearances.heading(widths))
  odd = replays.while_printing(:odd, found.batches, held, i => {
    clearances.lines(found.batches[i], found.forecasts[i].findings, widths)
  })

  if held is none { [] } else { replays.joined(even, odd) }
}

fn print_remaining(found: Survey, range: Range, replayed: [Replay], calendar: Calendar) {
  proved require replays.are_of(replayed, found.batches, found.exposed.hours, range)

  // The list is given just the panels that the plain simulation finds at risk in the replay, or
  // once settled at an end of the range. `forecast.unlisted_never_binds_or_gaps` covers the rest.
  spec air = advice.held_air(found.exposed.hours, range)
  claim before joint_lists.remaining(batch: shown, at_risk: listed, range: within) {
    within == range and forecast.are_remaining(listed, shown.listed, air, range)
  }

  remaining = Tally.total(replayed.map(replay => replay.tally))
  title = "Joints still at risk within that range"
  io.write_stdout(joint_lists.heading(title, remaining, found.panel_count()))
  output.print(found.batches.size, i => {
    joint_lists.remaining(
      found.batches[i],
      replayed[i].at_risk,
      range,
      remaining.name_width,
      calendar,
    )
  })
}

pub fn print(batches: [Batch], log: HumidityLog, stay: Stay? = none, for_humidistat: Bool = false) {
  spec asked = exposure.of(log, stay)

  // Every report has the opening lines, with their warnings, for its own log and stay.
  claim if succeeds {
    any wording.heading(exposed: shown) returned opening {
      shown == asked and any io.write_stdout(text) returned _ { text.starts_with(opening) }
    }
  }

  // The tables and the range are of this list, in that air.
  claim before print_findings(found: given) { given.is_of(batches, asked) }
  claim before wording.recommendation(found: given) { given.is_of(batches, asked) }
  claim before print_remaining(found: given) { given.is_of(batches, asked) }
  claim before print_worsening(found: given, first_year: hours) {
    given.is_of(batches, asked) and asked.first_year == hours
  }

  // The range that's printed is the widest, or for a humidistat, the nearest safe one to that.
  claim before wording.recommendation(ends: widest, range: printed) {
    choice.is_to_give(printed, batches, widest, for_humidistat)
  }

  // An owner can set it on the dial.
  claim before wording.recommendation(range: printed) {
    if for_humidistat { printed.low % 5 == 0 and printed.high % 5 == 0 }
  }

  // The joints that are listed after it are those of the range as it's printed.
  claim before print_remaining(range: within) { wording.recommendation(range: within) returned _ }

  claim if not for_humidistat { wording.no_setting never called }

  exposed = exposure.of(log, stay)
  found = survey.of(batches, exposed)
  Choice { ends, range: chosen } = found.choose_range(for_humidistat)
  calendar = Calendar(exposed.period, found.panel_count())
  io.write_stdout(wording.heading(found.panel_count(), exposed))
  replayed = print_findings(found, chosen, calendar)

  if chosen is some(range) {
    io.write_stdout("\n{wording.recommendation(found, ends, range, replayed)}")
    print_remaining(found, range, replayed, calendar)
  } else if ends.is_range() {
    io.write_stdout("\n{wording.no_setting(found, ends)}")
  } else {
    io.write_stdout("\n{wording.no_range(found, ends)}")
  }
}
