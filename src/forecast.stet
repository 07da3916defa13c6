// Runs a batch of panels through the log or the stay, and again with its air held within a range.
part forecast_proof

import ./advice { Ends, Range }
import ./batch { Batch, Row }
import ./clearances { Widths }
import ./estimates { Bracket }
import ./extremes { Extremes }
import ./finding { Finding, Findings, Harm }
import ./lanes
import ./panel { Panel, max_hours }
import ./plain
import ./settling { AtEnds }
import ./sorption { Humidity, Moisture }
import ./weather { Days, Weather }
import ./worsening

// What the report gives of each panel. Of the replay, it only gives the harm that's a risk.
type Need = figures | risks

inline fn Need.shows(self, found: Finding) -> Bool { self is :figures or found.harm.is_risk() }

// Every figure of a Finding rises with one extreme, so if the two ends of a bracket round to the
// same figures, so does all that's between them.
inline fn Need.is_settled(self, best: Finding, worst: Finding) -> Bool {
  match self {
    :figures => best == worst
    :risks => best.harm == worst.harm
  }
}

spec fn Need.is_met(self, found: Finding, exact: Finding) -> Bool {
  match self {
    :figures => found == exact
    :risks => found.harm == exact.harm or not (found.harm.is_risk() or exact.harm.is_risk())
  }
}

inline fn finding_of(row: Row, panel: Panel, reached: Extremes, days: Days) -> Finding {
  finding.of(row, reached.outcome(panel, days))
}

// The panels whose brackets don't settle what's needed are run again, in the exact lanes.
inline fn findings_in(rows: [Row], panels: [Panel], weather: Weather, need: Need) -> List<Finding> {
  require panels.size == rows.size
  proved require every i in 0..rows.size { panels[i] == rows[i].panel() }
  claim result.size == rows.size
  claim every i in 0..rows.size {
    need.is_met(result[i], finding.plainly(rows[i], weather.air()))
  }

  var findings = List<Finding>(), unsettled = List<Size>()
  findings.reserve_exact(rows.size)
  for i, bracket in estimates.simulate(panels, weather) {
    invariant findings.size == i, every position in unsettled { position < i }
    invariant every done in 0..i {
      unsettled.has(done) or need.is_met(findings[done], finding.plainly(rows[done], weather.air()))
    }

    worst = finding_of(rows[i], panels[i], bracket.worst, weather.days)
    findings.push(worst)
    proof settled_is_exact(need, rows[i], weather, bracket)
    if not need.shows(worst) { continue }

    best = finding_of(rows[i], panels[i], bracket.best, weather.days)
    if not need.is_settled(best, worst) { unsettled.push(i) }
  }

  for n, exact in lanes.simulate(unsettled.map(i => panels[i]), weather) {
    invariant every i in 0..rows.size {
      unsettled[n..].has(i) or need.is_met(findings[i], finding.plainly(rows[i], weather.air()))
    }

    i = unsettled[n]
    proof extremes_give_the_finding(rows[i], weather)
    findings[i] = finding_of(rows[i], panels[i], exact, weather.days)
  }

  findings
}

// A panel that's at risk, by its position in its batch.
pub data AtRisk { position: Size, harm: Harm }

// `found` is just the panels that are at risk, in order.
pub spec fn are_at_risk(found: [AtRisk], findings: [Finding]) -> Bool {
  (every risk in found {
    risk.position < findings.size
      and risk.harm == findings[risk.position].harm
      and risk.harm.is_risk()
  })
    and (every i in 0..findings.size {
      if findings[i].harm.is_risk() { found.any(risk => risk.position == i) }
    })
    and every n in 1..found.size { found[n - 1].position < found[n].position }
}

pub fn at_risk(findings: Findings) -> List<AtRisk> {
  claim are_at_risk(result, findings.listed)

  var found = List<AtRisk>()
  found.reserve_exact(findings.size)
  for position in 0..findings.size {
    harm = findings.get(position).harm
    if harm.is_risk() { found.push(AtRisk { position, harm }) }
  }

  found
}

// What has to be known of a list of joints before its first line is printed.
pub data Tally { count: Int = 0, name_width: Int = 0 }

inline fn Tally.add(edit self, batch: Batch, position: Size) {
  (@count, @name_width) = (@count + 1, max(@name_width, batch.name_width(position)))
}

fn Tally.of_risks(batch: Batch, findings: [Finding]) -> Tally {
  var tally = Tally {}
  for position, found in findings {
    if found.harm.is_risk() { tally.add(batch, position) }
  }

  tally
}

// The whole list's tally, from each batch's.
pub fn Tally.total(tallies: [Tally]) -> Tally {
  Tally {
    count: tallies.sum(tally => tally.count),
    name_width: tallies.map(tally => tally.name_width).max() else 0,
  }
}

pub data Forecast { findings: Findings, tally: Tally, widths: Widths, ends: Ends }

pub fn of(batch: Batch, weather: Weather, searched: Range) -> Forecast {
  // Every figure and first day is the plain simulation's, whichever other panels are in the batch.
  claim result.findings.listed == batch.listed.map(row => finding.plainly(row, weather.air()))
  claim result.ends.are_for(batch.panels(), searched)

  rows = batch.rows()
  panels = rows.map(row => row.panel())
  findings = findings_in(rows, panels, weather, :figures)
  Forecast {
    tally: Tally.of_risks(batch, findings),
    findings: Findings.of(findings),
    widths: Widths.of(batch),
    ends: advice.ends(panels, searched),
  }
}

// The tally is of the panels that get worse after it.
pub data FirstYear { findings: Findings, tally: Tally }

pub fn first_year(batch: Batch, weather: Weather, whole_stay: Findings) -> FirstYear {
  claim result.findings.listed == batch.listed.map(row => finding.plainly(row, weather.air()))

  rows = batch.rows()
  findings = Findings.of(findings_in(rows, rows.map(row => row.panel()), weather, :figures))
  var tally = Tally {}
  for change in worsening.between(findings, whole_stay) { tally.add(batch, change.position) }
  FirstYear { findings, tally }
}

// A panel that's still at risk within the range, with its harm in the replay, if it has any.
pub data Remaining { position: Size, harm: Harm, at_ends: AtEnds }

spec fn remains_at_risk(row: Row, air: [Moisture], range: Range) -> Bool {
  finding.plainly(row, air).harm.is_risk() or settling.plainly(row, range).is_risk()
}

spec fn is_true_of(risk: Remaining, row: Row, air: [Moisture], range: Range) -> Bool {
  harm = finding.plainly(row, air).harm
  risk.harm == (if harm.is_risk() { harm } else { Harm {} })
    and risk.at_ends == settling.plainly(row, range)
    and remains_at_risk(row, air, range)
}

// `found` is just the panels that are at risk in this air or at the range's ends, in order.
pub spec fn are_remaining(found: [Remaining], rows: [Row], air: [Moisture], range: Range) -> Bool {
  (every risk in found {
    risk.position < rows.size and is_true_of(risk, rows[risk.position], air, range)
  })
    and (every i in 0..rows.size {
      if remains_at_risk(rows[i], air, range) { found.any(risk => risk.position == i) }
    })
    and every n in 1..found.size { found[n - 1].position < found[n].position }
}

// A range, and the air of the log or the stay when it's held within that.
pub data Held { range: Range, weather: Weather }

pub fn Held.new(hours: [Humidity], range: Range) -> Held {
  Held { range, weather: advice.held_within(hours, range) }
}

// The panels that still bind or gap, or would at an end of the range. There's a Replay only for
// rows that have come through the air.
pub type Replay {
  pub readonly at_risk: List<Remaining>,
  pub readonly tally: Tally,
  rows: ProofOnly<List<Row>>,
  air: ProofOnly<List<Moisture>>,
  range: ProofOnly<Range>,
}
  claim every row in @rows {
    advice.is_unharmed(row.panel(), plain.after(row.panel(), @air, @air.size).outcome)
  }
  claim are_remaining(@at_risk, @rows, @air, @range)

pub spec fn Replay.is_of(self, batch: Batch, air: [Moisture], range: Range) -> Bool {
  @rows == batch.listed and @air == air and @range == range
}

pub fn replay(batch: Batch, held: Held) -> Replay {
  spec air = held.weather.air()
  claim result.is_of(batch, air, held.range)

  rows = batch.rows()
  panels = rows.map(row => row.panel())
  findings = findings_in(rows, panels, held.weather, :risks)
  var found = List<Remaining>(), tally = Tally {}
  for position, row in rows {
    invariant are_remaining(found, rows[..position], air, held.range)

    harm = if findings[position].harm.is_risk() { findings[position].harm } else { Harm {} }
    at_ends = settling.at_ends(row, panels[position], held.range)
    if harm.is_risk() or at_ends.is_risk() {
      found.push(Remaining { position, harm, at_ends })
      tally.add(batch, position)
    }
  }

  found.shrink_to_fit()

  // `replay_passes` shows that this can't happen in the log, held within the range that was found.
  if found.any(risk => risk.harm.is_damage()) {
    panic("air inside the range can't do more than air that stays at its ends")
  }

  prove every row in rows {
    advice.is_unharmed(row.panel(), plain.after(row.panel(), air, air.size).outcome)
  } by {
    damage_is_harm(row, air)
  }

  Replay {
    tally,
    at_risk: found,
    rows: proof_only(rows),
    air: proof_only(air),
    range: proof_only(held.range),
  }
}
