// Runs a batch of panels through the log, and again through the log held within a range.
import ./advice { Ends, Range }
import ./batch { Batch, Row }
import ./estimates
import ./finding { Finding, Findings }
import ./lanes
import ./panel { Panel }
import ./tables { AtRisk, Widths }
import ./weather { Weather }

// Every figure of a Finding rises with one extreme, so if the two ends of a bracket round to the
// same figures, so does all that's between them. `is_settled` says whether enough of them are the
// same. The other panels are run again, in the exact lanes.
inline fn findings_in(
  rows: [Row],
  panels: [Panel],
  weather: Weather,
  is_settled: fn(Finding, Finding) -> Bool,
) -> List<Finding> {
  require panels.size == rows.size

  var findings = List<Finding>(), unsettled = List<Size>()
  findings.reserve_exact(rows.size)
  for i, bracket in estimates.simulate(panels, weather) {
    best = finding.of(rows[i], bracket.best.outcome(panels[i], weather.days))
    worst = finding.of(rows[i], bracket.worst.outcome(panels[i], weather.days))
    if not is_settled(best, worst) { unsettled.push(i) }
    findings.push(worst)
  }

  for n, exact in lanes.simulate(unsettled.map(i => panels[i]), weather) {
    i = unsettled[n]
    findings[i] = finding.of(rows[i], exact.outcome(panels[i], weather.days))
  }

  findings
}

inline fn at_risk_among(count: Size, finding_at: fn(Size) -> Finding) -> List<AtRisk> {
  var found = List<AtRisk>()
  for position in 0..count {
    harm = finding_at(position).harm
    if harm.is_risk() { found.push(AtRisk { position, harm }) }
  }

  found
}

pub fn at_risk(findings: Findings) -> List<AtRisk> {
  at_risk_among(findings.size, i => findings.get(i))
}

// What has to be known of a table of risks before its first line is printed.
pub data Tally { count: Int = 0, name_width: Int = 0 }

pub fn Tally.of(batch: Batch, found: [AtRisk]) -> Tally {
  var name_width = 0
  for risk in found {
    name_width = max(name_width, batch.name_width(risk.position))
  }

  Tally { count: found.size, name_width }
}

pub data Forecast { findings: Findings, tally: Tally, widths: Widths, ends: Ends }

pub fn of(batch: Batch, weather: Weather, searched: Range) -> Forecast {
  rows = batch.rows()
  panels = rows.map(row => row.panel())
  findings = findings_in(rows, panels, weather, (best, worst) => best == worst)
  Forecast {
    tally: Tally.of(batch, at_risk_among(batch.size, i => findings[i])),
    findings: Findings.of(findings),
    widths: Widths.of(batch),
    ends: advice.ends(panels, searched),
  }
}

// The panels that still bind or gap. There's a Replay only for a batch that has come through one.
pub type Replay {
  pub readonly batch_number: Size,
  pub readonly at_risk: List<AtRisk>,
  pub readonly tally: Tally,
}

pub fn replay(batch_number: Size, batch: Batch, held: Weather) -> Replay {
  rows = batch.rows()

  // The report only gives the harm that's a risk.
  findings = findings_in(rows, rows.map(row => row.panel()), held, (best, worst) => {
    not worst.harm.is_risk() or best.harm == worst.harm
  })

  var found = at_risk_among(batch.size, i => findings[i])
  found.shrink_to_fit()

  if found.any(risk => risk.harm.is_near_limit() or risk.harm.crushed > 0) {
    panic("air inside the range can't do more than air that stays at its ends")
  }

  Replay { batch_number, tally: Tally.of(batch, found), at_risk: found }
}
