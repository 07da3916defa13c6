// Runs a batch of panels through the log, and again through the log held within a range.
import ./advice { Ends, Range }
import ./batch { Batch, Row }
import ./finding { Finding }
import ./lanes
import ./panel { Panel }
import ./tables { AtRisk, Widths }
import ./weather { Weather }

fn findings_in(rows: [Row], panels: [Panel], weather: Weather) -> List<Finding> {
  require panels.size == rows.size

  found = lanes.simulate(panels, weather)
  List.filled_by(rows.size, i => finding.of(rows[i], found[i].outcome(panels[i], weather.days)))
}

pub fn at_risk(findings: [Finding]) -> List<AtRisk> {
  var found = List<AtRisk>()
  for position, Finding { harm, .. } in findings {
    if harm.is_risk() { found.push(AtRisk { position, harm }) }
  }

  found
}

// What has to be known of a table of risks before its first line is printed.
pub data Tally { count: Int = 0, name_width: Int = 0 }

pub fn Tally.of(batch: Batch, rows: [Row], found: [AtRisk]) -> Tally {
  var name_width = 0
  for risk in found {
    name_width = max(name_width, batch.name_width(rows[risk.position]))
  }

  Tally { count: found.size, name_width }
}

pub data Forecast { findings: List<Finding>, tally: Tally, widths: Widths, ends: Ends }

pub fn of(batch: Batch, weather: Weather, searched: Range) -> Forecast {
  rows = batch.rows
  panels = rows.map(row => row.panel())
  findings = findings_in(rows, panels, weather)
  Forecast {
    tally: Tally.of(batch, rows, at_risk(findings)),
    findings,
    widths: Widths.of(batch, rows),
    ends: advice.ends(panels, searched),
  }
}

// The panels that still bind or gap. There's a Replay only for a batch that has come through one.
pub type Replay {
  pub readonly batch_number: Size,
  pub readonly at_risk: List<AtRisk>,
  pub readonly tally: Tally,
}

pub fn replay(batch_number: Size, batch: Batch, held: Weather) -> Replay {
  rows = batch.rows
  found = at_risk(findings_in(rows, rows.map(row => row.panel()), held))
  if found.any(risk => risk.harm.is_near_limit() or risk.harm.crushed > 0) {
    panic("air inside the range can't do more than air that stays at its ends")
  }

  Replay { batch_number, tally: Tally.of(batch, rows, found), at_risk: found }
}
