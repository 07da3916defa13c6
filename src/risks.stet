// Decides which of the things that happened to a panel are worth a restorer's attention.
import ./panel { Hour, Outcome, Panel, Strain }

pub type Risk = splits(first: Hour) | near_limit | binds(first: Hour) | gaps(first: Hour) | crushed

// No two boards are alike, so anything over this share of the limit counts as a risk.
pub const safe_percent = 80
pub fn safe_tension(panel: Panel) -> Strain { panel.strain_limit * safe_percent / 100 }

// This defines the risks. The report works them out from a Finding, and is tested against it.
pub fn of(panel: Panel, outcome: Outcome) -> List<Risk> {
  var risks = List<Risk>()
  if outcome.first_over_limit is some(hour) {
    risks.push(:splits(hour))
  } else if outcome.most_tension > safe_tension(panel) {
    risks.push(:near_limit)
  }

  // A fixed panel isn't meant to move, so pressing on its frame does no harm until it's crushed.
  if panel.joint is :floating and outcome.first_pressed is some(hour) { risks.push(:binds(hour)) }
  if outcome.first_gap is some(hour) { risks.push(:gaps(hour)) }
  if outcome.crushed > 0 { risks.push(:crushed) }
  risks
}
