// Cuts a printed report apart, for the tests that only look at some of it.
import ./advice { Range }
import ./sorption { Percent }

// A line of the table of clearances, with each figure as it's printed.
pub data Clearance { joint: Text, to_swell: Text, to_shrink: Text, of_strain_limit: Text }

// A name can have spaces in it, so the columns are counted from the right.
fn Clearance.of(line: Str) -> Clearance {
  [of_strain_limit, _, to_shrink, _, to_swell, joint, ..] =
    line.words().list().reversed() else panic("the line has every column")
  Clearance { joint, to_swell, to_shrink, of_strain_limit }
}

pub data Report {
  above_the_range: Text,
  clearances: List<Clearance>,
  advice: Text,         // the range or why there's none, and all that follows it
  still_at_risk: Text,  // the last list, which is empty if there's no range
}

pub fn Report.new(text: Str) -> Report {
  (opening, some(rest)) = text.cut_text("of strain limit\n") else panic("there's a table")
  (lines, some(advice)) = rest.cut_text("\n\n") else panic("there's advice")
  Report {
    above_the_range: "{opening}of strain limit\n{lines}",
    clearances: lines.lines().map(Clearance.of),
    advice,
    still_at_risk: advice.cut_text("\n\n").1 else "",
  }
}

pub fn Report.range(self) -> Range? {
  line = try @advice.lines()[0].strip_prefix("Recommended humidity: ")
  ends = line.split_text(" to ").map(end => (try end.strip_suffix("%")).to_int())
  [some(low), some(high)] = ends else panic("a range is two percents")
  Range { low: Percent(low), high: Percent(high) }
}

// The lines that name the panel that sets each end.
pub fn Report.reasons(self) -> List<Str> {
  @advice.lines().filter(line => line.starts_with("  Below ") or line.starts_with("  Above "))
}

pub fn Report.lists_after_the_range(self, name: Str) -> Bool {
  require @still_at_risk.starts_with("Joints still at risk within that range")

  @still_at_risk.contains("\n  {name}  ")
}
