// The joints at risk in the logged air, and the clearances that would free them.
import server/scenarios { CommandResult }
import ../fixtures { cabinet, five_days, from_october, headings, sparse_year, thin_boards }
import ../humidity_log
import ../main { run_tool }
import ../parts
import ../plain_report
import ../printed { Report }
import ../samples

// The list again, with each joint given just the clearances that the report prints for it.
fn refitted(list: Str, report: Str) -> Text {
  rows = list.lines()
  needed = Report(report).clearances
  var text = "{rows[0]}\n"
  for i, row in rows[1..] {
    var cells = row.split(',').map(cell => "{cell}")
    (cells[8], cells[9]) = (needed[i].to_swell, needed[i].to_shrink)
    text.add("{cells.join(",")}\n")
  }

  text
}

fn strains_no_panel(report: Str) -> Bool {
  Report(report).clearances.all(line => line.joint == "floating" or line.of_strain_limit == "0%")
}

test "the report names each risk, its first day, each clearance and the range" with scenarios {
  expected = """
    4 panels over 5 days, from 2027-01-01 to 2027-01-05
    Logged humidity: 30% to 70%
    Careful: readings are up to 3 days apart, and each holds until the next.
    Careful: the log is shorter than a year, so it may miss the worst season.

    Joints at risk: 2 of 4
      glued  may split: over its strain limit on 2027-01-05, and peaks at 187% of it
             is crushed by its frame, and stays up to 7.6 mm narrower
      tight  binds, first on 2027-01-02
             opens a gap of up to 0.7 mm, first on 2027-01-05

    Clearance that each joint needs to move freely, in mm
      panel   joint     to swell  has  to shrink   has  of strain limit
      glued   fixed         11.6  0.0        9.3   0.0             187%
      nailed  fixed          3.9  0.0        3.1   0.0              35%
      tight   floating       1.2  1.0        1.0  0.25                -
      loose   floating       1.2  5.0        1.0   5.0                -

    Recommended humidity: 35% to 57%
      Below 35%, glued is at risk of splitting.
      Above 57%, glued is at risk of being crushed.
      The logged room is too dry on 1 day, and too damp on 3 days.
      Replayed within this range, the log keeps every panel under its strain limit.
      Careful: keep to this range from the first day. Once crushed, a panel may split inside it.

    Joints still at risk within that range: 1 of 4
      tight  opens a gap of up to 0.5 mm, first on 2027-01-05

    """

  expect run_tool(thin_boards, five_days) == CommandResult { stdout: expected }
}

test "with no options, only the logged year is forecast" with scenarios {
  expected = """
    6 panels over 365 days, from 2025-10-01 to 2026-09-30
    Logged humidity: 32% to 70%
    Careful: readings are up to 31 days apart, and each holds until the next.

    Joints at risk: 4 of 6
      side         is crushed by its frame, and stays up to 7.0 mm narrower
      front panel  binds, first on 2025-10-01
                   is crushed by its frame, and stays up to 4.9 mm narrower
      thick lid    binds, first on 2026-07-19
      plinth       is crushed by its frame, and stays up to 2.9 mm narrower

    Clearance that each joint needs to move freely, in mm
      panel        joint     to swell  has  to shrink  has  of strain limit
      side         fixed          9.0  0.0        2.7  0.0              68%
      front panel  floating       6.6  0.5        2.0  3.0                -
      thick lid    floating       3.4  1.8        0.8  6.0                -
      backboard    floating       4.0  5.0        1.2  3.0                -
      plinth       fixed          4.3  0.0        1.1  0.0              35%
      heavy door   floating       3.4  3.5        0.8  6.0                -

    Recommended humidity: 32% to 49%
      Above 49%, side is at risk of being crushed.
      The logged room is too dry on 0 days, and too damp on 184 days.
      Replayed within this range, the log keeps every panel under its strain limit.
      Careful: keep to this range from the first day. Once crushed, a panel may split inside it.

    Joints still at risk within that range: 1 of 6
      front panel  binds, first on 2025-10-01

    """

  expect run_tool(cabinet, from_october) == CommandResult { stdout: expected }
}

test "a side with room to shrink but none to swell may still split" with scenarios {
  list = """
    {headings}
    side,oak,flat,480,14,veneer,bare,fixed,0,3,35
    """

  expected = """
    1 panel over 730 days, from 2025-10-01 to 2027-09-30
    Air taken from the log of 2025-10-01 to 2026-09-30
    Logged humidity: 30% to 68%
    Careful: readings are up to 73 days apart, and each holds until the next.

    Joints at risk: 1 of 1
      side  may split: over its strain limit on 2027-01-01, and peaks at 148% of it
            is crushed by its frame, and stays up to 8.1 mm narrower

    Joints that get worse after the first year: 1 of 1
      side  strain rises from 11% to 148% of its limit

    Clearance that each joint needs to move freely, in mm
      panel  joint  to swell  has  to shrink  has  of strain limit
      side   fixed      10.0  0.0        1.4  3.0             148%

    Recommended humidity: 30% to 42%
      Above 42%, side is at risk of being crushed.
      The logged room is too dry on 0 days, and too damp on 245 days.
      Replayed within this range, the stay keeps every panel under its strain limit.
      Careful: keep to this range from the first day. Once crushed, a panel may split inside it.

    Joints still at risk within that range: none

    """

  expect run_tool(list, sparse_year, "--years 2") == CommandResult { stdout: expected }
}

test "any list and log get the plain version's report" (seed: u64, count: u8) with scenarios {
  (list, readings) = (samples.list(seed, 1 + count % 40), samples.log(seed, count % 9))
  expected = plain_report.write(parts.read(list), humidity_log.read(readings))
  expect run_tool(list, readings) == CommandResult { stdout: expected }
}

test "a list that's given the printed clearances has no joint at risk" (seed: u64) with scenarios {
  (list, readings) = (samples.list(seed, 12), samples.log(seed, 8))
  again = refitted(list, run_tool(list, readings).stdout)
  report = run_tool(again, readings).stdout
  expect report.contains("\nJoints at risk: none\n")
  expect strains_no_panel(report)
}

test "a list that's given a stay's clearances has no joint at risk in it" (seed: u64)
    with scenarios {
  (list, readings) = (samples.list(seed, 6), samples.long_log(seed))
  options = "--from {samples.date(seed / 2, 2020, 2029)} --years 2"
  again = refitted(list, run_tool(list, readings, options).stdout)
  report = run_tool(again, readings, options).stdout
  expect report.contains("\nJoints at risk: none\n") and report.contains("first year: none\n")
  expect strains_no_panel(report)
}
