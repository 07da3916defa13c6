// The range that --humidistat gives.
import server/scenarios { CommandResult }
import ../fixtures { chest, from_october, headings, sparse_year }
import ../humidity_log
import ../main { run_tool }
import ../parts
import ../plain_report
import ../printed { Report }
import ../samples

// The report from the range on, for an oak top that's fixed with no room, and any other rows.
fn humidistat_advice(measured_at: Int, other_rows: Str = "") -> Text {
  top = "top,oak,flat,480,14,wax,bare,fixed,0,0,{measured_at}"
  result = run_tool("{headings}\n{top}\n{other_rows}", from_october, "--humidistat")
  expect result.exit_code == 0
  Report(result.stdout).advice
}

test "a humidistat's range has the nearest multiples of 5" with scenarios {
  expected = """
    3 panels over 365 days, from 2025-10-01 to 2026-09-30
    Logged humidity: 32% to 70%
    Careful: readings are up to 31 days apart, and each holds until the next.

    Joints at risk: 3 of 3
      left side    may split: over its strain limit on 2025-12-01, and peaks at 146% of it
                   is crushed by its frame, and stays up to 3.4 mm narrower
      backboard    opens a gap of up to 1.3 mm, first on 2025-11-01
      drawer side  binds, first on 2026-06-02
                   is crushed by its frame, and stays up to 0.7 mm narrower

    Clearance that each joint needs to move freely, in mm
      panel        joint     to swell  has  to shrink  has  of strain limit
      left side    fixed          5.3  0.0        6.3  0.0             146%
      backboard    floating       2.4  3.0        2.8  1.5                -
      drawer side  floating       2.0  0.6        2.4  5.0                -

    Recommended humidity: 45% to 60%
      Below 43%, left side is at risk of splitting.
      Above 61%, left side is at risk of being crushed.
      The logged room is too dry on 151 days, and too damp on 121 days.
      Replayed within this range, the log keeps every panel under its strain limit.
      Careful: keep to this range from the first day. Once crushed, a panel may split inside it.

    Joints still at risk within that range: none

    """

  expect run_tool(chest, from_october, "--humidistat") == CommandResult { stdout: expected }
}

test "a range that's already in steps of 5 stays as it is" with scenarios {
  list = """
    {headings}
    top,oak,flat,500,22,shellac,wax,fixed,0.5,0.2,53
    """

  expected = """
    1 panel over 365 days, from 2025-10-01 to 2026-09-30
    Logged humidity: 32% to 70%
    Careful: readings are up to 31 days apart, and each holds until the next.

    Joints at risk: 1 of 1
      top  may split: over its strain limit on 2025-12-18, and peaks at 125% of it
           is crushed by its frame, and stays up to 3.6 mm narrower

    Clearance that each joint needs to move freely, in mm
      panel  joint  to swell  has  to shrink  has  of strain limit
      top    fixed       6.1  0.5        5.9  0.2             125%

    Recommended humidity: 40% to 60%
      Below 40%, top is at risk of splitting.
      Above 60%, top is at risk of being crushed.
      The logged room is too dry on 121 days, and too damp on 121 days.
      Replayed within this range, the log keeps every panel under its strain limit.
      Careful: keep to this range from the first day. Once crushed, a panel may split inside it.

    Joints still at risk within that range: none

    """

  expect run_tool(list, from_october, "--humidistat") == CommandResult { stdout: expected }
}

test "a humidistat's range may pass the logged air, and is only warned of as it's printed"
    with scenarios {
  list = """
    {headings}
    door,mahogany,quarter,340,9,shellac,shellac,floating,6,6,50
    """

  expected = """
    1 panel over 365 days, from 2025-10-01 to 2026-09-30
    Logged humidity: 32% to 72%
    Careful: readings are up to 31 days apart, and each holds until the next.

    Joints at risk: none

    Clearance that each joint needs to move freely, in mm
      panel  joint     to swell  has  to shrink  has  of strain limit
      door   floating       2.6  6.0        1.7  6.0                -

    Recommended humidity: 30% to 70%
      The logged room is too dry on 0 days, and too damp on 62 days.
      Replayed within this range, the log keeps every panel under its strain limit.

    Joints still at risk within that range: none

    """

  expect run_tool(list, from_october.replace(",70", ",72"), "--humidistat")
    == CommandResult { stdout: expected }
}

test "an end isn't rounded into air that puts a panel at risk" with scenarios {
  expected = """
    Recommended humidity: 50% to 60%
      Below 47%, top is at risk of splitting.
      Above 63%, top is at risk of being crushed.
      The logged room is too dry on 181 days, and too damp on 121 days.
      Replayed within this range, the log keeps every panel under its strain limit.
      Careful: keep to this range from the first day. Once crushed, a panel may split inside it.

    Joints still at risk within that range: none

    """

  expect humidistat_advice(58) == expected
}

// Without the option, these ranges are 32% to 49%, 32% to 50%, 84% to 88% and 90% to 93%. No panel
// is named for 32%, 88% or 93%, which are only as far as the search went.
test "both ends may be rounded inward, and the days outside follow them" with scenarios {
  list = """
    {headings}
    top,oak,flat,480,14,wax,bare,fixed,0,0,58
    """

  expected = """
    1 panel over 365 days, from 2025-10-01 to 2026-09-30
    Logged humidity: 30% to 68%
    Careful: readings are up to 73 days apart, and each holds until the next.

    Joints at risk: 1 of 1
      top  may split: over its strain limit on 2025-11-18, and peaks at 180% of it
           is crushed by its frame, and stays up to 1.7 mm narrower

    Clearance that each joint needs to move freely, in mm
      panel  joint  to swell  has  to shrink  has  of strain limit
      top    fixed       3.6  0.0        7.8  0.0             180%

    Recommended humidity: 50% to 60%
      Below 47%, top is at risk of splitting.
      Above 63%, top is at risk of being crushed.
      The logged room is too dry on 181 days, and too damp on 62 days.
      Replayed within this range, the log keeps every panel under its strain limit.
      Careful: keep to this range from the first day. Once crushed, a panel may split inside it.

    Joints still at risk within that range: none

    """

  expect run_tool(list, sparse_year, "--humidistat") == CommandResult { stdout: expected }
}

test "an end only goes past the searched air if every panel bears that" with scenarios {
  (measured_at, range) =
    each((42, "30% to 45%"), (44, "35% to 50%"), (88, "85% to 90%"), (93, "90% to 90%"))
  expect humidistat_advice(measured_at).starts_with("Recommended humidity: {range}\n")
}

test "the ends of a humidistat's range may meet" with scenarios {
  list = """
    {headings}
    top,oak,flat,480,14,wax,bare,fixed,0,0,56
    lid,beech,flat,300,10,bare,bare,floating,0,3,40
    """

  expected = """
    2 panels over 365 days, from 2025-10-01 to 2026-09-30
    Logged humidity: 32% to 70%
    Careful: readings are up to 31 days apart, and each holds until the next.

    Joints at risk: 2 of 2
      top  may split: over its strain limit on 2025-11-13, and peaks at 153% of it
           is crushed by its frame, and stays up to 3.1 mm narrower
      lid  binds, first on 2025-10-01
           is crushed by its frame, and stays up to 5.8 mm narrower

    Clearance that each joint needs to move freely, in mm
      panel  joint     to swell  has  to shrink  has  of strain limit
      top    fixed          5.0  0.0        6.6  0.0             153%
      lid    floating       7.0  0.0        1.6  3.0                -

    Recommended humidity: 45% to 45%
      Below 44%, top is at risk of splitting.
      Above 46%, lid is at risk of being crushed.
      The logged room is too dry on 151 days, and too damp on 214 days.
      Replayed within this range, the log keeps every panel under its strain limit.
      Careful: keep to this range from the first day. Once crushed, a panel may split inside it.

    Joints still at risk within that range: 1 of 2
      lid  binds, first on 2025-10-01

    """

  expect run_tool(list, from_october, "--humidistat") == CommandResult { stdout: expected }
}

test "a safe range with no multiple of 5 in it gives a humidistat none" with scenarios {
  expected = """
    No humidity range in steps of 5% is safe for every panel
      Below 42%, top is at risk of splitting.
      Above 44%, lid is at risk of being crushed.
      Forecast again without --humidistat for a range in whole percents.

    """

  expect humidistat_advice(54, "lid,beech,flat,300,10,bare,bare,floating,0,3,38") == expected
}

test "a report with no range for a humidistat still has its risks and clearances" with scenarios {
  list = """
    {headings}
    top,oak,flat,480,14,wax,bare,fixed,0,0,54
    lid,beech,flat,300,10,bare,bare,floating,0,3,38
    """

  expected = """
    2 panels over 365 days, from 2025-10-01 to 2026-09-30
    Logged humidity: 30% to 68%
    Careful: readings are up to 73 days apart, and each holds until the next.

    Joints at risk: 2 of 2
      top  may split: over its strain limit on 2025-12-01, and peaks at 152% of it
           is crushed by its frame, and stays up to 2.9 mm narrower
      lid  binds, first on 2025-10-01
           is crushed by its frame, and stays up to 5.6 mm narrower

    Clearance that each joint needs to move freely, in mm
      panel  joint     to swell  has  to shrink  has  of strain limit
      top    fixed          4.8  0.0        6.6  0.0             152%
      lid    floating       6.8  0.0        1.6  3.0                -

    No humidity range in steps of 5% is safe for every panel
      Below 42%, top is at risk of splitting.
      Above 44%, lid is at risk of being crushed.
      Forecast again without --humidistat for a range in whole percents.

    """

  expect run_tool(list, sparse_year, "--humidistat") == CommandResult { stdout: expected }
}

test "where no range is safe, --humidistat changes nothing" with scenarios {
  list = """
    {headings}
    top,oak,flat,480,14,wax,bare,fixed,0,0,70
    lid,beech,flat,300,10,bare,bare,floating,0,3,35
    """

  expected = """
    2 panels over 365 days, from 2025-10-01 to 2026-09-30
    Logged humidity: 32% to 70%
    Careful: readings are up to 31 days apart, and each holds until the next.

    Joints at risk: 2 of 2
      top  may split: over its strain limit on 2025-10-04, and peaks at 268% of it
      lid  binds, first on 2025-10-01
           is crushed by its frame, and stays up to 6.8 mm narrower

    Clearance that each joint needs to move freely, in mm
      panel  joint     to swell  has  to shrink  has  of strain limit
      top    fixed          0.0  0.0       11.6  0.0             268%
      lid    floating       8.0  0.0        0.6  3.0                -

    No humidity range is safe for every panel
      Below 61%, top is at risk of splitting.
      Above 41%, lid is at risk of being crushed.
      Give the first more room to shrink, or the second more room to swell, and forecast again.
      That can take more than the clearances above, which are only for the logged air.

    """

  expect run_tool(list, from_october, "--humidistat") == CommandResult { stdout: expected }
}

test "--humidistat gives steps of 5, and leaves alone what's said of the panels" (
  seed: u64,
  count: u8,
) with scenarios {
  (list, readings) = (samples.list(seed, 1 + count % 12), samples.log(seed, count % 9))
  exact = Report(run_tool(list, readings).stdout)
  rounded = Report(run_tool(list, readings, "--humidistat").stdout)
  expect rounded.above_the_range == exact.above_the_range
  expect rounded.reasons() == exact.reasons()
  if exact.range() is none { expect rounded.advice == exact.advice }
  if rounded.range() is some(range) { expect range.low % 5 == 0 and range.high % 5 == 0 }
}

test "a stay is replayed within a humidistat's range" with scenarios {
  expected = """
    3 panels over 1,096 days, from 2027-06-15 to 2030-06-14
    Air taken from the log of 2025-10-01 to 2026-09-30
    Logged humidity: 32% to 70%
    Careful: readings are up to 31 days apart, and each holds until the next.

    Joints at risk: 3 of 3
      left side    may split: over its strain limit on 2027-10-10, and peaks at 224% of it
                   is crushed by its frame, and stays up to 3.4 mm narrower
      backboard    opens a gap of up to 1.3 mm, first on 2027-11-01
      drawer side  binds, first on 2027-06-16
                   is crushed by its frame, and stays up to 0.7 mm narrower

    Joints that get worse after the first year: none

    Clearance that each joint needs to move freely, in mm
      panel        joint     to swell  has  to shrink  has  of strain limit
      left side    fixed          5.3  0.0        6.3  0.0             224%
      backboard    floating       2.4  3.0        2.8  1.5                -
      drawer side  floating       2.0  0.6        2.4  5.0                -

    Recommended humidity: 45% to 60%
      Below 43%, left side is at risk of splitting.
      Above 61%, left side is at risk of being crushed.
      The logged room is too dry on 151 days, and too damp on 121 days.
      Replayed within this range, the stay keeps every panel under its strain limit.
      Careful: keep to this range from the first day. Once crushed, a panel may split inside it.

    Joints still at risk within that range: none

    """

  expect run_tool(chest, from_october, "--from 2027-06-15 --years 3 --humidistat")
    == CommandResult { stdout: expected }
}

test "a stay for a humidistat gets the plain version's report" (seed: u64, other: u64)
    with scenarios {
  (list, readings) = (samples.list(seed, 3), samples.long_log(seed))
  (from, years) = (samples.date(other, 2020, 2029), 1 + Int(other % 2))
  expected =
    plain_report.write(parts.read(list), humidity_log.read(readings), from, years, humidistat: true)
  expect run_tool(list, readings, "--humidistat --from {from} --years {years}")
    == CommandResult { stdout: expected }
}
