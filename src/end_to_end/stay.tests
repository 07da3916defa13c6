// The stay that --from and --years ask for, and the joints that get worse in it.
import server/scenarios { CommandResult }
import ../fixtures {
  cabinet, dust_board, from_october, headings, headings_without_wood, thin_boards,
}
import ../humidity_log
import ../main { run_tool }
import ../parts
import ../plain_report
import ../samples

test "a stay from June meets its summer first" with scenarios {
  expected = """
    6 panels over 366 days, from 2027-06-15 to 2028-06-14
    Air taken from the log of 2025-10-01 to 2026-09-30
    Logged humidity: 32% to 70%
    Careful: readings are up to 31 days apart, and each holds until the next.

    Joints at risk: 4 of 6
      side         may split: over its strain limit on 2027-10-08, and peaks at 224% of it
                   is crushed by its frame, and stays up to 7.0 mm narrower
      front panel  binds, first on 2027-06-15
                   opens a gap of up to 3.9 mm, first on 2027-10-04
                   is crushed by its frame, and stays up to 4.9 mm narrower
      thick lid    binds, first on 2027-07-31
      plinth       comes close to splitting, at 95% of its strain limit
                   is crushed by its frame, and stays up to 2.5 mm narrower

    Clearance that each joint needs to move freely, in mm
      panel        joint     to swell  has  to shrink  has  of strain limit
      side         fixed          9.0  0.0        2.7  0.0             224%
      front panel  floating       6.6  0.5        2.0  3.0                -
      thick lid    floating       3.1  1.8        0.0  6.0                -
      backboard    floating       4.0  5.0        1.2  3.0                -
      plinth       fixed          3.9  0.0        0.6  0.0              95%
      heavy door   floating       3.1  3.5        0.0  6.0                -

    Recommended humidity: 32% to 49%
      Above 49%, side is at risk of being crushed.
      The logged room is too dry on 0 days, and too damp on 184 days.
      Replayed within this range, the stay keeps every panel under its strain limit.
      Careful: keep to this range from the first day. Once crushed, a panel may split inside it.

    Joints still at risk within that range: 1 of 6
      front panel  binds, first on 2027-06-15

    """

  expect run_tool(cabinet, from_october, "--from 2027-06-15") == CommandResult { stdout: expected }
}

test "ten years show what gets worse after the first" with scenarios {
  expected = """
    6 panels over 3,653 days, from 2027-10-01 to 2037-09-30
    Air taken from the log of 2025-10-01 to 2026-09-30
    Logged humidity: 32% to 70%
    Careful: readings are up to 31 days apart, and each holds until the next.

    Joints at risk: 5 of 6
      side         may split: over its strain limit on 2028-10-08, and peaks at 224% of it
                   is crushed by its frame, and stays up to 7.0 mm narrower
      front panel  binds, first on 2027-10-01
                   opens a gap of up to 3.9 mm, first on 2028-10-04
                   is crushed by its frame, and stays up to 4.9 mm narrower
      thick lid    binds, first on 2028-07-19
                   is crushed by its frame, and stays up to 0.4 mm narrower
      plinth       may split: over its strain limit on 2029-02-27, and peaks at 107% of it
                   is crushed by its frame, and stays up to 3.0 mm narrower
      heavy door   binds, first on 2029-08-31

    Joints that get worse after the first year: 5 of 6
      side         strain rises from 68% to 224% of its limit
      front panel  gap widens from 0.0 to 3.9 mm
      thick lid    crushing grows from 0.0 to 0.4 mm
      plinth       strain rises from 35% to 107% of its limit
                   crushing grows from 2.9 to 3.0 mm
      heavy door   starts to bind

    Clearance that each joint needs to move freely, in mm
      panel        joint     to swell  has  to shrink  has  of strain limit
      side         fixed          9.0  0.0        2.7  0.0             224%
      front panel  floating       6.6  0.5        2.0  3.0                -
      thick lid    floating       3.8  1.8        0.8  6.0                -
      backboard    floating       4.0  5.0        1.2  3.0                -
      plinth       fixed          4.4  0.0        1.1  0.0             107%
      heavy door   floating       3.8  3.5        0.8  6.0                -

    Recommended humidity: 32% to 49%
      Above 49%, side is at risk of being crushed.
      The logged room is too dry on 0 days, and too damp on 184 days.
      Replayed within this range, the stay keeps every panel under its strain limit.
      Careful: keep to this range from the first day. Once crushed, a panel may split inside it.

    Joints still at risk within that range: 1 of 6
      front panel  binds, first on 2027-10-01

    """

  expect run_tool(cabinet, from_october, "--from 2027-10-01 --years 10")
    == CommandResult { stdout: expected }
}

test "a stay starts with the log by default, and may get no worse" with scenarios {
  list = """
    {headings}
    backboard,pine,flat,300,8,bare,bare,floating,5,3,42
    door,mahogany,quarter,340,9,shellac,shellac,floating,1,4,50
    """

  expected = """
    2 panels over 1,096 days, from 2025-10-01 to 2028-09-30
    Air taken from the log of 2025-10-01 to 2026-09-30
    Logged humidity: 32% to 70%
    Careful: readings are up to 31 days apart, and each holds until the next.

    Joints at risk: 1 of 2
      door  binds, first on 2026-06-06

    Joints that get worse after the first year: none

    Clearance that each joint needs to move freely, in mm
      panel      joint     to swell  has  to shrink  has  of strain limit
      backboard  floating       4.0  5.0        1.2  3.0                -
      door       floating       2.3  1.0        1.7  4.0                -

    Recommended humidity: 32% to 70%
      The logged room is too dry on 0 days, and too damp on 0 days.
      Replayed within this range, the stay keeps every panel under its strain limit.

    Joints still at risk within that range: 1 of 2
      door  binds, first on 2026-06-06

    """

  expect run_tool(list, from_october, "--years 3") == CommandResult { stdout: expected }
}

test "the first year ends with the last hour before its anniversary" with scenarios {
  (damp_from, worse) = each(("2024-12-31 23:00", "none"), ("2025-01-01 00:00", "1 of 1"))
  list = "{headings_without_wood}\n{thin_boards.lines()[3]}"
  readings = "time,humidity\n2024-01-01,50\n{damp_from},70\n2025-12-31,70"
  expect run_tool(list, readings, "--years 2").stdout.contains("first year: {worse}\n")
}

test "a stay from any day gets the plain version's report" (seed: u64, other: u64) with scenarios {
  (list, readings) = (samples.list(seed, 3), samples.long_log(seed))
  (from, years) = (samples.date(other, 2020, 2029), 1 + Int(other % 3))
  expected = plain_report.write(parts.read(list), humidity_log.read(readings), from, years)
  expect run_tool(list, readings, "--from {from} --years {years}")
    == CommandResult { stdout: expected }
}

test "a stay from a log of 364 days is refused" with scenarios {
  readings = from_october.replace("09-30", "09-29")
  expect run_tool(dust_board, readings, each("--years 2", "--from 2025-10-01")) == CommandResult {
    exit_code: 2,
    stderr: "panelcast: a stay needs a log of at least 365 days, to have air for every season\n",
  }
}

test "a stay that would end after 9999 is refused" with scenarios {
  (readings, options) = each(
    (from_october, "--from 9999-01-02"),
    ("time,humidity\n9999-01-01,50\n9999-12-31,50", "--years 2"),
  )
  expect run_tool(dust_board, readings, options) == CommandResult {
    exit_code: 2,
    stderr: "panelcast: the stay would end after 9999-12-31, which is the last day that can be forecast\n",
  }
}

test "a bad date or number of years is refused by its option's name" with scenarios {
  (option, value) = each(
    ("--from", "2027-02-29"),
    ("--from", "2027-3-15"),
    ("--from", "2027-03-15T12:00"),
    ("--from", "10000-01-01"),
    ("--from", ""),
    ("--years", "0"),
    ("--years", "101"),
    ("--years", "-1"),
    ("--years", "1.5"),
    ("--years", "ten"),
    ("--years", ""),
  )
  refused = run_tool(thin_boards, from_october, "{option} {value}")
  expect refused.exit_code == 2 and refused.stdout == ""
  expect refused.stderr.lines()[0].contains(option)
}
