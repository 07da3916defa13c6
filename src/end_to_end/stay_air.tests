// Which of the log's air a stay meets, and the warning when it misses some.
import server/scenarios { CommandResult }
import ../fixtures { dust_board, headings, left_side }
import ../main { run_tool }

test "a stay from 29 February begins in the air of the 28th" with scenarios {
  readings = """
    time,humidity
    2025-01-01,50
    2025-02-28,20
    2025-03-01,50
    2025-12-31,50
    """

  expected = """
    1 panel over 731 days, from 2028-02-29 to 2030-02-28
    Air taken from the log of 2025-01-01 to 2025-12-31
    Logged humidity: 20% to 50%
    Careful: readings are up to 305 days apart, and each holds until the next.

    Joints at risk: 1 of 1
      dust board  opens a gap of up to 3.0 mm, first on 2028-02-29

    Joints that get worse after the first year: none

    Clearance that each joint needs to move freely, in mm
      panel       joint     to swell  has  to shrink  has  of strain limit
      dust board  floating       0.0  3.0        5.0  2.0                -

    Recommended humidity: 20% to 60%
      The logged room is too dry on 0 days, and too damp on 0 days.
      Replayed within this range, the stay keeps every panel under its strain limit.

    Joints still at risk within that range: 1 of 1
      dust board  opens a gap of up to 3.0 mm, first on 2028-02-29

    """

  expect run_tool(dust_board, readings, "--from 2028-02-29 --years 2")
    == CommandResult { stdout: expected }
}

test "a day before the log has its latest like's air, and a day inside it has its own"
    with scenarios {
  readings = """
    time,humidity
    2025-01-01,50
    2025-01-10,20
    2025-01-20,50
    2026-01-10,80
    2026-01-20,50
    2026-06-30,50
    """

  expected = """
    1 panel over 731 days, from 2024-01-01 to 2025-12-31
    Air taken from the log of 2025-01-01 to 2026-06-30
    Logged humidity: 20% to 80%
    Careful: readings are up to 355 days apart, and each holds until the next.

    Joints at risk: 1 of 1
      dust board  binds, first on 2024-01-10
                  opens a gap of up to 5.4 mm, first on 2024-01-20
                  is crushed by its frame, and stays up to 2.5 mm narrower

    Joints that get worse after the first year: 1 of 1
      dust board  gap widens from 0.5 to 5.4 mm

    Clearance that each joint needs to move freely, in mm
      panel       joint     to swell  has  to shrink  has  of strain limit
      dust board  floating       7.1  3.0        5.0  2.0                -

    Recommended humidity: 20% to 72%
      Above 72%, dust board is at risk of being crushed.
      The logged room is too dry on 0 days, and too damp on 10 days.
      Replayed within this range, the stay keeps every panel under its strain limit.
      Careful: air above 70% also invites mold, which isn't forecast.

    Joints still at risk within that range: 1 of 1
      dust board  binds, first on 2024-01-10
                  opens a gap of up to 3.0 mm, first on 2025-01-10

    """

  expect run_tool(dust_board, readings, "--from 2024-01-01 --years 2")
    == CommandResult { stdout: expected }
}

test "a stay that only meets a long log's mild year says so" with scenarios {
  readings = """
    time,humidity
    2025-10-01,50
    2025-11-01,40
    2025-12-01,34
    2026-01-01,32
    2026-02-01,33
    2026-03-01,38
    2026-04-01,46
    2026-05-01,55
    2026-06-01,64
    2026-07-01,70
    2026-08-01,70
    2026-09-01,62
    2026-09-30,55
    2026-10-01,52
    2027-04-01,52
    2027-09-30,52
    """

  expected = """
    1 panel over 3,653 days, from 2027-10-01 to 2037-09-30
    Air taken from the log of 2025-10-01 to 2027-09-30
    Logged humidity: 32% to 70%
    Careful: readings are up to 182 days apart, and each holds until the next.
    Careful: the stay only meets 52% to 52%. Forecast the whole log too, without --from or --years.

    Joints at risk: none

    Joints that get worse after the first year: none

    Clearance that each joint needs to move freely, in mm
      panel      joint  to swell  has  to shrink  has  of strain limit
      left side  fixed       0.0  0.0        0.9  0.0              21%

    Recommended humidity: 43% to 61%
      Below 43%, left side is at risk of splitting.
      Above 61%, left side is at risk of being crushed.
      The logged room is too dry on 151 days, and too damp on 121 days.
      Replayed within this range, the stay keeps every panel under its strain limit.

    Joints still at risk within that range: none

    """

  expect run_tool(left_side, readings, "--from 2027-10-01 --years 10")
    == CommandResult { stdout: expected }
}

test "a stay that misses the winter because of a mistyped year says so" with scenarios {
  list = """
    {headings}
    top,oak,flat,480,14,wax,bare,fixed,5,2,55
    """

  readings = """
    time,humidity
    2025-10-01,50
    2025-11-01,40
    2025-12-01,34
    2026-01-01,32
    2026-02-01,33
    2026-03-01,38
    2027-03-31,48
    2026-04-01,46.5
    2026-05-01,55
    2026-06-01,64
    2026-07-01,85
    2026-08-01,85
    2026-09-01,62
    2026-09-30,55
    """

  expected = """
    1 panel over 731 days, from 2027-10-01 to 2029-09-30
    Air taken from the log of 2025-10-01 to 2027-03-31
    Logged humidity: 32% to 85%
    Careful: readings are up to 182 days apart, and each holds until the next.
    Careful: the stay only meets 46.5% to 85%. Forecast the whole log too, without --from or --years.

    Joints at risk: 1 of 1
      top  may split: over its strain limit on 2028-10-05, and peaks at 170% of it
           is crushed by its frame, and stays up to 6.9 mm narrower

    Joints that get worse after the first year: 1 of 1
      top  strain rises from 78% to 170% of its limit

    Clearance that each joint needs to move freely, in mm
      panel  joint  to swell  has  to shrink  has  of strain limit
      top    fixed      13.9  5.0        2.5  2.0             170%

    Recommended humidity: 36% to 73%
      Below 36%, top is at risk of splitting.
      Above 73%, top is at risk of being crushed.
      The logged room is too dry on 90 days, and too damp on 62 days.
      Replayed within this range, the stay keeps every panel under its strain limit.
      Careful: air above 70% also invites mold, which isn't forecast.
      Careful: keep to this range from the first day. Once crushed, a panel may split inside it.

    Joints still at risk within that range: none

    """

  expect run_tool(list, readings, "--from 2027-10-01 --years 2")
    == CommandResult { stdout: expected }
}
