// The recommended range, its warnings, and the joints that are still at risk within it.
import server/scenarios { CommandResult }
import ../fixtures { five_days, headings, headings_without_wood, left_side, thin_boards }
import ../main { run_tool }

fn slow_pair(damp_shrink_room: Int, dry_swell_room: Int) -> Text {
  """
    {headings_without_wood}
    damp,0.3,0.2,1000,40,paint,paint,fixed,2,{damp_shrink_room},77
    dry,0.3,0.2,1000,40,paint,paint,fixed,{dry_swell_room},2,30
    """
}

test "panels that no air suits get no range, and a damp range gets a warning" with scenarios {
  from_church = "church,0.3,1,1000,0.1,bare,bare,fixed,0,0,85"
  conflict = """
    No humidity range is safe for every panel
      Below 79%, church is at risk of splitting.
      Above 57%, glued is at risk of being crushed.
      Give the first more room to shrink, or the second more room to swell, and forecast again.
      That can take more than the clearances above, which are only for the logged air.

    """

  expect run_tool("{thin_boards}\n{from_church}", five_days).stdout.ends_with(conflict)

  alone = run_tool("{headings_without_wood}\n{from_church}", five_days).stdout
  expect alone.contains("Recommended humidity: 79% to 85%") and alone.contains("invites mold")
  expect alone.ends_with("Joints still at risk within that range: none\n")
}

// Thick painted boards hardly move in a few days, but a range has to suit them for good.
test "where no range is safe, the advice leads to one" with scenarios {
  advice = """
      Below 65%, damp is at risk of splitting.
      Above 43%, dry is at risk of being crushed.
      Give the first more room to shrink, or the second more room to swell, and forecast again.
      That can take more than the clearances above, which are only for the logged air.

    """
  stuck = run_tool(slow_pair(2, 2), five_days).stdout
  expect stuck.contains("Joints at risk: none") and stuck.ends_with(advice)

  (to_shrink, to_swell) = each((20, 2), (2, 20))
  expect run_tool(slow_pair(to_shrink, to_swell), five_days).stdout
    .contains("Recommended humidity: ")
}

test "a range comes with a warning once a fixed panel is crushed" with scenarios {
  readings = """
    time,humidity
    2026-06-01,68
    2026-09-01,43
    2027-05-31,43
    """

  expected = """
    1 panel over 365 days, from 2026-06-01 to 2027-05-31
    Logged humidity: 43% to 68%
    Careful: readings are up to 272 days apart, and each holds until the next.

    Joints at risk: 1 of 1
      left side  may split: over its strain limit on 2026-09-08, and peaks at 137% of it
                 is crushed by its frame, and stays up to 2.6 mm narrower

    Clearance that each joint needs to move freely, in mm
      panel      joint  to swell  has  to shrink  has  of strain limit
      left side  fixed       4.5  0.0        3.4  0.0             137%

    Recommended humidity: 43% to 61%
      Below 43%, left side is at risk of splitting.
      Above 61%, left side is at risk of being crushed.
      The logged room is too dry on 0 days, and too damp on 92 days.
      Replayed within this range, the log keeps every panel under its strain limit.
      Careful: keep to this range from the first day. Once crushed, a panel may split inside it.

    Joints still at risk within that range: none

    """

  expect run_tool(left_side, readings) == CommandResult { stdout: expected }
}

test "a drawer that would bind in the range is listed, though the log is never that damp"
    with scenarios {
  list = """
    {headings}
    drawer,oak,flat,180,10,bare,bare,floating,0.3,5,45
    """

  readings = """
    time,humidity
    2026-01-01,30
    2026-06-01,45
    2026-12-31,30
    """

  expected = """
    1 panel over 365 days, from 2026-01-01 to 2026-12-31
    Logged humidity: 30% to 45%
    Careful: readings are up to 213 days apart, and each holds until the next.

    Joints at risk: none

    Clearance that each joint needs to move freely, in mm
      panel   joint     to swell  has  to shrink  has  of strain limit
      drawer  floating       0.0  0.3        1.6  5.0                -

    Recommended humidity: 30% to 54%
      Above 54%, drawer is at risk of being crushed.
      The logged room is too dry on 0 days, and too damp on 0 days.
      Replayed within this range, the log keeps every panel under its strain limit.

    Joints still at risk within that range: 1 of 1
      drawer  would bind if the air stayed at 54%

    """

  expect run_tool(list, readings) == CommandResult { stdout: expected }
}

test "what joints would do at a humidistat's ends comes after what they do in the replay"
    with scenarios {
  list = """
    {headings},note
    back,pine,flat,300,8,bare,bare,floating,3,1,55,"loose, dusty
    and stained"
    door,oak,flat,300,9,wax,wax,floating,5,9,50,
    flap,oak,flat,300,9,bare,bare,floating,1,0.1,52,
    side,oak,flat,480,14,veneer,bare,fixed,0,0,56,
    slide,pine,flat,300,8,bare,bare,floating,0.8,0.5,50,
    """

  readings = """
    time,humidity
    2026-01-01,50
    2026-06-01,54
    2026-12-31,50
    """

  expected = """
    5 panels over 365 days, from 2026-01-01 to 2026-12-31
    Logged humidity: 50% to 54%
    Careful: readings are up to 213 days apart, and each holds until the next.

    Joints at risk: 1 of 5
      flap  opens a gap of up to 0.3 mm, first on 2026-01-01

    Clearance that each joint needs to move freely, in mm
      panel  joint     to swell  has  to shrink  has  of strain limit
      back   floating       0.0  3.0        0.7  1.0                -
      door   floating       0.8  5.0        0.0  9.0                -
      flap   floating       0.4  1.0        0.4  0.1                -
      side   fixed          0.0  0.0        1.8  0.0              41%
      slide  floating       0.6  0.8        0.0  0.5                -

    Recommended humidity: 45% to 60%
      Below 44%, side is at risk of splitting.
      The logged room is too dry on 0 days, and too damp on 0 days.
      Replayed within this range, the log keeps every panel under its strain limit.

    Joints still at risk within that range: 3 of 5
      back   would open a gap of up to 0.3 mm if the air stayed at 45%
      flap   opens a gap of up to 0.3 mm, first on 2026-01-01
             would bind if the air stayed at 60%
      slide  would bind if the air stayed at 60%
             would open a gap of up to 0.2 mm if the air stayed at 45%

    """

  expect run_tool(list, readings, "--humidistat") == CommandResult { stdout: expected }
}
