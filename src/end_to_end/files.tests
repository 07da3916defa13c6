// The ways in which a valid list or log may be written.
import server/scenarios { CommandResult }
import ../fixtures { headings }
import ../main { run_tool }

test "a list may have capitals, and a panel's own numbers and limits" with scenarios {
  list = """
    Name,Wood,Cut,width_mm,thickness_mm,front,back,Joint,swell_room_mm,shrink_room_mm,measured_at_rh,swelling,diffusivity,crush_limit,strain_limit
    c\u{f4}t\u{e9},,,420,9,Shellac,bare,Fixed,0.25,0.125,52,0.31,0.12,,
    wormy back,Walnut,FLAT,380,7,bare,bare,fixed,0,0,52,,,0.25,0.5
    sound back,walnut,flat,380,7,bare,bare,fixed,0,0,52,,,,
    """

  readings = """
    time,humidity
    2027-01-01,52
    2027-01-03,59
    2027-01-05,59
    2027-01-07,38
    2027-01-09,38
    2027-01-11,38
    """

  expected = """
    3 panels over 11 days, from 2027-01-01 to 2027-01-11
    Logged humidity: 38% to 59%
    Careful: the log is shorter than a year, so it may miss the worst season.

    Joints at risk: 1 of 3
      wormy back  may split: over its strain limit on 2027-01-08, and peaks at 135% of it
                  is crushed by its frame, and stays up to 0.4 mm narrower

    Clearance that each joint needs to move freely, in mm
      panel       joint  to swell   has  to shrink    has  of strain limit
      c\u{f4}t\u{e9}        fixed       1.0  0.25        1.6  0.125              40%
      wormy back  fixed       1.3   0.0        2.3    0.0             135%
      sound back  fixed       1.3   0.0        2.3    0.0              66%

    Recommended humidity: 43% to 57%
      Below 43%, wormy back is at risk of splitting.
      Above 57%, wormy back is at risk of being crushed.
      The logged room is too dry on 5 days, and too damp on 4 days.
      Replayed within this range, the log keeps every panel under its strain limit.
      Careful: keep to this range from the first day. Once crushed, a panel may split inside it.

    Joints still at risk within that range: none

    """

  expect run_tool(list, readings) == CommandResult { stdout: expected }
}

test "a log may have other columns, zones, repeated times and any order" with scenarios {
  list = """
    {headings}
    fret,lime,flat,200,1,bare,bare,floating,0.5,0.5,50
    """

  readings = """
    temperature,Time,Humidity
    19,2027-03-03T23:00:00-05:00,35
    21,2027-03-01 18:00,50
    20,2027-03-02 06:30,80
    20,2027-03-02T06:30:00Z,70.6
    20,2027-03-02 07:00,50

    """

  expected = """
    1 panel over 3 days, from 2027-03-01 to 2027-03-03
    Logged humidity: 35% to 62.7%
    Careful: the log is shorter than a year, so it may miss the worst season.

    Joints at risk: 1 of 1
      fret  binds, first on 2027-03-02
            opens a gap of up to 0.9 mm, first on 2027-03-03
            is crushed by its frame, and stays up to 0.1 mm narrower

    Clearance that each joint needs to move freely, in mm
      panel  joint     to swell  has  to shrink  has  of strain limit
      fret   floating       1.4  0.5        1.4  0.5                -

    Recommended humidity: 35% to 61%
      Above 61%, fret is at risk of being crushed.
      The logged room is too dry on 0 days, and too damp on 1 day.
      Replayed within this range, the log keeps every panel under its strain limit.

    Joints still at risk within that range: 1 of 1
      fret  binds, first on 2027-03-02
            opens a gap of up to 0.9 mm, first on 2027-03-03

    """

  expect run_tool(list, readings.replace("\n", "\r\n")) == CommandResult { stdout: expected }
}
