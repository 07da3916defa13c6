// These tests run the real main on a simulated machine.
import system { FakeStdout }
import tasks
import server/scenarios { CommandResult, run_command, start_command }
import ./fixtures {
  cabinet, chest, dust_board, five_days, from_october, headings, headings_without_wood, left_side,
  thin_boards,
}
import ./plain_report
import ./printed { Report }
import ./samples

fn with_files(list: [u8], readings: [u8], scene: fn()) {
  scenarios.run(main, autostart: false, files: [("list.csv", list), ("log.csv", readings)], scene)
}

// Runs the tool once, on a machine that has the list in list.csv and the readings in log.csv.
pub fn run_tool(
  list: [u8],
  readings: [u8],
  options: Str = "",
  operands: Str = "list.csv log.csv",
) -> CommandResult {
  var result: CommandResult? = none
  with_files(list, readings, () => { result = run_command("{operands} {options}") })
  result else panic("the scene has run")
}

test "the report names each risk, its first day, each clearance and the range" with scenarios {
  expected = """
    4 panels over 5 days, from 2027-01-01 to 2027-01-05
    Logged humidity: 30% to 70%
    Careful: readings are up to 3 days apart, and each holds until the next.
    Careful: the log is shorter than a year, so it may miss the worst season.

    Joints at risk: 2 of 4
      glued  may split: over its strain limit on 2027-01-05, and peaks at 187% of it
             is crushed by its frame, and stays up to 7.6 mm narrower
      tight  binds, first on 2027-01-02
             opens a gap of up to 0.7 mm, first on 2027-01-05

    Clearance that each joint needs to move freely, in mm
      panel   joint     to swell  has  to shrink   has  of strain limit
      glued   fixed         11.6  0.0        9.3   0.0             187%
      nailed  fixed          3.9  0.0        3.1   0.0              35%
      tight   floating       1.2  1.0        1.0  0.25                -
      loose   floating       1.2  5.0        1.0   5.0                -

    Recommended humidity: 35% to 57%
      Below 35%, glued is at risk of splitting.
      Above 57%, glued is at risk of being crushed.
      The logged room is too dry on 1 day, and too damp on 3 days.
      Replayed within this range, the log keeps every panel under its strain limit.
      Careful: keep to this range from the first day. Once crushed, a panel may split inside it.

    Joints still at risk within that range: 1 of 4
      tight  opens a gap of up to 0.5 mm, first on 2027-01-05

    """

  expect run_tool(thin_boards, five_days) == CommandResult { stdout: expected }
}

test "panels that no air suits get no range, and a damp range gets a warning" with scenarios {
  from_church = "church,0.3,1,1000,0.1,bare,bare,fixed,0,0,85"
  conflict = """
    No humidity range is safe for every panel
      Below 79%, church is at risk of splitting.
      Above 57%, glued is at risk of being crushed.
      Give the first more room to shrink, or the second more room to swell, and forecast again.
      That can take more than the clearances above, which are only for the logged air.

    """

  expect run_tool("{thin_boards}\n{from_church}", five_days).stdout.ends_with(conflict)

  alone = run_tool("{headings_without_wood}\n{from_church}", five_days).stdout
  expect alone.contains("Recommended humidity: 79% to 85%") and alone.contains("invites mold")
  expect alone.ends_with("Joints still at risk within that range: none\n")
}

test "any list and log get the plain version's report" (seed: u64, count: u8) with scenarios {
  (list, readings) = (samples.list(seed, 1 + count % 40), samples.log(seed, count % 9))
  expected = plain_report.write(parts.read(list), humidity_log.read(readings))
  expect run_tool(list, readings) == CommandResult { stdout: expected }
}

test "a mistake is reported with its file and line, and nothing is forecast" with scenarios {
  expect run_tool(thin_boards, "{five_days}\n2027-01-06,130") == CommandResult {
    exit_code: 1,
    stderr: "panelcast: log.csv:5: humidity is \"130\", but has to be a percent from 1 to 100\n",
  }

  expect run_tool(thin_boards, five_days, operands: "log.csv list.csv") == CommandResult {
    exit_code: 1,
    stderr: "panelcast: log.csv:1: there's no column named name\n",
  }
}

test "a file that isn't UTF-8 is refused, even if the byte is in a column that's ignored"
    with scenarios {
  (before, after) = each(
    ("time,humidity,caf", "\n2027-01-01,50,\n"),
    ("time,humidity,note\n2027-01-01,50,caf", "\n"),
  )
  refused = run_tool(thin_boards, concat([before, [u8(0xe9)], after]))
  expect refused.exit_code == 1 and refused.stdout == "" and refused.stderr.contains("UTF-8")
}

test "a missing file or argument exits with 2" with scenarios {
  expect run_tool(thin_boards, five_days, operands: "x log.csv")
    == CommandResult { exit_code: 2, stderr: "panelcast: \"x\": no such file or folder\n" }
  expect run_tool(thin_boards, five_days, operands: "list.csv").exit_code == 2
  expect run_tool(thin_boards, five_days, "--help", operands: "").stdout.contains("usage")
}

test "a reader that goes away ends the tool with 141" with scenarios {
  with_files(thin_boards, five_days, () => {
    process = start_command("list.csv log.csv")
    process.close_output()
    expect process.wait_for_exit(1m) == 141
  })
}

// Changes one byte of a valid file, or truncates the file there.
fn damaged(text: Str, position: u16, new_byte: u8?) -> Text {
  var bytes = copy text.bytes
  index = Int(position) % bytes.size
  if new_byte is some(byte) { bytes[index] = byte } else { bytes.truncate(index) }
  bytes.utf8_lossy()
}

test "a damaged list is refused or forecast, with no panic or hang" (position: u16, new_byte: u8?)
    with Stdout = FakeStdout.new() {
  list = damaged(thin_boards, position, new_byte)
  tasks.isolated(limits: tasks.Limits { cpu: :total(5s), memory: 1 << 28 }, () => {
    report.print(batch.split(parts.read(list)), humidity_log.read(five_days)) catch Mistake(_) {}
  })
}

// What the tool has to say of these files, by the plain readers and the plain report.
fn plain_result(list: Str, readings: Str) -> CommandResult {
  listed = parts.read(list) catch mistake { return refusal("list.csv", mistake) }
  logged = humidity_log.read(readings) catch mistake { return refusal("log.csv", mistake) }
  CommandResult { stdout: plain_report.write(listed, logged) }
}

fn refusal(file: Str, mistake: Mistake) -> CommandResult {
  message = system.unquoted_line("{file}:{mistake.line}: {mistake.message}")
  CommandResult { exit_code: 1, stderr: "panelcast: {message}\n" }
}

test "damaged files get the plain readers' verdict, with its line" (seed: u64, is_in_log: Bool)
    with scenarios {
  rows = samples.jumbled(seed, ["2027-01-0# 1#:30", "#.#"])
  list = if is_in_log { thin_boards } else { samples.damaged(samples.list(seed, 3), seed) }
  readings = if is_in_log { "time,humidity\n{rows}" } else { five_days }
  expected = plain_result(list, readings)
  expect run_tool(list, readings) == expected
}

// The list again, with each joint given just the clearances that the report prints for it.
fn refitted(list: Str, report: Str) -> Text {
  rows = list.lines()
  needed = Report(report).clearances
  var text = "{rows[0]}\n"
  for i, row in rows[1..] {
    var cells = row.split(',').map(cell => "{cell}")
    (cells[8], cells[9]) = (needed[i].to_swell, needed[i].to_shrink)
    text.add("{cells.join(",")}\n")
  }

  text
}

fn strains_no_panel(report: Str) -> Bool {
  Report(report).clearances.all(line => line.joint == "floating" or line.of_strain_limit == "0%")
}

test "a list that's given the printed clearances has no joint at risk" (seed: u64) with scenarios {
  (list, readings) = (samples.list(seed, 12), samples.log(seed, 8))
  again = refitted(list, run_tool(list, readings).stdout)
  report = run_tool(again, readings).stdout
  expect report.contains("\nJoints at risk: none\n")
  expect strains_no_panel(report)
}

test "a strain limit in a column with no heading is refused" with scenarios {
  list = "{headings_without_wood},\n{thin_boards.lines()[2]},0.2\n"
  expect run_tool(list, five_days) == CommandResult {
    exit_code: 1,
    stderr: "panelcast: list.csv:2: \"0.2\" is in a column that has no name\n",
  }
}

test "a name that was saved in Windows-1252 is refused with its line" with scenarios {
  list = concat(["{thin_boards}\nfa", [u8(0xe7)], "ade,0.3,1,100,0.1,bare,bare,fixed,0,0,50\n"])
  expect run_tool(list, five_days) == CommandResult {
    exit_code: 1,
    stderr: "panelcast: list.csv:6: this line isn't UTF-8. Save the file as UTF-8\n",
  }
}

// The other file has no mistake in it.
fn run_replacing(file: Str, contents: [u8]) -> CommandResult {
  if file == "list.csv" { run_tool(contents, five_days) } else { run_tool(thin_boards, contents) }
}

test "a stray byte anywhere in either file is refused with its line" (position: u16, byte: u8)
    with scenarios {
  (file, text) = each(("list.csv", thin_boards), ("log.csv", five_days))
  var lines = text.lines().map(line => copy line.bytes)
  row = Int(position) % lines.size
  at = Int(position) / lines.size % (lines[row].size + 1)
  lines[row].insert(at, byte | 0x80)
  ending = each("\n", "\r\n")
  refused = run_replacing(file, lines.flat_map(line => concat([line, ending])))
  expect refused.exit_code == 1 and refused.stdout == ""
  expect refused.stderr.starts_with("panelcast: {file}:{row + 1}: ")
}

// Thick painted boards hardly move in a few days, but a range has to suit them for good.
test "where no range is safe, the advice leads to one" with scenarios {
  advice = """
      Below 65%, damp is at risk of splitting.
      Above 43%, dry is at risk of being crushed.
      Give the first more room to shrink, or the second more room to swell, and forecast again.
      That can take more than the clearances above, which are only for the logged air.

    """
  stuck = run_tool(slow_pair(2, 2), five_days).stdout
  expect stuck.contains("Joints at risk: none") and stuck.ends_with(advice)

  (to_shrink, to_swell) = each((20, 2), (2, 20))
  expect run_tool(slow_pair(to_shrink, to_swell), five_days).stdout
    .contains("Recommended humidity: ")
}

fn slow_pair(damp_shrink_room: Int, dry_swell_room: Int) -> Text {
  """
    {headings_without_wood}
    damp,0.3,0.2,1000,40,paint,paint,fixed,2,{damp_shrink_room},77
    dry,0.3,0.2,1000,40,paint,paint,fixed,{dry_swell_room},2,30
    """
}

test "with no options, only the logged year is forecast" with scenarios {
  expected = """
    6 panels over 365 days, from 2025-10-01 to 2026-09-30
    Logged humidity: 32% to 70%
    Careful: readings are up to 31 days apart, and each holds until the next.

    Joints at risk: 4 of 6
      side         is crushed by its frame, and stays up to 7.0 mm narrower
      front panel  binds, first on 2025-10-01
                   is crushed by its frame, and stays up to 4.9 mm narrower
      thick lid    binds, first on 2026-07-19
      plinth       is crushed by its frame, and stays up to 2.9 mm narrower

    Clearance that each joint needs to move freely, in mm
      panel        joint     to swell  has  to shrink  has  of strain limit
      side         fixed          9.0  0.0        2.7  0.0              68%
      front panel  floating       6.6  0.5        2.0  3.0                -
      thick lid    floating       3.4  1.8        0.8  6.0                -
      backboard    floating       4.0  5.0        1.2  3.0                -
      plinth       fixed          4.3  0.0        1.1  0.0              35%
      heavy door   floating       3.4  3.5        0.8  6.0                -

    Recommended humidity: 32% to 49%
      Above 49%, side is at risk of being crushed.
      The logged room is too dry on 0 days, and too damp on 184 days.
      Replayed within this range, the log keeps every panel under its strain limit.
      Careful: keep to this range from the first day. Once crushed, a panel may split inside it.

    Joints still at risk within that range: 1 of 6
      front panel  binds, first on 2025-10-01

    """

  expect run_tool(cabinet, from_october) == CommandResult { stdout: expected }
}

test "a stay from June meets its summer first" with scenarios {
  expected = """
    6 panels over 366 days, from 2027-06-15 to 2028-06-14
    Air taken from the log of 2025-10-01 to 2026-09-30
    Logged humidity: 32% to 70%
    Careful: readings are up to 31 days apart, and each holds until the next.

    Joints at risk: 4 of 6
      side         may split: over its strain limit on 2027-10-08, and peaks at 224% of it
                   is crushed by its frame, and stays up to 7.0 mm narrower
      front panel  binds, first on 2027-06-15
                   opens a gap of up to 3.9 mm, first on 2027-10-04
                   is crushed by its frame, and stays up to 4.9 mm narrower
      thick lid    binds, first on 2027-07-31
      plinth       comes close to splitting, at 95% of its strain limit
                   is crushed by its frame, and stays up to 2.5 mm narrower

    Clearance that each joint needs to move freely, in mm
      panel        joint     to swell  has  to shrink  has  of strain limit
      side         fixed          9.0  0.0        2.7  0.0             224%
      front panel  floating       6.6  0.5        2.0  3.0                -
      thick lid    floating       3.1  1.8        0.0  6.0                -
      backboard    floating       4.0  5.0        1.2  3.0                -
      plinth       fixed          3.9  0.0        0.6  0.0              95%
      heavy door   floating       3.1  3.5        0.0  6.0                -

    Recommended humidity: 32% to 49%
      Above 49%, side is at risk of being crushed.
      The logged room is too dry on 0 days, and too damp on 184 days.
      Replayed within this range, the stay keeps every panel under its strain limit.
      Careful: keep to this range from the first day. Once crushed, a panel may split inside it.

    Joints still at risk within that range: 1 of 6
      front panel  binds, first on 2027-06-15

    """

  expect run_tool(cabinet, from_october, "--from 2027-06-15") == CommandResult { stdout: expected }
}

test "a stay from any day gets the plain version's report" (seed: u64, other: u64) with scenarios {
  (list, readings) = (samples.list(seed, 3), samples.long_log(seed))
  (from, years) = (samples.date(other, 2020, 2029), 1 + Int(other % 3))
  expected = plain_report.write(parts.read(list), humidity_log.read(readings), from, years)
  expect run_tool(list, readings, "--from {from} --years {years}")
    == CommandResult { stdout: expected }
}

test "a stay from a log of 364 days is refused" with scenarios {
  readings = from_october.replace("09-30", "09-29")
  expect run_tool(dust_board, readings, each("--years 2", "--from 2025-10-01")) == CommandResult {
    exit_code: 2,
    stderr: "panelcast: a stay needs a log of at least 365 days, to have air for every season\n",
  }
}

test "a stay that would end after 9999 is refused" with scenarios {
  (readings, options) = each(
    (from_october, "--from 9999-01-02"),
    ("time,humidity\n9999-01-01,50\n9999-12-31,50", "--years 2"),
  )
  expect run_tool(dust_board, readings, options) == CommandResult {
    exit_code: 2,
    stderr: "panelcast: the stay would end after 9999-12-31, which is the last day that can be forecast\n",
  }
}

test "a bad date or number of years is refused by its option's name" with scenarios {
  (option, value) = each(
    ("--from", "2027-02-29"),
    ("--from", "2027-3-15"),
    ("--from", "2027-03-15T12:00"),
    ("--from", "10000-01-01"),
    ("--from", ""),
    ("--years", "0"),
    ("--years", "101"),
    ("--years", "-1"),
    ("--years", "1.5"),
    ("--years", "ten"),
    ("--years", ""),
  )
  refused = run_tool(thin_boards, from_october, "{option} {value}")
  expect refused.exit_code == 2 and refused.stdout == ""
  expect refused.stderr.lines()[0].contains(option)
}

test "the help shows the options, and says why one year can mislead" with scenarios {
  help = run_tool(thin_boards, five_days, "--help", operands: "").stdout
  expect help.contains(each("--from DATE", "--years N", "--humidistat", "One year can mislead"))
}

test "ten years show what gets worse after the first" with scenarios {
  expected = """
    6 panels over 3,653 days, from 2027-10-01 to 2037-09-30
    Air taken from the log of 2025-10-01 to 2026-09-30
    Logged humidity: 32% to 70%
    Careful: readings are up to 31 days apart, and each holds until the next.

    Joints at risk: 5 of 6
      side         may split: over its strain limit on 2028-10-08, and peaks at 224% of it
                   is crushed by its frame, and stays up to 7.0 mm narrower
      front panel  binds, first on 2027-10-01
                   opens a gap of up to 3.9 mm, first on 2028-10-04
                   is crushed by its frame, and stays up to 4.9 mm narrower
      thick lid    binds, first on 2028-07-19
                   is crushed by its frame, and stays up to 0.4 mm narrower
      plinth       may split: over its strain limit on 2029-02-27, and peaks at 107% of it
                   is crushed by its frame, and stays up to 3.0 mm narrower
      heavy door   binds, first on 2029-08-31

    Joints that get worse after the first year: 5 of 6
      side         strain rises from 68% to 224% of its limit
      front panel  gap widens from 0.0 to 3.9 mm
      thick lid    crushing grows from 0.0 to 0.4 mm
      plinth       strain rises from 35% to 107% of its limit
                   crushing grows from 2.9 to 3.0 mm
      heavy door   starts to bind

    Clearance that each joint needs to move freely, in mm
      panel        joint     to swell  has  to shrink  has  of strain limit
      side         fixed          9.0  0.0        2.7  0.0             224%
      front panel  floating       6.6  0.5        2.0  3.0                -
      thick lid    floating       3.8  1.8        0.8  6.0                -
      backboard    floating       4.0  5.0        1.2  3.0                -
      plinth       fixed          4.4  0.0        1.1  0.0             107%
      heavy door   floating       3.8  3.5        0.8  6.0                -

    Recommended humidity: 32% to 49%
      Above 49%, side is at risk of being crushed.
      The logged room is too dry on 0 days, and too damp on 184 days.
      Replayed within this range, the stay keeps every panel under its strain limit.
      Careful: keep to this range from the first day. Once crushed, a panel may split inside it.

    Joints still at risk within that range: 1 of 6
      front panel  binds, first on 2027-10-01

    """

  expect run_tool(cabinet, from_october, "--from 2027-10-01 --years 10")
    == CommandResult { stdout: expected }
}

test "a stay starts with the log by default, and may get no worse" with scenarios {
  list = """
    {headings}
    backboard,pine,flat,300,8,bare,bare,floating,5,3,42
    door,mahogany,quarter,340,9,shellac,shellac,floating,1,4,50
    """

  expected = """
    2 panels over 1,096 days, from 2025-10-01 to 2028-09-30
    Air taken from the log of 2025-10-01 to 2026-09-30
    Logged humidity: 32% to 70%
    Careful: readings are up to 31 days apart, and each holds until the next.

    Joints at risk: 1 of 2
      door  binds, first on 2026-06-06

    Joints that get worse after the first year: none

    Clearance that each joint needs to move freely, in mm
      panel      joint     to swell  has  to shrink  has  of strain limit
      backboard  floating       4.0  5.0        1.2  3.0                -
      door       floating       2.3  1.0        1.7  4.0                -

    Recommended humidity: 32% to 70%
      The logged room is too dry on 0 days, and too damp on 0 days.
      Replayed within this range, the stay keeps every panel under its strain limit.

    Joints still at risk within that range: 1 of 2
      door  binds, first on 2026-06-06

    """

  expect run_tool(list, from_october, "--years 3") == CommandResult { stdout: expected }
}

test "a stay from 29 February begins in the air of the 28th" with scenarios {
  readings = """
    time,humidity
    2025-01-01,50
    2025-02-28,20
    2025-03-01,50
    2025-12-31,50
    """

  expected = """
    1 panel over 731 days, from 2028-02-29 to 2030-02-28
    Air taken from the log of 2025-01-01 to 2025-12-31
    Logged humidity: 20% to 50%
    Careful: readings are up to 305 days apart, and each holds until the next.

    Joints at risk: 1 of 1
      dust board  opens a gap of up to 3.0 mm, first on 2028-02-29

    Joints that get worse after the first year: none

    Clearance that each joint needs to move freely, in mm
      panel       joint     to swell  has  to shrink  has  of strain limit
      dust board  floating       0.0  3.0        5.0  2.0                -

    Recommended humidity: 20% to 60%
      The logged room is too dry on 0 days, and too damp on 0 days.
      Replayed within this range, the stay keeps every panel under its strain limit.

    Joints still at risk within that range: 1 of 1
      dust board  opens a gap of up to 3.0 mm, first on 2028-02-29

    """

  expect run_tool(dust_board, readings, "--from 2028-02-29 --years 2")
    == CommandResult { stdout: expected }
}

test "a day before the log has its latest like's air, and a day inside it has its own"
    with scenarios {
  readings = """
    time,humidity
    2025-01-01,50
    2025-01-10,20
    2025-01-20,50
    2026-01-10,80
    2026-01-20,50
    2026-06-30,50
    """

  expected = """
    1 panel over 731 days, from 2024-01-01 to 2025-12-31
    Air taken from the log of 2025-01-01 to 2026-06-30
    Logged humidity: 20% to 80%
    Careful: readings are up to 355 days apart, and each holds until the next.

    Joints at risk: 1 of 1
      dust board  binds, first on 2024-01-10
                  opens a gap of up to 5.4 mm, first on 2024-01-20
                  is crushed by its frame, and stays up to 2.5 mm narrower

    Joints that get worse after the first year: 1 of 1
      dust board  gap widens from 0.5 to 5.4 mm

    Clearance that each joint needs to move freely, in mm
      panel       joint     to swell  has  to shrink  has  of strain limit
      dust board  floating       7.1  3.0        5.0  2.0                -

    Recommended humidity: 20% to 72%
      Above 72%, dust board is at risk of being crushed.
      The logged room is too dry on 0 days, and too damp on 10 days.
      Replayed within this range, the stay keeps every panel under its strain limit.
      Careful: air above 70% also invites mold, which isn't forecast.

    Joints still at risk within that range: 1 of 1
      dust board  binds, first on 2024-01-10
                  opens a gap of up to 3.0 mm, first on 2025-01-10

    """

  expect run_tool(dust_board, readings, "--from 2024-01-01 --years 2")
    == CommandResult { stdout: expected }
}

test "the first year ends with the last hour before its anniversary" with scenarios {
  (damp_from, worse) = each(("2024-12-31 23:00", "none"), ("2025-01-01 00:00", "1 of 1"))
  list = "{headings_without_wood}\n{thin_boards.lines()[3]}"
  readings = "time,humidity\n2024-01-01,50\n{damp_from},70\n2025-12-31,70"
  expect run_tool(list, readings, "--years 2").stdout.contains("first year: {worse}\n")
}

test "a list that's given a stay's clearances has no joint at risk in it" (seed: u64)
    with scenarios {
  (list, readings) = (samples.list(seed, 6), samples.long_log(seed))
  options = "--from {samples.date(seed / 2, 2020, 2029)} --years 2"
  again = refitted(list, run_tool(list, readings, options).stdout)
  report = run_tool(again, readings, options).stdout
  expect report.contains("\nJoints at risk: none\n") and report.contains("first year: none\n")
  expect strains_no_panel(report)
}

test "a stay for a humidistat gets the plain version's report" (seed: u64, other: u64)
    with scenarios {
  (list, readings) = (samples.list(seed, 3), samples.long_log(seed))
  (from, years) = (samples.date(other, 2020, 2029), 1 + Int(other % 2))
  expected =
    plain_report.write(parts.read(list), humidity_log.read(readings), from, years, humidistat: true)
  expect run_tool(list, readings, "--humidistat --from {from} --years {years}")
    == CommandResult { stdout: expected }
}

test "--humidistat gives steps of 5, and leaves alone what's said of the panels" (
  seed: u64,
  count: u8,
) with scenarios {
  (list, readings) = (samples.list(seed, 1 + count % 12), samples.log(seed, count % 9))
  exact = Report(run_tool(list, readings).stdout)
  rounded = Report(run_tool(list, readings, "--humidistat").stdout)
  expect rounded.above_the_range == exact.above_the_range
  expect rounded.reasons() == exact.reasons()
  if exact.range() is none { expect rounded.advice == exact.advice }
  if rounded.range() is some(range) { expect range.low % 5 == 0 and range.high % 5 == 0 }
}

test "a humidistat's range has the nearest multiples of 5" with scenarios {
  expected = """
    3 panels over 365 days, from 2025-10-01 to 2026-09-30
    Logged humidity: 32% to 70%
    Careful: readings are up to 31 days apart, and each holds until the next.

    Joints at risk: 3 of 3
      left side    may split: over its strain limit on 2025-12-01, and peaks at 146% of it
                   is crushed by its frame, and stays up to 3.4 mm narrower
      backboard    opens a gap of up to 1.3 mm, first on 2025-11-01
      drawer side  binds, first on 2026-06-02
                   is crushed by its frame, and stays up to 0.7 mm narrower

    Clearance that each joint needs to move freely, in mm
      panel        joint     to swell  has  to shrink  has  of strain limit
      left side    fixed          5.3  0.0        6.3  0.0             146%
      backboard    floating       2.4  3.0        2.8  1.5                -
      drawer side  floating       2.0  0.6        2.4  5.0                -

    Recommended humidity: 45% to 60%
      Below 43%, left side is at risk of splitting.
      Above 61%, left side is at risk of being crushed.
      The logged room is too dry on 151 days, and too damp on 121 days.
      Replayed within this range, the log keeps every panel under its strain limit.
      Careful: keep to this range from the first day. Once crushed, a panel may split inside it.

    Joints still at risk within that range: none

    """

  expect run_tool(chest, from_october, "--humidistat") == CommandResult { stdout: expected }
}

test "a stay is replayed within a humidistat's range" with scenarios {
  expected = """
    3 panels over 1,096 days, from 2027-06-15 to 2030-06-14
    Air taken from the log of 2025-10-01 to 2026-09-30
    Logged humidity: 32% to 70%
    Careful: readings are up to 31 days apart, and each holds until the next.

    Joints at risk: 3 of 3
      left side    may split: over its strain limit on 2027-10-10, and peaks at 224% of it
                   is crushed by its frame, and stays up to 3.4 mm narrower
      backboard    opens a gap of up to 1.3 mm, first on 2027-11-01
      drawer side  binds, first on 2027-06-16
                   is crushed by its frame, and stays up to 0.7 mm narrower

    Joints that get worse after the first year: none

    Clearance that each joint needs to move freely, in mm
      panel        joint     to swell  has  to shrink  has  of strain limit
      left side    fixed          5.3  0.0        6.3  0.0             224%
      backboard    floating       2.4  3.0        2.8  1.5                -
      drawer side  floating       2.0  0.6        2.4  5.0                -

    Recommended humidity: 45% to 60%
      Below 43%, left side is at risk of splitting.
      Above 61%, left side is at risk of being crushed.
      The logged room is too dry on 151 days, and too damp on 121 days.
      Replayed within this range, the stay keeps every panel under its strain limit.
      Careful: keep to this range from the first day. Once crushed, a panel may split inside it.

    Joints still at risk within that range: none

    """

  expect run_tool(chest, from_october, "--from 2027-06-15 --years 3 --humidistat")
    == CommandResult { stdout: expected }
}

test "a humidistat's range may pass the logged air, and is only warned of as it's printed"
    with scenarios {
  list = """
    {headings}
    door,mahogany,quarter,340,9,shellac,shellac,floating,6,6,50
    """

  expected = """
    1 panel over 365 days, from 2025-10-01 to 2026-09-30
    Logged humidity: 32% to 72%
    Careful: readings are up to 31 days apart, and each holds until the next.

    Joints at risk: none

    Clearance that each joint needs to move freely, in mm
      panel  joint     to swell  has  to shrink  has  of strain limit
      door   floating       2.6  6.0        1.7  6.0                -

    Recommended humidity: 30% to 70%
      The logged room is too dry on 0 days, and too damp on 62 days.
      Replayed within this range, the log keeps every panel under its strain limit.

    Joints still at risk within that range: none

    """

  expect run_tool(list, from_october.replace(",70", ",72"), "--humidistat")
    == CommandResult { stdout: expected }
}

test "the ends of a humidistat's range may meet" with scenarios {
  list = """
    {headings}
    top,oak,flat,480,14,wax,bare,fixed,0,0,56
    lid,beech,flat,300,10,bare,bare,floating,0,3,40
    """

  expected = """
    2 panels over 365 days, from 2025-10-01 to 2026-09-30
    Logged humidity: 32% to 70%
    Careful: readings are up to 31 days apart, and each holds until the next.

    Joints at risk: 2 of 2
      top  may split: over its strain limit on 2025-11-13, and peaks at 153% of it
           is crushed by its frame, and stays up to 3.1 mm narrower
      lid  binds, first on 2025-10-01
           is crushed by its frame, and stays up to 5.8 mm narrower

    Clearance that each joint needs to move freely, in mm
      panel  joint     to swell  has  to shrink  has  of strain limit
      top    fixed          5.0  0.0        6.6  0.0             153%
      lid    floating       7.0  0.0        1.6  3.0                -

    Recommended humidity: 45% to 45%
      Below 44%, top is at risk of splitting.
      Above 46%, lid is at risk of being crushed.
      The logged room is too dry on 151 days, and too damp on 214 days.
      Replayed within this range, the log keeps every panel under its strain limit.
      Careful: keep to this range from the first day. Once crushed, a panel may split inside it.

    Joints still at risk within that range: 1 of 2
      lid  binds, first on 2025-10-01

    """

  expect run_tool(list, from_october, "--humidistat") == CommandResult { stdout: expected }
}

test "a range that's already in steps of 5 stays as it is" with scenarios {
  list = """
    {headings}
    top,oak,flat,500,22,shellac,wax,fixed,0.5,0.2,53
    """

  expected = """
    1 panel over 365 days, from 2025-10-01 to 2026-09-30
    Logged humidity: 32% to 70%
    Careful: readings are up to 31 days apart, and each holds until the next.

    Joints at risk: 1 of 1
      top  may split: over its strain limit on 2025-12-18, and peaks at 125% of it
           is crushed by its frame, and stays up to 3.6 mm narrower

    Clearance that each joint needs to move freely, in mm
      panel  joint  to swell  has  to shrink  has  of strain limit
      top    fixed       6.1  0.5        5.9  0.2             125%

    Recommended humidity: 40% to 60%
      Below 40%, top is at risk of splitting.
      Above 60%, top is at risk of being crushed.
      The logged room is too dry on 121 days, and too damp on 121 days.
      Replayed within this range, the log keeps every panel under its strain limit.
      Careful: keep to this range from the first day. Once crushed, a panel may split inside it.

    Joints still at risk within that range: none

    """

  expect run_tool(list, from_october, "--humidistat") == CommandResult { stdout: expected }
}

test "where no range is safe, --humidistat changes nothing" with scenarios {
  list = """
    {headings}
    top,oak,flat,480,14,wax,bare,fixed,0,0,70
    lid,beech,flat,300,10,bare,bare,floating,0,3,35
    """

  expected = """
    2 panels over 365 days, from 2025-10-01 to 2026-09-30
    Logged humidity: 32% to 70%
    Careful: readings are up to 31 days apart, and each holds until the next.

    Joints at risk: 2 of 2
      top  may split: over its strain limit on 2025-10-04, and peaks at 268% of it
      lid  binds, first on 2025-10-01
           is crushed by its frame, and stays up to 6.8 mm narrower

    Clearance that each joint needs to move freely, in mm
      panel  joint     to swell  has  to shrink  has  of strain limit
      top    fixed          0.0  0.0       11.6  0.0             268%
      lid    floating       8.0  0.0        0.6  3.0                -

    No humidity range is safe for every panel
      Below 61%, top is at risk of splitting.
      Above 41%, lid is at risk of being crushed.
      Give the first more room to shrink, or the second more room to swell, and forecast again.
      That can take more than the clearances above, which are only for the logged air.

    """

  expect run_tool(list, from_october, "--humidistat") == CommandResult { stdout: expected }
}

// The report from the range on, for an oak top that's fixed with no room, and any other rows.
fn humidistat_advice(measured_at: Int, other_rows: Str = "") -> Text {
  top = "top,oak,flat,480,14,wax,bare,fixed,0,0,{measured_at}"
  result = run_tool("{headings}\n{top}\n{other_rows}", from_october, "--humidistat")
  expect result.exit_code == 0
  Report(result.stdout).advice
}

test "an end isn't rounded into air that puts a panel at risk" with scenarios {
  expected = """
    Recommended humidity: 50% to 60%
      Below 47%, top is at risk of splitting.
      Above 63%, top is at risk of being crushed.
      The logged room is too dry on 181 days, and too damp on 121 days.
      Replayed within this range, the log keeps every panel under its strain limit.
      Careful: keep to this range from the first day. Once crushed, a panel may split inside it.

    Joints still at risk within that range: none

    """

  expect humidistat_advice(58) == expected
}

// Without the option, these ranges are 32% to 49%, 32% to 50%, 84% to 88% and 90% to 93%. No panel
// is named for 32%, 88% or 93%, which are only as far as the search went.
test "an end only goes past the searched air if every panel bears that" with scenarios {
  (measured_at, range) =
    each((42, "30% to 45%"), (44, "35% to 50%"), (88, "85% to 90%"), (93, "90% to 90%"))
  expect humidistat_advice(measured_at).starts_with("Recommended humidity: {range}\n")
}

test "a safe range with no multiple of 5 in it gives a humidistat none" with scenarios {
  expected = """
    No humidity range in steps of 5% is safe for every panel
      Below 42%, top is at risk of splitting.
      Above 44%, lid is at risk of being crushed.
      Forecast again without --humidistat for a range in whole percents.

    """

  expect humidistat_advice(54, "lid,beech,flat,300,10,bare,bare,floating,0,3,38") == expected
}

test "a range comes with a warning once a fixed panel is crushed" with scenarios {
  readings = """
    time,humidity
    2026-06-01,68
    2026-09-01,43
    2027-05-31,43
    """

  expected = """
    1 panel over 365 days, from 2026-06-01 to 2027-05-31
    Logged humidity: 43% to 68%
    Careful: readings are up to 272 days apart, and each holds until the next.

    Joints at risk: 1 of 1
      left side  may split: over its strain limit on 2026-09-08, and peaks at 137% of it
                 is crushed by its frame, and stays up to 2.6 mm narrower

    Clearance that each joint needs to move freely, in mm
      panel      joint  to swell  has  to shrink  has  of strain limit
      left side  fixed       4.5  0.0        3.4  0.0             137%

    Recommended humidity: 43% to 61%
      Below 43%, left side is at risk of splitting.
      Above 61%, left side is at risk of being crushed.
      The logged room is too dry on 0 days, and too damp on 92 days.
      Replayed within this range, the log keeps every panel under its strain limit.
      Careful: keep to this range from the first day. Once crushed, a panel may split inside it.

    Joints still at risk within that range: none

    """

  expect run_tool(left_side, readings) == CommandResult { stdout: expected }
}

test "a stay that only meets a long log's mild year says so" with scenarios {
  readings = """
    time,humidity
    2025-10-01,50
    2025-11-01,40
    2025-12-01,34
    2026-01-01,32
    2026-02-01,33
    2026-03-01,38
    2026-04-01,46
    2026-05-01,55
    2026-06-01,64
    2026-07-01,70
    2026-08-01,70
    2026-09-01,62
    2026-09-30,55
    2026-10-01,52
    2027-04-01,52
    2027-09-30,52
    """

  expected = """
    1 panel over 3,653 days, from 2027-10-01 to 2037-09-30
    Air taken from the log of 2025-10-01 to 2027-09-30
    Logged humidity: 32% to 70%
    Careful: readings are up to 182 days apart, and each holds until the next.
    Careful: the stay only meets 52% to 52%. Forecast the whole log too, without --from or --years.

    Joints at risk: none

    Joints that get worse after the first year: none

    Clearance that each joint needs to move freely, in mm
      panel      joint  to swell  has  to shrink  has  of strain limit
      left side  fixed       0.0  0.0        0.9  0.0              21%

    Recommended humidity: 43% to 61%
      Below 43%, left side is at risk of splitting.
      Above 61%, left side is at risk of being crushed.
      The logged room is too dry on 151 days, and too damp on 121 days.
      Replayed within this range, the stay keeps every panel under its strain limit.

    Joints still at risk within that range: none

    """

  expect run_tool(left_side, readings, "--from 2027-10-01 --years 10")
    == CommandResult { stdout: expected }
}

test "so does one that misses the winter because of a mistyped year" with scenarios {
  list = """
    {headings}
    top,oak,flat,480,14,wax,bare,fixed,5,2,55
    """

  readings = """
    time,humidity
    2025-10-01,50
    2025-11-01,40
    2025-12-01,34
    2026-01-01,32
    2026-02-01,33
    2026-03-01,38
    2027-03-31,48
    2026-04-01,46.5
    2026-05-01,55
    2026-06-01,64
    2026-07-01,85
    2026-08-01,85
    2026-09-01,62
    2026-09-30,55
    """

  expected = """
    1 panel over 731 days, from 2027-10-01 to 2029-09-30
    Air taken from the log of 2025-10-01 to 2027-03-31
    Logged humidity: 32% to 85%
    Careful: readings are up to 182 days apart, and each holds until the next.
    Careful: the stay only meets 46.5% to 85%. Forecast the whole log too, without --from or --years.

    Joints at risk: 1 of 1
      top  may split: over its strain limit on 2028-10-05, and peaks at 170% of it
           is crushed by its frame, and stays up to 6.9 mm narrower

    Joints that get worse after the first year: 1 of 1
      top  strain rises from 78% to 170% of its limit

    Clearance that each joint needs to move freely, in mm
      panel  joint  to swell  has  to shrink  has  of strain limit
      top    fixed      13.9  5.0        2.5  2.0             170%

    Recommended humidity: 36% to 73%
      Below 36%, top is at risk of splitting.
      Above 73%, top is at risk of being crushed.
      The logged room is too dry on 90 days, and too damp on 62 days.
      Replayed within this range, the stay keeps every panel under its strain limit.
      Careful: air above 70% also invites mold, which isn't forecast.
      Careful: keep to this range from the first day. Once crushed, a panel may split inside it.

    Joints still at risk within that range: none

    """

  expect run_tool(list, readings, "--from 2027-10-01 --years 2")
    == CommandResult { stdout: expected }
}

test "a drawer that would bind in the range is listed, though the log is never that damp"
    with scenarios {
  list = """
    {headings}
    drawer,oak,flat,180,10,bare,bare,floating,0.3,5,45
    """

  readings = """
    time,humidity
    2026-01-01,30
    2026-06-01,45
    2026-12-31,30
    """

  expected = """
    1 panel over 365 days, from 2026-01-01 to 2026-12-31
    Logged humidity: 30% to 45%
    Careful: readings are up to 213 days apart, and each holds until the next.

    Joints at risk: none

    Clearance that each joint needs to move freely, in mm
      panel   joint     to swell  has  to shrink  has  of strain limit
      drawer  floating       0.0  0.3        1.6  5.0                -

    Recommended humidity: 30% to 54%
      Above 54%, drawer is at risk of being crushed.
      The logged room is too dry on 0 days, and too damp on 0 days.
      Replayed within this range, the log keeps every panel under its strain limit.

    Joints still at risk within that range: 1 of 1
      drawer  would bind if the air stayed at 54%

    """

  expect run_tool(list, readings) == CommandResult { stdout: expected }
}

test "what joints would do at a humidistat's ends comes after what they do in the replay"
    with scenarios {
  list = """
    {headings},note
    back,pine,flat,300,8,bare,bare,floating,3,1,55,"loose, dusty
    and stained"
    door,oak,flat,300,9,wax,wax,floating,5,9,50,
    flap,oak,flat,300,9,bare,bare,floating,1,0.1,52,
    side,oak,flat,480,14,veneer,bare,fixed,0,0,56,
    slide,pine,flat,300,8,bare,bare,floating,0.8,0.5,50,
    """

  readings = """
    time,humidity
    2026-01-01,50
    2026-06-01,54
    2026-12-31,50
    """

  expected = """
    5 panels over 365 days, from 2026-01-01 to 2026-12-31
    Logged humidity: 50% to 54%
    Careful: readings are up to 213 days apart, and each holds until the next.

    Joints at risk: 1 of 5
      flap  opens a gap of up to 0.3 mm, first on 2026-01-01

    Clearance that each joint needs to move freely, in mm
      panel  joint     to swell  has  to shrink  has  of strain limit
      back   floating       0.0  3.0        0.7  1.0                -
      door   floating       0.8  5.0        0.0  9.0                -
      flap   floating       0.4  1.0        0.4  0.1                -
      side   fixed          0.0  0.0        1.8  0.0              41%
      slide  floating       0.6  0.8        0.0  0.5                -

    Recommended humidity: 45% to 60%
      Below 44%, side is at risk of splitting.
      The logged room is too dry on 0 days, and too damp on 0 days.
      Replayed within this range, the log keeps every panel under its strain limit.

    Joints still at risk within that range: 3 of 5
      back   would open a gap of up to 0.3 mm if the air stayed at 45%
      flap   opens a gap of up to 0.3 mm, first on 2026-01-01
             would bind if the air stayed at 60%
      slide  would bind if the air stayed at 60%
             would open a gap of up to 0.2 mm if the air stayed at 45%

    """

  expect run_tool(list, readings, "--humidistat") == CommandResult { stdout: expected }
}

const swallowed = "a quotation mark may have swallowed a row, since a cell has a line break and a row's worth of commas"

test "ditto marks that would drop a panel are refused" with scenarios {
  list = """
    {headings},note
    back,oak,flat,300,9,wax,wax,floating,5,9,55,"
    side,oak,flat,480,14,veneer,bare,fixed,0,0,55,"

    """

  expect run_tool(list, from_october)
    == CommandResult { exit_code: 1, stderr: "panelcast: list.csv:2: {swallowed}\n" }
}

// The file with a column of notes, which are given by the lines that they're on.
fn with_notes(text: Str, ending: Str, note_on: fn(Int) -> Text) -> Text {
  var noted = ""
  for i, line in text.lines() { noted.add("{line},{note_on(i + 1)}{ending}") }
  noted
}

test "quotation marks on any two lines of either file are refused with the first" with scenarios {
  (file, text) = each(("list.csv", thin_boards), ("log.csv", five_days))
  (first, second) = (each(1..4), each(2..5))
  if first >= second { return }

  noted = with_notes(text, each("\n", "\r\n"), line => {
    if line == first or line == second { "\"" } else if line == 1 { "note" } else { "" }
  })

  expect run_replacing(file, noted)
    == CommandResult { exit_code: 1, stderr: "panelcast: {file}:{first}: {swallowed}\n" }
}

test "a note is refused just if it has a line break and as many commas as a row" with scenarios {
  (file, text, row_commas) = each(("list.csv", thin_boards, 11), ("log.csv", five_days, 2))
  (commas, line_break) = (row_commas + each(-1, 0, 1), each("", "\n"))
  note = "\"loose,{line_break}dusty{", old".repeat(commas - 1)}\""
  noted = with_notes(text, "\n", line => match line {
    1 => "note"
    2 => "\"two\nlines\""
    else => note
  })

  expected = if commas >= row_commas and line_break != "" {
    CommandResult { exit_code: 1, stderr: "panelcast: {file}:4: {swallowed}\n" }
  } else {
    run_tool(thin_boards, five_days)
  }

  expect run_replacing(file, noted) == expected
}

fn not_a_percent(place: Str, column: Str, cell: Str) -> CommandResult {
  CommandResult {
    exit_code: 1,
    stderr: "panelcast: {place}: {column} is \"{cell}\", but has to be a percent from 1 to 100\n",
  }
}

test "a panel that was measured at 0.55 is refused" with scenarios {
  list = """
    {headings}
    left side,oak,flat,480,14,veneer,bare,fixed,0,0,55
    top,walnut,rift,500,22,shellac,wax,fixed,0,0.5,0.55
    """

  expect run_tool(list, from_october) == not_a_percent("list.csv:3", "measured_at_rh", "0.55")
}

test "a reading of 1 is accepted, and one of 0.99 is refused" with scenarios {
  readings = """
    time,humidity
    2026-01-01,50
    2026-01-02,1
    2026-01-03,0.99
    2026-01-04,50
    """

  expect run_tool(left_side, readings) == not_a_percent("log.csv:4", "humidity", "0.99")
}

test "a fraction in any row of either file is refused, however it's written" (
  parts_of_one: u16,
  pick: u8,
) with scenarios {
  (file, text, column) =
    each(("list.csv", thin_boards, "measured_at_rh"), ("log.csv", five_days, "humidity"))
  digits = (parts_of_one % 10_000).zero_pad(4)
  cell = each("0.#", ".#", "0.#00000", "#e-4").replace("#", digits)
  var lines = text.lines().map(line => "{line}")
  row = 1 + Int(pick) % (lines.size - 1)
  lines[row] = "{lines[row].cut_last(',').0},{cell}"
  expect run_replacing(file, lines.join("\n")) == not_a_percent("{file}:{row + 1}", column, cell)
}
