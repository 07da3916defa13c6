// A mistake in either file is refused with its line, and nothing is forecast.
import system { FakeStdout }
import tasks
import server/scenarios { CommandResult }
import ../batch
import ../fixtures {
  five_days, from_october, headings, headings_without_wood, left_side, sparse_year, thin_boards,
}
import ../humidity_log
import ../main { run_tool }
import ../parts
import ../plain_report
import ../report
import ../samples
import ../sheet { Mistake }

const swallowed = "a quotation mark may have swallowed a row, since a cell has a line break and a row's worth of commas"

// The other file has no mistake in it.
fn run_replacing(file: Str, contents: [u8]) -> CommandResult {
  if file == "list.csv" { run_tool(contents, five_days) } else { run_tool(thin_boards, contents) }
}

// Changes one byte of a valid file, or truncates the file there.
fn damaged(text: Str, position: u16, new_byte: u8?) -> Text {
  var bytes = copy text.bytes
  index = Int(position) % bytes.size
  if new_byte is some(byte) { bytes[index] = byte } else { bytes.truncate(index) }
  bytes.utf8_lossy()
}

// The file with a column of notes, which are given by the lines that they're on.
fn with_notes(text: Str, ending: Str, note_on: fn(Int) -> Text) -> Text {
  var noted = ""
  for i, line in text.lines() { noted.add("{line},{note_on(i + 1)}{ending}") }
  noted
}

fn refusal(file: Str, mistake: Mistake) -> CommandResult {
  message = system.unquoted_line("{file}:{mistake.line}: {mistake.message}")
  CommandResult { exit_code: 1, stderr: "panelcast: {message}\n" }
}

fn not_a_percent(place: Str, column: Str, cell: Str) -> CommandResult {
  CommandResult {
    exit_code: 1,
    stderr: "panelcast: {place}: {column} is \"{cell}\", but has to be a percent from 1 to 100\n",
  }
}

// What the tool has to say of these files, by the plain readers and the plain report.
fn plain_result(list: Str, readings: Str) -> CommandResult {
  listed = parts.read(list) catch mistake { return refusal("list.csv", mistake) }
  logged = humidity_log.read(readings) catch mistake { return refusal("log.csv", mistake) }
  CommandResult { stdout: plain_report.write(listed, logged) }
}

test "a mistake is reported with its file and line, and nothing is forecast" with scenarios {
  expect run_tool(thin_boards, "{five_days}\n2027-01-06,130") == CommandResult {
    exit_code: 1,
    stderr: "panelcast: log.csv:5: humidity is \"130\", but has to be a percent from 1 to 100\n",
  }

  expect run_tool(thin_boards, five_days, operands: "log.csv list.csv") == CommandResult {
    exit_code: 1,
    stderr: "panelcast: log.csv:1: there's no column named name\n",
  }
}

test "a name is new if its case differs, but not if only its kind of space does" with scenarios {
  list = """
    {headings}
    left side,oak,flat,480,14,wax,bare,fixed,0,0,55
    Left side,oak,flat,480,14,wax,bare,fixed,0,0,55
    left\u{a0}side,oak,flat,480,14,wax,bare,fixed,0,0,55
    """

  expect run_tool(list, sparse_year) == CommandResult {
    exit_code: 1,
    stderr: "panelcast: list.csv:4: there's already a panel named \"left\u{a0}side\"\n",
  }
}

test "a blank reading is reported ahead of a log that's too short for a stay" with scenarios {
  list = """
    {headings}
    side,oak,flat,480,14,wax,bare,fixed,0,0,55
    """

  readings = """
    time,humidity
    2027-01-01,50
    2027-01-02,
    2027-01-03,48
    """

  expect run_tool(list, readings, "--years 2") == CommandResult {
    exit_code: 1,
    stderr: "panelcast: log.csv:3: humidity is blank, but has to be a percent from 1 to 100\n",
  }
}

test "a misspelled column is refused" with scenarios {
  list = """
    {headings},strain_limt
    side,oak,flat,480,14,wax,bare,fixed,0,0,55,0.5
    """

  expect run_tool(list, sparse_year) == CommandResult {
    exit_code: 1,
    stderr: "panelcast: list.csv:1: \"strain_limt\" isn't a known column. The optional ones are wood, cut, swelling, diffusivity, crush_limit, strain_limit, note\n",
  }
}

test "a strain limit in a column with no heading is refused" with scenarios {
  list = "{headings_without_wood},\n{thin_boards.lines()[2]},0.2\n"
  expect run_tool(list, five_days) == CommandResult {
    exit_code: 1,
    stderr: "panelcast: list.csv:2: \"0.2\" is in a column that has no name\n",
  }
}

test "a damaged list is refused or forecast, with no panic or hang" (position: u16, new_byte: u8?)
    with Stdout = FakeStdout.new() {
  list = damaged(thin_boards, position, new_byte)
  tasks.isolated(limits: tasks.Limits { cpu: :total(5s), memory: 1 << 28 }, () => {
    report.print(batch.split(parts.read(list)), humidity_log.read(five_days)) catch Mistake(_) {}
  })
}

test "damaged files get the plain readers' verdict, with its line" (seed: u64, is_in_log: Bool)
    with scenarios {
  rows = samples.jumbled(seed, ["2027-01-0# 1#:30", "#.#"])
  list = if is_in_log { thin_boards } else { samples.damaged(samples.list(seed, 3), seed) }
  readings = if is_in_log { "time,humidity\n{rows}" } else { five_days }
  expected = plain_result(list, readings)
  expect run_tool(list, readings) == expected
}

test "a file that isn't UTF-8 is refused, even if the byte is in a column that's ignored"
    with scenarios {
  (before, after) = each(
    ("time,humidity,caf", "\n2027-01-01,50,\n"),
    ("time,humidity,note\n2027-01-01,50,caf", "\n"),
  )
  refused = run_tool(thin_boards, concat([before, [u8(0xe9)], after]))
  expect refused.exit_code == 1 and refused.stdout == "" and refused.stderr.contains("UTF-8")
}

test "a name that was saved in Windows-1252 is refused with its line" with scenarios {
  list = concat(["{thin_boards}\nfa", [u8(0xe7)], "ade,0.3,1,100,0.1,bare,bare,fixed,0,0,50\n"])
  expect run_tool(list, five_days) == CommandResult {
    exit_code: 1,
    stderr: "panelcast: list.csv:6: this line isn't UTF-8. Save the file as UTF-8\n",
  }
}

test "a stray byte anywhere in either file is refused with its line" (position: u16, byte: u8)
    with scenarios {
  (file, text) = each(("list.csv", thin_boards), ("log.csv", five_days))
  var lines = text.lines().map(line => copy line.bytes)
  row = Int(position) % lines.size
  at = Int(position) / lines.size % (lines[row].size + 1)
  lines[row].insert(at, byte | 0x80)
  ending = each("\n", "\r\n")
  refused = run_replacing(file, lines.flat_map(line => concat([line, ending])))
  expect refused.exit_code == 1 and refused.stdout == ""
  expect refused.stderr.starts_with("panelcast: {file}:{row + 1}: ")
}

test "ditto marks that would drop a panel are refused" with scenarios {
  list = """
    {headings},note
    back,oak,flat,300,9,wax,wax,floating,5,9,55,"
    side,oak,flat,480,14,veneer,bare,fixed,0,0,55,"

    """

  expect run_tool(list, from_october)
    == CommandResult { exit_code: 1, stderr: "panelcast: list.csv:2: {swallowed}\n" }
}

test "quotation marks on any two lines of either file are refused with the first" with scenarios {
  (file, text) = each(("list.csv", thin_boards), ("log.csv", five_days))
  (first, second) = (each(1..4), each(2..5))
  if first >= second { return }

  noted = with_notes(text, each("\n", "\r\n"), line => {
    if line == first or line == second { "\"" } else if line == 1 { "note" } else { "" }
  })

  expect run_replacing(file, noted)
    == CommandResult { exit_code: 1, stderr: "panelcast: {file}:{first}: {swallowed}\n" }
}

test "a note is refused just if it has a line break and as many commas as a row" with scenarios {
  (file, text, row_commas) = each(("list.csv", thin_boards, 11), ("log.csv", five_days, 2))
  (commas, line_break) = (row_commas + each(-1, 0, 1), each("", "\n"))
  note = "\"loose,{line_break}dusty{", old".repeat(commas - 1)}\""
  noted = with_notes(text, "\n", line => match line {
    1 => "note"
    2 => "\"two\nlines\""
    else => note
  })

  expected = if commas >= row_commas and line_break != "" {
    CommandResult { exit_code: 1, stderr: "panelcast: {file}:4: {swallowed}\n" }
  } else {
    run_tool(thin_boards, five_days)
  }

  expect run_replacing(file, noted) == expected
}

test "a panel that was measured at 0.55 is refused" with scenarios {
  list = """
    {headings}
    left side,oak,flat,480,14,veneer,bare,fixed,0,0,55
    top,walnut,rift,500,22,shellac,wax,fixed,0,0.5,0.55
    """

  expect run_tool(list, from_october) == not_a_percent("list.csv:3", "measured_at_rh", "0.55")
}

test "a reading of 1 is accepted, and one of 0.99 is refused" with scenarios {
  readings = """
    time,humidity
    2026-01-01,50
    2026-01-02,1
    2026-01-03,0.99
    2026-01-04,50
    """

  expect run_tool(left_side, readings) == not_a_percent("log.csv:4", "humidity", "0.99")
}

test "a fraction in any row of either file is refused, however it's written" (
  parts_of_one: u16,
  pick: u8,
) with scenarios {
  (file, text, column) =
    each(("list.csv", thin_boards, "measured_at_rh"), ("log.csv", five_days, "humidity"))
  digits = (parts_of_one % 10_000).zero_pad(4)
  cell = each("0.#", ".#", "0.#00000", "#e-4").replace("#", digits)
  var lines = text.lines().map(line => "{line}")
  row = 1 + Int(pick) % (lines.size - 1)
  lines[row] = "{lines[row].cut_last(',').0},{cell}"
  expect run_replacing(file, lines.join("\n")) == not_a_percent("{file}:{row + 1}", column, cell)
}
