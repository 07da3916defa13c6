import ./samples

fn quickly(text: Str, piece_size: Size) -> HumidityLog? {
  read(:text(text), piece_size) catch _ { none }
}

fn plainly(text: Str) -> HumidityLog? {
  humidity_log.read(text) catch _ { none }
}

test "a valid log is read as the plain reader reads it, in pieces of any size" (
  seed: u64,
  size: u8,
) {
  text = samples.restyled(samples.log(seed, 4), seed)
  expect quickly(text, 1 + Int(size)) is some(log) and log == plainly(text)
}

test "each way to write a time is read the same, or doubted if it's wrong" {
  written = each(
    "2027-01-31",
    "2027-01-31Z",
    "2027-01-31T01:30Z",
    "2027-01-31 23:59:59",
    "2027-01-31 23:59:60",
    "2027-01-31 24:00",
    "2027-01-31 01:60",
    "2027-01-31 01:30-01",
    "2027-01-31t01:30",
    "2027-01-31 01:30ZZ",
    "2027-01-31T01:30:00.250-05:00",
    "2027-02-29 01:30",
  )

  text = "time,humidity\n2027-01-31 00:10,20\n{written},40"
  expect quickly(text, 100) == plainly(text)
}

test "a damaged log is never read differently" (seed: u64, size: u8) {
  text = samples.damaged(samples.restyled(samples.log(seed, 1), seed), seed)

  // A wrong digit in a year would make a very long log.
  if text.lines().all(line => line.contains("2027-") or not line.contains("-02-")) {
    found = quickly(text, 1 + Int(size))
    expect found is none or found == plainly(text)
  }
}

expect quickly(each("", "time,humidity", "time,humidity\n,\n", "time,humidity\n2027-01-31,4\r"), 9)
  is none

fn expect_no_other_reading(text: Str, piece_size: Size) {
  if quickly(text, piece_size) is some(log) { expect (text, plainly(text)) == (text, log) }
}

test "no edit of one byte is read differently, wherever it is" {
  set_time_limit(120s)

  // In the year 0, no wrong digit among these makes a long log.
  text =
    "time,humidity,note\n0000-01-01 01:30,40.5,{each("", "\"a,\n\"")}\r\n0000-01-01T02:00:10Z,7,\n"
  piece_size = each(1, 1000)
  for at in 0..=text.size {
    for edited in samples.edits_at(text, at) { expect_no_other_reading(edited, piece_size) }
  }
}

test "nor are rows with several things wrong" (seed: u64, size: u8) {
  rows = samples.jumbled(seed, [each("2027-01-1# 1#:3#", "2027-02-2#T2#:5#:5#Z"), "#.#", "x"])
  expect_no_other_reading("time,humidity,note\n{rows}", 1 + Int(size))
}

test "any two bytes in an hour, a minute or a second are read the same, or not at all" {
  at = each(11, 14, 17)
  var clock = Clock {}, taken = 0
  for first in '/'..=':' {
    for second in 0..128 {
      var written = copy "2027-01-31 12:34:56".bytes
      (written[at], written[at + 1]) = (u8(first), u8(second))
      if clock.usual_time(written) is some(found) {
        expect humidity_log.parse_time(written.utf8_lossy()) == found
        taken += 1
      }
    }
  }

  expect taken == if at == 11 { 24 } else { 60 }
}

test "both readers draw the line at the same humidity" {
  cell = each(
    "0",
    "-0",
    "-0.01",
    "100",
    "100.0",
    "100.01",
    "1e2",
    "1e3",
    "nan",
    "inf",
    ".",
    "",
    "4 0",
    "0.05",
    "0.99",
    "1",
    "1.05",
    "99.95",
  )
  text = "time,humidity\n2027-01-31,20\n2027-02-01,{cell}"
  expect quickly(text, 100) == plainly(text)
}

test "no other columns change what a log means" (before: List<u8>, after: List<u8>) {
  headings: [Str] = ["unit", " Unit", "", "temperature", "time zone"]
  header = before.map(pick => "{headings[pick % 5]},").join("")
    + "time,humidity"
    + after.map(pick => ",{headings[pick % 5]}").join("")
  text = "{header}\n{"7,".repeat(before.size)}2027-01-31,40{",7".repeat(after.size)}\n"
  meant = humidity_log.read("time,humidity\n2027-01-31,40\n")
  expect plainly(text) == meant and quickly(text, 1000) == meant
}

test "a column that's read can't be there twice" {
  text = "time,humidity,{each("humidity", " Humidity", "TIME")}\n2027-01-31,40,50\n"
  expect plainly(text) is none and quickly(text, 1000) is none
}
