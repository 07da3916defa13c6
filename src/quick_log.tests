import ./samples

fn quickly(text: Str, piece_size: Size) -> HumidityLog? {
  read(:text(text), piece_size) catch _ { none }
}

fn plainly(text: Str) -> HumidityLog? {
  humidity_log.read(text) catch _ { none }
}

test "a valid log is read as the plain reader reads it, in pieces of any size" (
  seed: u64,
  size: u8,
) {
  text = samples.restyled(samples.log(seed, 4), seed)
  expect quickly(text, 1 + Int(size)) is some(log) and log == plainly(text)
}

test "each way to write a time is read the same, or doubted if it's wrong" {
  written = each(
    "2027-01-31",
    "2027-01-31Z",
    "2027-01-31T01:30Z",
    "2027-01-31 23:59:59",
    "2027-01-31 23:59:60",
    "2027-01-31 24:00",
    "2027-01-31 01:60",
    "2027-01-31 01:30-01",
    "2027-01-31t01:30",
    "2027-01-31 01:30ZZ",
    "2027-01-31T01:30:00.250-05:00",
    "2027-02-29 01:30",
  )

  text = "time,humidity\n2027-01-31 00:10,20\n{written},40"
  expect quickly(text, 100) == plainly(text)
}

test "a damaged log is never read differently" (seed: u64, size: u8) {
  text = samples.damaged(samples.restyled(samples.log(seed, 1), seed), seed)

  // A wrong digit in a year would make a very long log.
  if text.lines().all(line => line.contains("2027-") or not line.contains("-02-")) {
    found = quickly(text, 1 + Int(size))
    expect found is none or found == plainly(text)
  }
}

expect quickly(each("", "time,humidity", "time,humidity\n,\n", "time,humidity\n2027-01-31,4\r"), 9)
  is none
