import ./sheet { Mistake }

fn log_of(rows: Str) -> HumidityLog { read("time,humidity\n{rows}") }

test "a daily log fills each day" {
  log = log_of("2028-02-28,40\n2028-02-29,55.56\n2028-03-01,100\n")
  expect log.hours
    == List.filled(24, Humidity(400))
      + List.filled(24, Humidity(556))
      + List.filled(24, Humidity(1000))
  expect ["{log.day_of(23)}", "{log.day_of(24)}", "{log.day_of(71)}"]
    == ["2028-02-28", "2028-02-29", "2028-03-01"]
  expect log.longest_silence == 24h
}

test "a spreadsheet's export is read, with its other columns and empty rows" {
  log = read("\u{feff}Temperature, Humidity ,Time\r\n21, 40 ,1969-12-31 23:00\r\n,,\r\n")
  expect log.hours == List.filled(24, Humidity(400))
  expect "{log.first_day}" == "1969-12-31"
}

test "each way to write a time means the clock on the wall" {
  written = each(
    "2027-01-31 01:30",
    "2027-01-31T01:30",
    "2027-01-31 01:30:00",
    "2027-01-31T01:30:00.250Z",
    "2027-01-31T01:30:00+09:00",
    "2027-01-31 01:30:00-05:00",
  )

  expect log_of("2027-01-31,20\n{written},40").hours[..3] == [200, 300, 400]
}

test "the calendar's first and last days are read, in any zone" {
  written = each("0000-01-01T00:30:00+09:00", "9999-12-31T23:30:00-09:00")
  expect "{log_of("{written},40").day_of(23)}" == written[..10]
}

// Quarters of an hour over three days, so that readings often share an hour or a time.
type Quarter = Int where 0 <= it < 3 * 96
type Loggable = Humidity where it >= 10

test "each hour is the mean of its quarters, in whatever order the readings come" (
  first: (Quarter, Loggable),
  others: List<(Quarter, Loggable)>,
) {
  readings = others + [first]
  var rows = ""
  for (quarter, tenths) in readings {
    clock = "{(quarter % 96 / 4).zero_pad(2)}:{(quarter % 4 * 15).zero_pad(2)}"
    rows.add("2027-01-0{1 + quarter / 96} {clock},{tenths / 10}.{tenths % 10}\n")
  }

  times = readings.map(reading => reading.0).sorted()
  var expected = List<Int>()
  for hour in times[0] / 96 * 24..(times[times.size - 1] / 96 + 1) * 24 {
    var total = 0
    for quarter in hour * 4..hour * 4 + 4 {
      latest = times.last_where(at => at <= quarter) else times[0]
      held = readings.filter(reading => reading.0 == latest).map(reading => Int(reading.1))
      total += (2 * held.sum() + held.size) / (2 * held.size)
    }

    expected.push((total + 2) / 4)
  }

  expect log_of(rows).hours.map(humidity => Int(humidity)) == expected
}

test "a humidity that isn't a percentage is refused" {
  cell = each("100.1", "0.99", "0", "-1", "nan", "inf", "1e999", "45%", "")
  expect log_of("2027-01-01,40\n\n2027-01-02,{cell}") fails Mistake { line: 4, .. }
}

test "a time that can't be read is refused" {
  cell = each(
    "2027-02-29",
    "01/02/2027",
    "2027-01-01 25:00",
    "2027-01-01 01:00 PM",
    "2027-01-01 01:00-x",
    "é",
    "",
  )
  expect log_of("{cell},40") fails Mistake { line: 2, .. }
}

expect log_of("2027-01-01,damp") fails Mistake {
  line: 2,
  message: `humidity is "damp", but has to be a percent from 1 to 100`,
}

expect log_of("2027-01-01,40,5") fails Mistake { line: 2, .. }
expect log_of("") fails Mistake { line: 1, message: "there are no readings" }
expect read("time,rh\n") fails Mistake { line: 1, message: "there's no column named humidity" }
expect read("") fails Mistake { line: 1, message: "there's no column named time" }

test "RFC 3339 may have small letters, or a leap second" {
  written = each("2016-12-31t23:59:59Z", "2016-12-31T23:59:59z", "2016-12-31T23:59:60Z")
  expect log_of("{written},40") == log_of("2016-12-31 23:59:59,40")
}

test "a span of time doesn't pass for a time and its zone" {
  expect log_of("2027-01-31 08:00:00-17:00:00,40") fails Mistake { line: 2, .. }
}

type DayNumber = Int where -719_528 <= it <= 2_932_896  // the years 0 to 9999
type SecondOfDay = Int where 0 <= it < day_seconds

fn hours_and_minutes(minutes: Int) -> Text {
  "{(minutes / 60).zero_pad(2)}:{(minutes % 60).zero_pad(2)}"
}

test "any RFC 3339 time means the clock on the wall" (
  day: DayNumber,
  second: SecondOfDay,
  fraction: u64?,
  offset: time.Offset,
) {
  var written = "{time.Date.from_day_number(day)}{each("T", "t", " ")}"
  written.add("{hours_and_minutes(second / 60)}:{(second % 60).zero_pad(2)}")
  if fraction is some(digits) { written.add(".{digits}") }
  zone = "{if offset < 0 { "-" } else { "+" }}{hours_and_minutes(offset.abs())}"
  expect parse_time(written + each("Z", "z", zone[..])) == day * day_seconds + second
}

test "a time with seconds and a zone is only read if the library reads it too" {
  clock =
    each("23:59:59", "23:59:60", "23:59:60.5", "23:59:60.", "23:59:61", "18:59:60", "24:00:00")
  zone =
    each("Z", "z", "Zz", "+00:00", "-05:00", "+24:00", "+00:60", "+00:00:00", "-05:00:00.5", "+")
  written = "{each("2016-12-31", "2016-12-30")}{each("T", "t", " ", "_")}{clock}{zone}"
  expect (parse_time(written) is none) == (time.parse(written) is none)
}

test "other columns are ignored even if two have the same name" {
  expect read("time,humidity,unit,temperature,unit\n2027-01-01,40,%,21,C")
    == log_of("2027-01-01,40")
}

expect log_of(each("2027-01-01", "2027-01-01,40,5", ",,,,")) fails Mistake {
  line: 2,
  message: "a row has a different number of cells than the header",
}

test "a swallowed row is named as that, even if it also leaves too few cells" {
  _ = read("time,humidity,room,note\n2027-01-01,40,\",\n2027-01-02,20,,\"\n") catch mistake {
    expect mistake.line == 2 and mistake.message.contains("swallowed a row")
    return
  }

  panic("it was accepted")
}
