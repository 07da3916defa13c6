import ./plain_stay
import ./samples

fn on(text: Str) -> Date { Date.parse(text) else panic("it's a date") }

fn log_of(first: Str, last: Str) -> HumidityLog {
  humidity_log.read("time,humidity\n{first},50\n{last},50\n")
}

test "a stay ends the day before its anniversary" {
  (from, years, last, days) = each(
    ("2027-10-01", 10, "2037-09-30", 3653),
    ("2027-06-15", 1, "2028-06-14", 366),
    ("2027-03-01", 1, "2028-02-29", 366),
    ("2028-03-01", 1, "2029-02-28", 365),
    ("2028-02-29", 1, "2029-02-28", 366),
    ("2028-02-29", 4, "2032-02-28", 1461),
    ("2000-02-29", 100, "2100-02-28", 36_525),
    ("0000-01-01", 1, "0000-12-31", 366),
    ("9999-01-01", 1, "9999-12-31", 365),
    ("9900-01-01", 100, "9999-12-31", 36_524),
  )
  period = of(log_of("2025-01-01", "2025-12-31"), on(from), years).period
  expect period == Period { first: on(from), last: on(last) } and period.days() == days
}

test "a stay can't end after the calendar does" {
  (from, years) = each(("9999-01-02", 1), ("9900-01-02", 100), ("9999-02-01", 1), ("9999-01-01", 2))
  expect of(log_of("2025-01-01", "2025-12-31"), on(from), years) fails :ends_too_late
}

test "a stay needs a log of 365 days" {
  expect of(log_of("2025-01-01", "2025-12-30 23:59"), on("2025-01-01"), 1) fails :short_log
  expect of(log_of("2024-01-01 23:59", "2024-12-30"), on("2025-01-01"), 1).years == 1
}

test "a day has its own air, or else its latest like's, or else the day before's" {
  (first, last, date, source) = each(
    ("2025-01-01", "2026-06-30", "2025-01-10", "2025-01-10"),
    ("2025-01-01", "2026-06-30", "2024-01-10", "2026-01-10"),
    ("2025-01-01", "2026-06-30", "2026-07-01", "2025-07-01"),
    ("2025-01-01", "2026-06-30", "2028-02-29", "2026-02-28"),
    ("1896-01-01", "1903-12-31", "2028-02-29", "1896-02-29"),
    ("2023-10-01", "2024-09-29", "2023-09-30", "2024-09-29"),
    ("2023-03-02", "2024-02-29", "2027-03-01", "2024-02-28"),
    ("2023-03-02", "2024-02-29", "2028-03-01", "2024-02-29"),
    ("2024-01-02", "2024-12-31", "0000-01-01", "2024-12-31"),
  )
  expect source_of(on(date), Period { first: on(first), last: on(last) }) == on(source)
}

// No two days within 1,000 of each other have the same air, nor do two hours of a day.
fn telling_log(first_day: Date, days: Size) -> HumidityLog {
  hours = List.filled_by(days * 24, hour => Humidity(hour % 1001))
  HumidityLog { first_day, hours, longest_silence: 1h }
}

test "a log of just 365 days has air for every day, wherever it starts" {
  for first in on("2023-02-01").through(on("2024-03-31")) {
    log = telling_log(first, 365)
    expect of(log, on("2023-01-01"), 2).hours == plain_stay.log(log, on("2023-01-01"), 2).hours
  }
}

test "a stay before, inside or after any log has the plain version's air" (seed: u64, other: u64) {
  year = each(0, 1896, 2020, 9984)
  log = telling_log(samples.date(seed, year + 2, year + 5), 365 + Int(seed % 3 * (other % 900)))
  (from, years) = (samples.date(other, year, year + 10), 1 + Int(other % 5))
  expect of(log, from, years).hours == plain_stay.log(log, from, years).hours
}
