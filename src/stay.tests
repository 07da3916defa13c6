fn on(text: Str) -> Date { Date.parse(text) else panic("it's a date") }

fn log_of(first: Str, last: Str) -> HumidityLog {
  humidity_log.read("time,humidity\n{first},50\n{last},50\n")
}

test "a stay ends the day before its anniversary" {
  (from, years, last, days) = each(
    ("2027-10-01", 10, "2037-09-30", 3653),
    ("2027-06-15", 1, "2028-06-14", 366),
    ("2027-03-01", 1, "2028-02-29", 366),
    ("2028-03-01", 1, "2029-02-28", 365),
    ("2028-02-29", 1, "2029-02-28", 366),
    ("2028-02-29", 4, "2032-02-28", 1461),
    ("2000-02-29", 100, "2100-02-28", 36_525),
    ("0000-01-01", 1, "0000-12-31", 366),
    ("9999-01-01", 1, "9999-12-31", 365),
    ("9900-01-01", 100, "9999-12-31", 36_524),
  )
  period = of(log_of("2025-01-01", "2025-12-31"), on(from), years).period
  expect period == Period { first: on(from), last: on(last) } and period.days() == days
}

test "a stay can't end after the calendar does" {
  (from, years) = each(("9999-01-02", 1), ("9900-01-02", 100), ("9999-02-01", 1), ("9999-01-01", 2))
  expect of(log_of("2025-01-01", "2025-12-31"), on(from), years) fails :ends_too_late
}

test "a stay needs a log of 365 days" {
  expect of(log_of("2025-01-01", "2025-12-30 23:59"), on("2025-01-01"), 1) fails :short_log
  expect of(log_of("2024-01-01 23:59", "2024-12-30"), on("2025-01-01"), 1).years == 1
}
