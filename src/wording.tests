import ./stay

test "a stay says so if it misses either extreme, even by a tenth of a percent for an hour" {
  odd_hour = "2025-06-01 12:00,{each("49.9", "50.1")}\n2025-06-01 13:00,50"
  log = humidity_log.read("time,humidity\n2025-01-01,50\n{odd_hour}\n2026-12-31,50\n")
  (days_later, is_missed) = each((151, false), (152, true))
  from = log.first_day.plus_days(days_later) else panic("it's in June")
  asked = stay.of(log, from, each(1, 3))
  text = heading(1, exposure.of(log, asked))
  expect text.contains("Careful: the stay only meets") == is_missed
}
