// Writes out the log of a stay the plain way, a day at a time and with a calendar of its own.
import time { Date }
import ./humidity_log { HumidityLog }
import ./sorption { Humidity }

// A year, a month and a day. Unlike a Date, it can be in any year.
type Day = (Int, Int, Int)

fn month_days(year: Int, month: Int) -> Int {
  is_leap = year % 4 == 0 and (year % 100 != 0 or year % 400 == 0)
  [31, if is_leap { 29 } else { 28 }, 31, 30, 31, 30, 31, 31, 30, 31, 30, 31][month - 1]
}

fn day_after(today: Day) -> Day {
  (year, month, day) = today
  if day < month_days(year, month) { return (year, month, day + 1) }
  if month < 12 { (year, month + 1, 1) } else { (year + 1, 1, 1) }
}

fn day_before(today: Day) -> Day {
  (year, month, day) = today
  if day > 1 { return (year, month, day - 1) }
  if month > 1 { (year, month - 1, month_days(year, month - 1)) } else { (year - 1, 12, 31) }
}

fn position_of_air(today: Day, logged: [Day]) -> Int {
  logged.find(today)
    else logged.find_last_where(day => day.1 == today.1 and day.2 == today.2)
    else position_of_air(day_before(today), logged)
}

pub fn log(given: HumidityLog, from: Date, years: Int) -> HumidityLog {
  var logged: List<Day> = [(given.first_day.year, given.first_day.month, given.first_day.day)]
  while logged.size * 24 < given.hours.size { logged.push(day_after(logged[logged.size - 1])) }

  var hours = List<Humidity>(), today: Day = (from.year, from.month, from.day)
  anniversary: Day = (from.year + years, from.month, from.day)
  while today < anniversary {
    hours.extend(given.hours[position_of_air(today, logged) * 24..][..24])
    today = day_after(today)
  }

  HumidityLog { first_day: from, hours, longest_silence: 1h }
}
