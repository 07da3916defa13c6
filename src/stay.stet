// The years that a piece spends in the logged room, and the air that it meets on each of their
// days.
import time { Date }
import ./humidity_log { HumidityLog }

pub type Years = Int where 1 <= it <= 100

pub table Refusal | message: Str {
  short_log       | "a stay needs a log of at least 365 days, to have air for every season"
  ends_too_late   | "the stay would end after 9999-12-31, which is the last day that can be forecast"
}

// A run of days, with both of its ends.
pub data Period { first: Date, last: Date }

pub fn Period.days(self) -> Int { time.days_between(@first, @last) + 1 }

// The day before the anniversary, or none if that's past the end of the calendar.
fn last_day(from: Date, years: Years) -> Date? {
  year = from.year + years
  if from.day > 1 { return Date.of(year, from.month, from.day - 1) }
  if from.month == 1 { return Date.of(year - 1, 12, 31) }
  Date.of(year, from.month - 1, time.days_in_month(year, from.month - 1))
}

pub type Stay { pub readonly period: Period, pub readonly years: Years }

pub fn of(log: HumidityLog, from: Date, years: Years) -> Stay {
  if log.is_under_a_year() { fail Refusal.short_log }
  last = last_day(from, years) else fail Refusal.ends_too_late
  Stay { period: Period { first: from, last }, years }
}
