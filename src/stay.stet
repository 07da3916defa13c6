// The years that a piece spends in the logged room, and the air that it meets on each of their
// days.
part stay_proof

import time { Date, date_of_epoch_day, epoch_day }
import ./humidity_log { HumidityLog }
import ./panel { max_hours }
import ./sorption { Humidity }
import ./weather { day_hours }

pub type Years = Int where 1 <= it <= 100

pub table Refusal | message: Str {
  short_log       | "a stay needs a log of at least 365 days, to have air for every season"
  ends_too_late   | "the stay would end after 9999-12-31, which is the last day that can be forecast"
}

// A run of days, with both of its ends.
pub data Period { first: Date, last: Date }

pub fn Period.days(self) -> Int { time.days_between(@first, @last) + 1 }

pub fn Period.of(log: HumidityLog) -> Period {
  Period { first: log.first_day, last: log.day_of(log.hours.size - 1) }
}

fn Period.has(self, date: Date) -> Bool { @first <= date <= @last }

// The day before the anniversary, or none if that's past the end of the calendar.
fn last_day(from: Date, years: Years) -> Date? {
  claim (result is none) == (anniversary(from, years) > 10_000_01_01)
  claim if result is some(last) {
    every date: Date {
      (digits(date) <= digits(last)) == (digits(date) < anniversary(from, years))
    }
  }

  year = from.year + years
  if from.day > 1 { return Date.of(year, from.month, from.day - 1) }
  if from.month == 1 { return Date.of(year - 1, 12, 31) }
  Date.of(year, from.month - 1, time.days_in_month(year, from.month - 1))
}

// The latest day with this one's month and day.
fn Period.latest_like(self, date: Date) -> Date? {
  claim if result is some(like) { @has(like) and is_like(like, date) }
  claim every other: Date {
    if @has(other) and is_like(other, date) { result is some(like) and other.year <= like.year }
  }

  for year in reverse @first.year..@last.year + 1 {
    invariant every other: Date {
      if @has(other) and is_like(other, date) { other.year < year }
    }

    if Date.of(year, date.month, date.day) is some(like) and @has(like) { return like }
  }

  none
}

// The logged day whose air this day has. A log of 365 days lacks only one month and day, so it
// always has one.
fn source_of(date: Date, logged: Period) -> Date? {
  if logged.has(date) { return date }
  if logged.latest_like(date) is some(like) { return like }

  // Only its month and day matter, so any 31 December can come before the calendar's first day.
  day_before = date.plus_days(-1) else Date { year: 0, month: 12, day: 31 }
  logged.latest_like(day_before)
}

fn written_out(period: Period, log: HumidityLog) -> List<Humidity> {
  claim is_written_out(result, period, log)

  logged = Period.of(log)
  var hours = List<Humidity>()
  for day in 0..period.days() {
    invariant hours.size == day * day_hours
    invariant every hour in 0..hours.size { hours[hour] == humidity_in(log, period.first, hour) }

    date = Date.from_day_number(period.first.day_number() + day)
    source = source_of(date, logged) else panic("the log has 365 days")
    start = time.days_between(logged.first, source) * day_hours
    hours.extend(log.hours[start..start + day_hours])
  }

  hours
}

pub type Stay {
  pub readonly period: Period,
  pub readonly years: Years,
  pub readonly hours: List<Humidity>,
}

pub fn of(log: HumidityLog, from: Date, years: Years) -> Stay {
  claim fails == (log.hours.size < 365 * 24 or anniversary(from, years) > 10_000_01_01)
  claim if succeeds { result.is_of(log, from, years) }

  if log.is_under_a_year() { fail Refusal.short_log }
  last = last_day(from, years) else fail Refusal.ends_too_late
  period = Period { first: from, last }
  Stay { period, years, hours: written_out(period, log) }
}

// The hours of a one-year stay from the same day.
pub fn Stay.first_year(self) -> [Humidity] {
  claim every log: HumidityLog {
    if is_written_out(@hours, @period, log) { are_hours_of(result, log, @period.first, 1) }
  }

  last = last_day(@period.first, 1) else panic("it ends no later than the whole stay")
  @hours[..Period { ..@period, last }.days() * day_hours]
}
