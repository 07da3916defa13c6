// What a stay's days and air are, and why a longer stay begins with a shorter one.
part of stay

// 2027-03-15 is 2027_03_15, so an anniversary has its place even in a year with no such day.
spec fn digits(date: Date) -> Int { date.year * 1_00_00 + date.month * 1_00 + date.day }

spec fn anniversary(from: Date, years: Years) -> Int { digits(from) + years * 1_00_00 }

spec fn is_like(a: Date, b: Date) -> Bool { a.month == b.month and a.day == b.day }

pub proof fn air_is_its_own_or_the_latest(date: Date, logged: Period, like: Date) {
  require logged.has(like), is_like(like, date)
  claim source_of(date, logged) is some(source)
    and if logged.has(date) {
      source == date
    } else {
      logged.has(source) and is_like(source, date) and like <= source
    }
}

// That's so whether the day before is inside the log or not.
pub proof fn a_missing_day_follows_the_one_before(date: Date, day_before: Date, logged: Period) {
  require date.plus_days(-1) == day_before
  require logged.latest_like(date) is none, logged.latest_like(day_before) is not none
  claim source_of(date, logged) == source_of(day_before, logged)

  time.epoch_day_is_monotonic(day_before, logged.last)
}

// The humidity in this hour of a stay from this day, however long the stay is.
spec fn humidity_in(log: HumidityLog, from: Date, hour: Int) -> Humidity? {
  last = date_of_epoch_day(epoch_day(log.first_day) + (log.hours.size - 1) / 24)
  date = date_of_epoch_day(epoch_day(from) + hour / 24)
  source = try source_of(date, Period { first: log.first_day, last })
  log.hours.get((epoch_day(source) - epoch_day(log.first_day)) * 24 + hour % 24)
}

spec fn is_written_out(hours: [Humidity], period: Period, log: HumidityLog) -> Bool {
  hours.size == max(epoch_day(period.last) - epoch_day(period.first) + 1, 0) * 24
    and every hour in 0..hours.size { hours[hour] == humidity_in(log, period.first, hour) }
}

pub spec fn are_hours_of(hours: [Humidity], log: HumidityLog, from: Date, years: Years) -> Bool {
  last_day(from, years) is some(last) and is_written_out(hours, Period { first: from, last }, log)
}

pub spec fn Stay.is_of(self, log: HumidityLog, from: Date, years: Years) -> Bool {
  @period.first == from
    and @years == years
    and @period.last == last_day(from, years)
    and is_written_out(@hours, @period, log)
}

pub proof fn a_longer_one_begins_the_same(
  log: HumidityLog,
  from: Date,
  fewer: Years,
  more: Years,
  shorter: [Humidity],
  longer: [Humidity],
) {
  require fewer <= more,
    are_hours_of(shorter, log, from, fewer),
    are_hours_of(longer, log, from, more)
  claim shorter.size <= longer.size <= max_hours and shorter == longer[..shorter.size]

  if last_day(from, fewer) is some(sooner) and last_day(from, more) is some(later) {
    time.epoch_day_is_monotonic(later, sooner)
  }
}
