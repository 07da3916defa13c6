// Turns a log's readings, at any intervals and in any order, into whole days of hourly humidity.
import time
import ./panel { Hour, max_hours }
import ./sheet { Sheet }
import ./sorption { Humidity }

const hour_seconds = 3600
pub const day_seconds = 24 * hour_seconds

pub data HumidityLog {
  first_day: time.Date,
  hours: List<Humidity>,      // the mean of each hour, from that day's midnight
  longest_silence: Duration,  // between two readings
} where 0 < hours.size <= max_hours

pub fn HumidityLog.day_of(self, hour: Hour) -> time.Date {
  @first_day.plus_days(hour / 24) else panic("the hour is in the log")
}

pub fn HumidityLog.is_under_a_year(self) -> Bool { @hours.size < 365 * 24 }

// Counts the days that have such an hour.
pub fn HumidityLog.days_with(self, test: fn(Humidity) -> Bool) -> Int {
  var days = 0
  for day in @hours.chunks(24) {
    if day.any(test) { days += 1 }
  }

  days
}

// `second` counts from the start of 1970, by the clock on the wall.
pub data Reading { second: Int, humidity: Humidity }

const zone_marks = ascii_set("Zz+-")

// A zone is allowed and ignored, so that the report's days are the ones that the log shows.
fn without_zone(clock: Str) -> Str? {
  at = clock.find_in(zone_marks) else return clock
  offset = clock[at + 1..]
  is_zone = if clock[at] is 'Z' | 'z' {
    offset.is_empty()
  } else {
    offset.size == "HH:MM".size and time.TimeOfDay.parse(offset) is not none
  }

  if is_zone { clock[..at] } else { none }
}

const clock_marks = ascii_set("Tt ")

pub fn parse_time(text: Str) -> Int? {
  date_end = text.find_in(clock_marks) else text.size
  midnight = (try time.Date.parse(text[..date_end])).day_number() * day_seconds
  if date_end == text.size { return midnight }

  clock = try without_zone(text[date_end + 1..])
  if time.TimeOfDay.parse(clock) is some(usual) {
    return midnight + usual.ms_since_midnight() / 1000
  }

  // All that RFC 3339 adds is a leap second. It counts as the second before, to stay in its day.
  if time.parse(text) is none { return none }
  minute = time.TimeOfDay.parse(clock[.."HH:MM".size]) else panic("the library has read it")
  midnight + minute.ms_since_midnight() / 1000 + 59
}

fn read_reading(row: Sheet) -> Reading {
  second = parse_time(row.cell("time"))
    else fail row.bad_cell("time", "like 2027-01-31 or 2027-01-31 18:30")
  Reading { second, humidity: row.humidity("humidity") }
}

fn rounded_mean(total: Int, count: Int) -> Humidity { Humidity((total + count / 2) / count) }

// Sorts the readings, and replaces those that share a time with their mean.
fn in_order(take readings: List<Reading>) -> List<Reading> {
  readings.sort_by_int(reading => reading.second)
  var merged = List<Reading>()
  for same in readings.chunks_by(reading => reading.second) {
    humidity = rounded_mean(same.sum(reading => Int(reading.humidity)), same.size)
    merged.push(Reading { second: same[0].second, humidity })
  }

  merged
}

// The hours before `now`, and the sum of the humidity over each second of the hour that it's in.
type HourlyMeans { hours: List<Humidity> = [], now: Int, hour_end: Int, total: Int = 0 }

fn HourlyMeans.new(midnight: Int) -> HourlyMeans {
  HourlyMeans { now: midnight, hour_end: midnight + hour_seconds }
}

inline fn HourlyMeans.hold(edit self, humidity: Humidity, until: Int) {
  while @hour_end <= until {
    @hours.push(rounded_mean(@total + (@hour_end - @now) * humidity, hour_seconds))
    (@now, @hour_end, @total) = (@hour_end, @hour_end + hour_seconds, 0)
  }

  (@now, @total) = (until, @total + (until - @now) * humidity)
}

// Each reading holds until the next. The first and the last also fill out their days. Returns none
// unless each reading is later than the one before.
fn by_hour(pieces: [List<Reading>]) -> HumidityLog? {
  first = (pieces.first_where(piece => not piece.is_empty()) else panic("there are readings"))[0]
  first_day = first.second.floor_div(day_seconds)
  var means = HourlyMeans(first_day * day_seconds), latest: Reading? = none, longest_silence = 0
  for piece in pieces {
    for reading in piece {
      if latest is some(before) {
        if reading.second <= before.second { return none }
        longest_silence = max(longest_silence, reading.second - before.second)
        means.hold(before.humidity, reading.second)
      }

      latest = reading
    }
  }

  last = latest else panic("there are readings")
  means.hold(last.humidity, (last.second.floor_div(day_seconds) + 1) * day_seconds)
  HumidityLog {
    first_day: time.Date.from_day_number(first_day),
    hours: take means.hours,
    longest_silence: Duration.from_seconds(longest_silence),
  }
}

// The readings come in pieces, so that a log that's in order is never copied.
pub fn of(pieces: [List<Reading>]) -> HumidityLog {
  require pieces.any(piece => not piece.is_empty())

  by_hour(pieces) else by_hour([in_order(pieces.flatten())]) else panic("they've been sorted")
}

pub const columns = sheet.Columns { required: ["time", "humidity"], optional: [] }

pub fn read(text: Str) -> HumidityLog {
  var rows = sheet.open(text, columns), readings = List<Reading>()
  while rows.next() { readings.push(read_reading(rows)) }
  if readings.is_empty() { fail rows.mistake("there are no readings") }
  of([readings])
}
