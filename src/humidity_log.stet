// Turns a log's readings, at any intervals and in any order, into whole days of hourly humidity.
import time
import ./panel { Hour, max_hours }
import ./sheet { Mistake, Sheet }
import ./sorption { Humidity }

const hour_seconds = 3600
const day_seconds = 24 * hour_seconds

pub data HumidityLog {
  first_day: time.Date,
  hours: List<Humidity>,      // the mean of each hour, from that day's midnight
  longest_silence: Duration,  // between two readings
} where 0 < hours.size <= max_hours

pub fn HumidityLog.day_of(self, hour: Hour) -> time.Date {
  @first_day.plus_days(hour / 24) else panic("the hour is in the log")
}

pub fn HumidityLog.driest(self) -> Humidity { @hours.min() else panic("a log has hours") }
pub fn HumidityLog.dampest(self) -> Humidity { @hours.max() else panic("a log has hours") }

// Counts the days that have such an hour.
pub fn HumidityLog.days_with(self, test: fn(Humidity) -> Bool) -> Int {
  var days = 0
  for day in @hours.chunks(24) {
    if day.any(test) { days += 1 }
  }

  days
}

// `second` counts from the start of 1970, by the clock on the wall.
data Reading { second: Int, humidity: Humidity }

const zone_marks = ascii_set("Z+-")

// A zone is allowed and ignored, so that the report's days are the ones that the log shows.
fn without_zone(clock: Str) -> Str? {
  at = clock.find_in(zone_marks) else return clock
  is_zone = if clock[at] == 'Z' {
    clock[at..] == "Z"
  } else {
    time.TimeOfDay.parse(clock[at + 1..]) is not none
  }

  if is_zone { clock[..at] } else { none }
}

fn parse_time(text: Str) -> Int? {
  (day, rest) = text.cut(if text.has('T') { 'T' } else { ' ' })
  midnight = (try time.Date.parse(day)).day_number() * day_seconds
  some(clock) = rest else return midnight
  midnight + (try time.TimeOfDay.parse(try without_zone(clock))).ms_since_midnight() / 1000
}

fn read_reading(row: Sheet) -> Reading {
  second = parse_time(row.cell("time"))
    else fail row.bad_cell("time", "like 2027-01-31 or 2027-01-31 18:30")
  Reading { second, humidity: Humidity(row.scaled("humidity", 0.0, 100.0, 10.0)) }
}

fn rounded_mean(total: Int, count: Int) -> Humidity { Humidity((total + count / 2) / count) }

// Sorts the readings, and replaces those that share a time with their mean.
fn in_order(take readings: List<Reading>) -> List<Reading> {
  readings.sort_by_int(reading => reading.second)
  var merged = List<Reading>()
  for same in readings.chunks_by(reading => reading.second) {
    humidity = rounded_mean(same.sum(reading => Int(reading.humidity)), same.size)
    merged.push(Reading { second: same[0].second, humidity })
  }

  merged
}

// Each reading holds until the next. The first and the last also fill out their days.
fn by_hour(readings: [Reading]) -> HumidityLog {
  require readings.size > 0

  first_day = readings[0].second.floor_div(day_seconds)
  end = (readings[readings.size - 1].second.floor_div(day_seconds) + 1) * day_seconds
  var hours = List<Humidity>(), now = first_day * day_seconds, total = 0, longest_silence = 0
  for i, reading in readings {
    until = readings.get(i + 1)?.second else end
    if until < end {
      longest_silence = max(longest_silence, until - reading.second)
    }

    while now < until {
      hour_end = now - now.floor_mod(hour_seconds) + hour_seconds
      total += (min(until, hour_end) - now) * reading.humidity
      now = min(until, hour_end)
      if now == hour_end {
        hours.push(rounded_mean(replace(edit total, 0), hour_seconds))
      }
    }
  }

  HumidityLog {
    first_day: time.Date.from_day_number(first_day),
    hours,
    longest_silence: Duration.from_seconds(longest_silence),
  }
}

pub fn read(text: Str) -> HumidityLog {
  var rows = sheet.open(text, ["time", "humidity"]), readings = List<Reading>()
  while rows.next() { readings.push(read_reading(rows)) }
  if readings.is_empty() { fail rows.mistake("there are no readings") }
  by_hour(in_order(readings))
}
