// The air that a report is about. It's a stay's if one was asked for, and otherwise the log's own.
import ./humidity_log { HumidityLog }
import ./sorption { Humidity }
import ./stay { Period, Stay }

pub data Exposure {
  log: read HumidityLog,
  noun: Str,  // what the report calls it
  period: Period,
  hours: [Humidity],
  taken_from: Period? = none,      // the logged days, if its air is copied from them
  first_year: [Humidity]? = none,  // if there are later years to compare with it
}

pub fn of(log: HumidityLog, stay: Stay?) -> Exposure {
  claim result.log == log
  claim if stay is some(asked) { result.hours == asked.hours } else { result.hours == log.hours }
  claim if result.first_year is some(hours) { stay is some(asked) and hours == asked.first_year() }

  match stay {
    none => Exposure { log, noun: "log", period: Period.of(log), hours: log.hours }
    some(asked) => Exposure {
      log,
      noun: "stay",
      period: asked.period,
      hours: asked.hours,
      taken_from: Period.of(log),
      first_year: if asked.years > 1 { asked.first_year() } else { none },
    }
  }
}
