// The air that a report is about. It's a stay's if one was asked for, and otherwise the log's own.
import ./humidity_log { HumidityLog }
import ./sorption { Humidity }
import ./stay { Period, Stay }

// The driest and the dampest of some hours.
pub data Spread { driest: Humidity, dampest: Humidity }

spec fn Spread.is_of(self, hours: [Humidity]) -> Bool {
  hours.has(@driest)
    and hours.has(@dampest)
    and every humidity in hours { @driest <= humidity <= @dampest }
}

fn Spread.of(hours: [Humidity]) -> Spread {
  claim result.is_of(hours)

  (some(driest), some(dampest)) = (hours.min(), hours.max()) else panic("there are hours")
  Spread { driest, dampest }
}

pub type Exposure {
  pub readonly log: read HumidityLog,
  pub readonly logged: Spread,
  pub readonly noun: Str,  // what the report calls it
  pub readonly period: Period,
  pub readonly hours: [Humidity],
  pub readonly met: Spread,
  pub readonly taken_from: Period? = none,      // the logged days, if its air is copied from them
  pub readonly first_year: [Humidity]? = none,  // if there are later years to compare with it
}
  claim @logged.is_of(@log.hours) and @met.is_of(@hours)

pub fn of(log: HumidityLog, stay: Stay?) -> Exposure {
  claim result.log == log
  claim if stay is some(asked) { result.hours == asked.hours } else { result.hours == log.hours }
  claim if result.first_year is some(hours) { stay is some(asked) and hours == asked.first_year() }

  logged = Spread.of(log.hours)
  match stay {
    none => Exposure {
      log,
      logged,
      noun: "log",
      period: Period.of(log),
      hours: log.hours,
      met: logged,
    }
    some(asked) => Exposure {
      log,
      logged,
      noun: "stay",
      period: asked.period,
      hours: asked.hours,
      met: Spread.of(asked.hours),
      taken_from: Period.of(log),
      first_year: if asked.years > 1 { asked.first_year() } else { none },
    }
  }
}
