// The air of a log as the lanes go through it: by days, with each run of steady days kept once.
import ./panel { max_hours }
import ./sorption { Moisture }

pub const day_hours = 24
pub type Days = i32 where 0 <= it <= max_hours / day_hours

pub type Spell = steady(air: Moisture, days: Days) | changing(hours: [Moisture; day_hours])

pub inline fn Spell.days(self) -> Days {
  if self is :steady(_, days) { days } else { 1 }
}

// The air on each of its days.
pub inline fn Spell.hours(self) -> [Moisture; day_hours] {
  match self {
    :steady(air, _) => [air; day_hours]
    :changing(hours) => hours
  }
}

pub type Weather { pub readonly spells: List<Spell>, pub readonly days: Days }
  where days == spells.sum(spell => Int(spell.days()))

pub fn Weather.driest_and_dampest(self) -> (Moisture, Moisture) {
  var driest: Moisture = 30_000, dampest: Moisture = 0
  for spell in @spells {
    for air in spell.hours() { (driest, dampest) = (min(driest, air), max(dampest, air)) }
  }

  (min(driest, dampest), dampest)
}

fn add_day(edit spells: List<Spell>, hours: [Moisture; day_hours]) {
  if hours.any(air => air != hours[0]) { return spells.push(:changing(hours)) }
  if edit spells.last() is some(:steady(air, days)) and air == hours[0] {
    days += 1
  } else {
    spells.push(:steady(hours[0], 1))
  }
}

// `air_in` gives the moisture that wood would settle to in an hour.
pub fn of<T>(hours: [T], air_in: fn(T) -> Moisture) -> Weather {
  require hours.size <= max_hours, hours.size % day_hours == 0

  var spells = List<Spell>(), air = [Moisture(0); day_hours]
  for day in hours.chunks(day_hours) {
    for i, hour in day { air[i] = air_in(hour) }
    add_day(edit spells, air)
  }

  Weather { spells, days: Days(hours.size / day_hours) }
}

// The air of every hour, as the plain simulation takes it.
pub fn Weather.by_hour(self) -> List<Moisture> {
  var all = List<Moisture>()
  for spell in @spells {
    match spell {
      :steady(air, days) => all.grow_by(days * day_hours, air)
      :changing(hours) => all.extend(hours)
    }
  }

  all
}
