// The air of a log as the lanes go through it: by days, with each run of steady days kept once.
import ./panel { max_hours }
import ./sorption { Moisture }

pub const day_hours = 24
pub type Days = i32 where 0 <= it <= max_hours / day_hours

pub type Spell = steady(air: Moisture, days: Days) | changing(hours: [Moisture; day_hours])

pub inline fn Spell.days(self) -> Days {
  if self is :steady(_, days) { days } else { 1 }
}

// The air on each of its days.
pub inline fn Spell.hours(self) -> [Moisture; day_hours] {
  match self {
    :steady(air, _) => [air; day_hours]
    :changing(hours) => hours
  }
}

// The air of each hour of these spells, one after another.
pub spec fn hourly(spells: [Spell]) -> [Moisture] {
  claim result.size == day_hours * spells.sum(spell => Int(spell.days()))

  last = spells.last() else return []
  hourly(spells[..spells.size - 1]) + last.hourly()
}

pub spec fn Spell.hourly(self) -> [Moisture] {
  claim result.size == day_hours * @days()
  claim every hour in 0..result.size { result[hour] == @hours()[hour % day_hours] }

  range_list(0, day_hours * @days()).map(hour => @hours()[hour % day_hours])
}

pub type Weather { pub readonly spells: List<Spell>, pub readonly days: Days }
  where days == spells.sum(spell => Int(spell.days()))

// The air of every hour, as the plain simulation takes it.
pub spec fn Weather.air(self) -> [Moisture] { hourly(@spells) }

// Each spell has its place in the air of the whole log.
pub proof fn spell_is_in_place(spells: [Spell], i: Size) {
  require i < spells.size

  spec start = hourly(spells[..i]).size
  claim hourly(spells[..i + 1]).size == start + day_hours * spells[i].days() <= hourly(spells).size
  claim every hour in start..start + day_hours * spells[i].days() {
    hourly(spells)[hour] == spells[i].hours()[hour % day_hours]
  }

  if i < spells.size - 1 { spell_is_in_place(spells[..spells.size - 1], i) }
}

pub fn Weather.driest_and_dampest(self) -> (Moisture, Moisture) {
  claim every air in @air() { result.0 <= air <= result.1 }

  var driest: Moisture = 30_000, dampest: Moisture = 0
  for i, spell in @spells {
    invariant every air in hourly(@spells[..i]) { driest <= air <= dampest }

    for air in spell.hours() { (driest, dampest) = (min(driest, air), max(dampest, air)) }
    prove every air in spell.hourly() { driest <= air <= dampest }
  }

  (min(driest, dampest), dampest)
}

fn add_day(edit spells: List<Spell>, hours: [Moisture; day_hours]) {
  claim hourly(spells) == hourly(old spells) + hours

  if hours.any(air => air != hours[0]) { return spells.push(:changing(hours)) }
  if edit spells.last() is some(:steady(air, days)) and air == hours[0] {
    days += 1
  } else {
    spells.push(:steady(hours[0], 1))
  }
}

// `air_in` gives the moisture that wood would settle to in an hour.
pub fn of<T>(hours: [T], air_in: fn(T) -> Moisture) -> Weather {
  require hours.size <= max_hours, hours.size % day_hours == 0
  claim result.air().size == hours.size
  claim every hour in 0..hours.size { result.air()[hour] == air_in(hours[hour]) }

  var spells = List<Spell>(), air = [Moisture(0); day_hours]
  for day in 0..hours.size / day_hours {
    invariant hourly(spells).size == day * day_hours
    invariant every hour in 0..day * day_hours { hourly(spells)[hour] == air_in(hours[hour]) }

    for i in 0..day_hours {
      invariant every hour in 0..i { air[hour] == air_in(hours[day * day_hours + hour]) }

      air[i] = air_in(hours[day * day_hours + i])
    }

    add_day(edit spells, air)
  }

  Weather { spells, days: Days(hours.size / day_hours) }
}
