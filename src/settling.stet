// What a floating joint would do if the air stayed at an end of the recommended range. A replay
// can't show that, since its air may never reach the ends, or not for long enough.
import ./advice { Range, once_settled }
import ./batch { Row }
import ./finding { Tenths }
import ./panel { Panel, max_hours }
import ./plain
import ./sorption { Humidity, settled_at, settled_moisture }

// It binds at the high end, and gaps at the low one.
pub data AtEnds { binds: Bool, gap: Tenths }

pub inline fn AtEnds.is_risk(self) -> Bool { @binds | (@gap > 0) }

// What the plain simulation finds of a panel that has settled at each end.
pub spec fn plainly(row: Row, range: Range) -> AtEnds {
  opaque
  AtEnds {
    binds: finding.of(row, once_settled(row.panel(), range.high)).harm.binds_on is not none,
    gap: finding.of(row, once_settled(row.panel(), range.low)).harm.gap,
  }
}

pub inline fn at_ends(row: Row, panel: Panel, range: Range) -> AtEnds {
  proved require panel == row.panel()
  claim result == plainly(row, range)

  if panel.joint is :fixed { return AtEnds { binds: false, gap: 0 } }

  swelling = plain.settled_swelling(panel, settled_at(range.high))
  shrinkage = -plain.settled_swelling(panel, settled_at(range.low))
  AtEnds {
    binds: swelling > panel.swell_room,
    gap: finding.tenths(max(shrinkage - panel.shrink_room, 0), row.width),
  }
}

// `hours` is any weather, of any length, that stays inside the range from the start.
pub proof fn no_weather_in_the_range_does_more(row: Row, range: Range, hours: [Humidity]) {
  require range.suits([row.panel()]), hours.size <= max_hours
  require every humidity in hours { range.has(humidity) }

  spec air = hours.map(humidity => settled_moisture(humidity))
  spec (harm, ends) = (finding.plainly(row, air).harm, plainly(row, range))
  claim harm.gap <= ends.gap
  claim if harm.binds_on is not none { ends.binds }
  claim if harm.is_risk() { ends.is_risk() }

  advice.any_weather_in_the_range_is_safe([row.panel()], range, 0, hours, air)
}
