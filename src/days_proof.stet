// Why the lanes' levels and swings follow the log, by the hour or by the day.
part of estimates

// How far a block has got. `previous` is the swing of the last day that's done.
spec data Progress {
  gauges: List<Gauge>,
  log: List<Moisture>,
  frame: Frame,
  days: Days,
  previous: Swing,
}

spec fn holds_all(frame: Frame, log: [Moisture]) -> Bool {
  every air in log { frame.has(air) }
}

spec fn Progress.is_valid(self) -> Bool {
  @gauges.size <= lane_count
    and @days * day_hours <= @log.size <= max_hours
    and holds_all(@frame, @log)
    and every gauged in @gauges {
      gauged.frame.middle == @frame.middle and gauged.frame.reach >= @frame.reach
    }
}

spec fn lane_of(levels: [Vector; 4], k: Size) -> [F32; 4] {
  require k < lane_count

  [levels[0][k], levels[1][k], levels[2][k], levels[3][k]]
}

spec fn span_between(gauged: Gauge, highest: F32, lowest: F32) -> Span {
  Span { high: gauged.estimate(highest), low: gauged.estimate(lowest) }
}

spec fn Swing.span(self, k: Size, gauged: Gauge) -> Span {
  require k < lane_count

  span_between(gauged, @highest[k], @lowest[k])
}

// The levels are those at the end of a day that had this span.
spec fn is_at(gauged: Gauge, log: [Moisture], days: Int, levels: [F32; 4], span: Span) -> Bool {
  opaque
  gauged.tracks(levels, plain.after(gauged.panel, log, days * day_hours).water)
    and (days == 0 or -4e6 <= span.low <= gauged.estimate(gauged.sum(levels)) <= span.high <= 4e6)
}

spec fn Progress.has_levels(self, levels: [Vector; 4]) -> Bool {
  @gauges.size <= lane_count and every k in 0..@gauges.size {
    is_at(@gauges[k], @log, @days, lane_of(levels, k), @previous.span(k, @gauges[k]))
  }
}

spec fn Progress.has_records(self, records: Records) -> Bool {
  @gauges.size <= lane_count and records.days == @days and every k in 0..@gauges.size {
    records.lane(k).follows(@gauges[k], @log, @days, @previous.span(k, @gauges[k]))
  }
}

spec fn Progress.has_setup(self, setup: Setup) -> Bool {
  every k in 0..@gauges.size { setup.has(k, @gauges[k]) }
}

spec fn Progress.has_limits(self, limits: Limits) -> Bool {
  every k in 0..@gauges.size { limits.has(k, @gauges[k]) }
}

// The progress after the first few of some more days.
spec fn Progress.after(self, swings: [Swing], count: Size) -> Progress {
  if count == 0 or count > swings.size or @days + count > max_hours / day_hours { return self }
  Progress { ..self, days: Days(@days + count), previous: swings[count - 1] }
}

spec fn Progress.is_next(self, swung: Swing) -> Bool {
  @gauges.size <= lane_count and every k in 0..@gauges.size {
    is_next_day(@gauges[k], @log, @days, @previous.span(k, @gauges[k]), swung.span(k, @gauges[k]))
  }
}

spec fn Progress.are_next(self, swings: [Swing], count: Size) -> Bool {
  count <= swings.size
    and (@days + count) * day_hours <= @log.size
    and every i in 0..count { @after(swings, i).is_next(swings[i]) }
}

// The lanes' air for a day of the log.
spec fn is_day_of(day: Day, log: [Moisture], number: Int, middle: Moisture) -> Bool {
  opaque
  0 <= number and (number + 1) * day_hours <= log.size and every hour in 0..day_hours {
    identical(day[hour], centered(log[number * day_hours + hour], middle))
  }
}

spec fn is_steady_air(air: F32, log: [Moisture], first: Int, end: Int, middle: Moisture) -> Bool {
  0 <= first <= end
    and end * day_hours <= log.size
    and (first == end
      or steady.is_steady(log, first * day_hours, end * day_hours, log[first * day_hours])
        and identical(air, centered(log[first * day_hours], middle)))
}

// The levels and the sums of a lane, `hours` into the day after the first `days`.
spec fn is_in_day(
  gauged: Gauge,
  log: [Moisture],
  days: Int,
  hours: Int,
  levels: [F32; 4],
  highest: F32,
  lowest: F32,
) -> Bool {
  opaque
  (from, now) = (days * day_hours, days * day_hours + hours)
  gauged.tracks(levels, plain.after(gauged.panel, log, now).water)
    and if hours == 0 {
      identical(highest, -F32.infinity()) and identical(lowest, F32.infinity())
    } else {
      -1e20 <= lowest <= gauged.sum(levels) <= highest <= 1e20
        and swing.are_hours(
          margin_of(gauged),
          peaks(gauged.panel, log, from),
          peaks(gauged.panel, log, now),
          span_between(gauged, highest, lowest),
        )
    }
}

spec fn an_hour_later(gauged: Gauge, levels: [F32; 4], air: F32) -> [F32; 4] {
  rates = gauged.panel.rates
  [
    levels[0].mul_add(pace.of(rates[0]).keeps, air),
    levels[1].mul_add(pace.of(rates[1]).keeps, air),
    levels[2].mul_add(pace.of(rates[2]).keeps, air),
    levels[3].mul_add(pace.of(rates[3]).keeps, air),
  ]
}

proof fn tracks_for_an_hour(gauged: Gauge, log: [Moisture], hour: Size, levels: [F32; 4]) {
  require hour < log.size <= max_hours, gauged.frame.has(log[hour])
  require gauged.tracks(levels, plain.after(gauged.panel, log, hour).water)

  spec next = an_hour_later(gauged, levels, centered(log[hour], gauged.frame.middle))
  claim gauged.tracks(next, plain.after(gauged.panel, log, hour + 1).water)

  spec (water, rates) = (plain.after(gauged.panel, log, hour).water, gauged.panel.rates)
  pace.tracks_for_an_hour(gauged.frame, levels[0], water[0], log[hour], rates[0])
  pace.tracks_for_an_hour(gauged.frame, levels[1], water[1], log[hour], rates[1])
  pace.tracks_for_an_hour(gauged.frame, levels[2], water[2], log[hour], rates[2])
  pace.tracks_for_an_hour(gauged.frame, levels[3], water[3], log[hour], rates[3])
  prove every share in 0..4 {
    plain.after(gauged.panel, log, hour + 1).water[share]
      == pace.soaked(water[share], log[hour], rates[share], 1)
  }
}

proof fn hour_passes(
  gauged: Gauge,
  log: [Moisture],
  days: Days,
  hours: Size,
  levels: [F32; 4],
  highest: F32,
  lowest: F32,
) {
  spec now = days * day_hours + hours

  require now < log.size <= max_hours, gauged.frame.has(log[now])
  require is_in_day(gauged, log, days, hours, levels, highest, lowest)

  spec next = an_hour_later(gauged, levels, centered(log[now], gauged.frame.middle))
  spec sum = gauged.sum(next)
  claim is_in_day(gauged, log, days, hours + 1, next, larger(highest, sum), smaller(lowest, sum))

  spec (panel, room) = (gauged.panel, margin_of(gauged))
  spec water = plain.after(panel, log, now + 1).water
  spec before = peaks(panel, log, days * day_hours)
  tracks_for_an_hour(gauged, log, now, levels)
  swing.swelling_is_near(gauged, next, water)
  swing.peaks_move_on(panel, log, now)
  if hours == 0 {
    swing.first_hour_is_spanned(room, before, plain.swelling(panel, water), gauged.estimate(sum))
  } else {
    gauge.estimates_rise(gauged, highest, sum)
    gauge.estimates_rise(gauged, lowest, sum)
    swing.next_hour_is_spanned(
      room,
      before,
      peaks(panel, log, now),
      span_between(gauged, highest, lowest),
      plain.swelling(panel, water),
      gauged.estimate(sum),
      span_between(gauged, larger(highest, sum), smaller(lowest, sum)),
    )
  }
}

proof fn day_ends(
  gauged: Gauge,
  log: [Moisture],
  days: Days,
  levels: [F32; 4],
  highest: F32,
  lowest: F32,
  previous: Span,
) {
  require is_in_day(gauged, log, days, day_hours, levels, highest, lowest)

  spec span = span_between(gauged, highest, lowest)
  claim is_at(gauged, log, days + 1, levels, span), is_next_day(gauged, log, days, previous, span)

  spec (panel, room) = (gauged.panel, margin_of(gauged))
  unfold is_in_day(gauged, log, days, day_hours, levels, highest, lowest)
  unfold swing.are_hours(
    room,
    peaks(panel, log, days * day_hours),
    peaks(panel, log, days * day_hours + day_hours),
    span,
  )
  gauge.estimates_rise(gauged, highest, gauged.sum(levels))
  gauge.estimates_rise(gauged, lowest, gauged.sum(levels))
  prove -4e6 <= span.low and span.high <= 4e6
  unfold is_at(gauged, log, days + 1, levels, span)
  unfold is_next_day(gauged, log, days, previous, span)
}

proof fn steady_day_passes(
  gauged: Gauge,
  log: [Moisture],
  days: Days,
  air: Moisture,
  tested: [F32; 4],
  levels: [F32; 4],
  previous: Span,
) {
  require days > 0,
    steady.is_steady(log, days * day_hours, (days + 1) * day_hours, air),
    gauged.frame.has(air)
  require is_at(gauged, log, days, levels, previous),
    steady.are_settling(gauged, tested, levels, air)

  spec next = steady.levels_a_day_later(gauged, levels, air)
  spec span = span_between(gauged, gauged.sum(next), gauged.sum(next))
  claim is_at(gauged, log, days + 1, next, span), is_next_day(gauged, log, days, previous, span)
  claim steady.are_settling(gauged, tested, next, air)

  steady.day_in_one_step(gauged, log, days * day_hours, air, tested, levels, previous)
  margin.estimate_is_small(margin_of(gauged), span.low)
}

proof fn levels_start(gauged: Gauge, log: [Moisture], setup: Setup, k: Size, span: Span) {
  require setup.has(k, gauged)
  claim is_at(gauged, log, 0, lane_of(setup.levels, k), span)

  pace.tracks_at_rest(gauged.frame, gauged.panel.start, gauged.panel.rates[0])
  pace.tracks_at_rest(gauged.frame, gauged.panel.start, gauged.panel.rates[1])
  pace.tracks_at_rest(gauged.frame, gauged.panel.start, gauged.panel.rates[2])
  pace.tracks_at_rest(gauged.frame, gauged.panel.start, gauged.panel.rates[3])
}

proof fn sums_agree(setup: Setup, gauged: Gauge, levels: [Vector; 4], k: Size) {
  require setup.has(k, gauged)
  claim identical(setup.sum(levels, k), gauged.sum(lane_of(levels, k)))
}

spec fn Progress.is_settling(
  self,
  tested: [Vector; 4],
  levels: [Vector; 4],
  air: Moisture,
) -> Bool {
  @gauges.size <= lane_count and every k in 0..@gauges.size {
    steady.are_settling(@gauges[k], lane_of(tested, k), lane_of(levels, k), air)
  }
}

// The totals of a lane's first few excesses, on either side.
spec fn Setup.room_to_fall(self, levels: [Vector; 4], air: F32, count: Int, k: Int) -> F32 {
  if not (0 < count <= 4 and 0 <= k < lane_count) { return 0.0 }
  @room_to_fall(levels, air, count - 1, k) + larger(@excess(levels, air, count - 1, k), 0.0)
}

spec fn Setup.room_to_rise(self, levels: [Vector; 4], air: F32, count: Int, k: Int) -> F32 {
  if not (0 < count <= 4 and 0 <= k < lane_count) { return 0.0 }
  @room_to_rise(levels, air, count - 1, k) + larger(-@excess(levels, air, count - 1, k), 0.0)
}

spec fn Setup.is_torn(self, levels: [Vector; 4], air: F32, k: Size) -> Bool {
  require k < lane_count

  smaller(@room_to_fall(levels, air, 4, k), @room_to_rise(levels, air, 4, k)) * @scale[k] > wobble
}

proof fn lane_starts_settling(
  setup: Setup,
  gauged: Gauge,
  log: [Moisture],
  days: Days,
  levels: [Vector; 4],
  k: Size,
  span: Span,
  air: Moisture,
) {
  require setup.has(k, gauged),
    is_at(gauged, log, days, lane_of(levels, k), span),
    gauged.frame.has(air)
  require not setup.is_torn(levels, centered(air, gauged.frame.middle), k)
  claim steady.are_settling(gauged, lane_of(levels, k), lane_of(levels, k), air)

  steady.starts_settling(
    gauged,
    lane_of(levels, k),
    plain.after(gauged.panel, log, days * day_hours).water,
    air,
  )
}

spec fn Leg.is_in_place(self, log: [Moisture], first: Int, end: Int, middle: Moisture) -> Bool {
  0 <= first <= end and end * day_hours <= log.size and match self {
    :steady(air, days) =>
      first > 0 and end == first + days and is_steady_air(air, log, first, end, middle)
    :changing(days) => end == first + days.size
      and every i in 0..days.size { is_day_of(days[i], log, first + i, middle) }
  }
}

// Leg i covers the days from starts[i] up to starts[i + 1].
spec fn are_in_place(legs: [Leg], starts: [Int], log: [Moisture], middle: Moisture) -> Bool {
  starts.size == legs.size + 1
    and starts[0] == 0
    and every i in 0..legs.size { legs[i].is_in_place(log, starts[i], starts[i + 1], middle) }
}

spec fn Course.follows(self, log: [Moisture]) -> Bool {
  holds_all(@frame, log)
    and are_in_place(@legs, @starts, log, @frame.middle)
    and @starts[@legs.size] * day_hours == log.size <= max_hours
}

spec fn Lanes.is_sound(self, setup: Setup, limits: Limits) -> Bool {
  @at.is_valid()
    and @at.has_setup(setup)
    and @at.has_limits(limits)
    and @at.has_levels(@levels)
    and @at.has_records(@records)
}

spec fn Progress.is_past(self, earlier: Progress, days: Int) -> Bool {
  @days == earlier.days + days
    and identical(@gauges, earlier.gauges)
    and identical(@log, earlier.log)
    and @frame == earlier.frame
}

// The same steps, for all the lanes at once.

spec fn Setup.has_stepped(
  self,
  air: F32,
  before: [Vector; 4],
  was: Swing,
  levels: [Vector; 4],
  swung: Swing,
) -> Bool {
  every k in 0..lane_count {
    (every share in 0..4 {
      identical(levels[share][k], before[share][k].mul_add(@keeps[share][k], air))
    })
      and identical(swung.highest[k], larger(was.highest[k], @sum(levels, k)))
      and identical(swung.lowest[k], smaller(was.lowest[k], @sum(levels, k)))
  }
}

spec fn Setup.takes(self, air: F32, taken: [Vector; 4]) -> Bool {
  every k in 0..lane_count {
    every share in 0..4 { identical(taken[share][k], air * @takes_in_a_day[share][k]) }
  }
}

spec fn Setup.has_stepped_a_day(
  self,
  taken: [Vector; 4],
  before: [Vector; 4],
  levels: [Vector; 4],
  swung: Swing,
) -> Bool {
  every k in 0..lane_count {
    (every share in 0..4 {
      identical(
        levels[share][k],
        before[share][k].mul_add(@keeps_in_a_day[share][k], taken[share][k]),
      )
    })
      and identical(swung.highest[k], @sum(levels, k))
      and identical(swung.lowest[k], @sum(levels, k))
  }
}

spec fn Progress.is_in_day(self, hours: Int, levels: [Vector; 4], swung: Swing) -> Bool {
  @gauges.size <= lane_count and every k in 0..@gauges.size {
    is_in_day(@gauges[k], @log, @days, hours, lane_of(levels, k), swung.highest[k], swung.lowest[k])
  }
}

proof fn all_start(at: Progress, setup: Setup) {
  require at.is_valid(), at.has_setup(setup), at.days == 0
  claim at.has_levels(setup.levels), at.has_records(Records {})

  prove every k in 0..at.gauges.size {
    is_at(at.gauges[k], at.log, 0, lane_of(setup.levels, k), at.previous.span(k, at.gauges[k]))
  } by {
    levels_start(at.gauges[k], at.log, setup, k, at.previous.span(k, at.gauges[k]))
  }

  prove every k in 0..at.gauges.size {
    Records {}.lane(k).follows(at.gauges[k], at.log, 0, at.previous.span(k, at.gauges[k]))
  } by {
    records_start(at.gauges[k], at.log, at.previous.span(k, at.gauges[k]), k)
  }
}

proof fn hour_passes_in_all(
  at: Progress,
  setup: Setup,
  day: Day,
  hour: Size,
  before: [Vector; 4],
  was: Swing,
  levels: [Vector; 4],
  swung: Swing,
) {
  require at.is_valid(),
    at.has_setup(setup),
    is_day_of(day, at.log, at.days, at.frame.middle),
    hour < day_hours
  require at.is_in_day(hour, before, was), setup.has_stepped(day[hour], before, was, levels, swung)
  claim at.is_in_day(hour + 1, levels, swung)

  prove every k in 0..at.gauges.size {
    is_in_day(
      at.gauges[k],
      at.log,
      at.days,
      hour + 1,
      lane_of(levels, k),
      swung.highest[k],
      swung.lowest[k],
    )
  } by {
    prove identical(lane_of(levels, k), an_hour_later(at.gauges[k], lane_of(before, k), day[hour]))
    sums_agree(setup, at.gauges[k], levels, k)
    hour_passes(
      at.gauges[k],
      at.log,
      at.days,
      hour,
      lane_of(before, k),
      was.highest[k],
      was.lowest[k],
    )
  }
}

proof fn day_ends_in_all(at: Progress, levels: [Vector; 4], swung: Swing) {
  require at.is_valid(),
    (at.days + 1) * day_hours <= at.log.size,
    at.is_in_day(day_hours, levels, swung)
  claim at.is_next(swung), at.after([swung], 1).has_levels(levels)

  prove every k in 0..at.gauges.size {
    is_at(at.gauges[k], at.log, at.days + 1, lane_of(levels, k), swung.span(k, at.gauges[k]))
      and is_next_day(
        at.gauges[k],
        at.log,
        at.days,
        at.previous.span(k, at.gauges[k]),
        swung.span(k, at.gauges[k]),
      )
  } by {
    day_ends(
      at.gauges[k],
      at.log,
      at.days,
      lane_of(levels, k),
      swung.highest[k],
      swung.lowest[k],
      at.previous.span(k, at.gauges[k]),
    )
  }
}

proof fn all_start_settling(at: Progress, setup: Setup, levels: [Vector; 4], air: Moisture) {
  require at.is_valid(), at.has_setup(setup), at.has_levels(levels), at.frame.has(air)
  require every k in 0..lane_count { not setup.is_torn(levels, centered(air, at.frame.middle), k) }
  claim at.is_settling(levels, levels, air)

  prove every k in 0..at.gauges.size {
    steady.are_settling(at.gauges[k], lane_of(levels, k), lane_of(levels, k), air)
  } by {
    lane_starts_settling(
      setup,
      at.gauges[k],
      at.log,
      at.days,
      levels,
      k,
      at.previous.span(k, at.gauges[k]),
      air,
    )
  }
}

proof fn steady_day_passes_in_all(
  at: Progress,
  setup: Setup,
  air: Moisture,
  taken: [Vector; 4],
  tested: [Vector; 4],
  before: [Vector; 4],
  levels: [Vector; 4],
  swung: Swing,
) {
  require at.is_valid(),
    at.has_setup(setup),
    at.has_levels(before),
    at.is_settling(tested, before, air)
  require at.days > 0, steady.is_steady(at.log, at.days * day_hours, (at.days + 1) * day_hours, air)
  require setup.takes(centered(air, at.frame.middle), taken),
    setup.has_stepped_a_day(taken, before, levels, swung)
  claim at.is_next(swung),
    at.after([swung], 1).has_levels(levels),
    at.is_settling(tested, levels, air)

  prove every k in 0..at.gauges.size {
    is_at(at.gauges[k], at.log, at.days + 1, lane_of(levels, k), swung.span(k, at.gauges[k]))
      and is_next_day(
        at.gauges[k],
        at.log,
        at.days,
        at.previous.span(k, at.gauges[k]),
        swung.span(k, at.gauges[k]),
      )
      and steady.are_settling(at.gauges[k], lane_of(tested, k), lane_of(levels, k), air)
  } by {
    prove identical(
      lane_of(levels, k),
      steady.levels_a_day_later(at.gauges[k], lane_of(before, k), air),
    )
    sums_agree(setup, at.gauges[k], levels, k)
    steady_day_passes(
      at.gauges[k],
      at.log,
      at.days,
      air,
      lane_of(tested, k),
      lane_of(before, k),
      at.previous.span(k, at.gauges[k]),
    )
  }
}
