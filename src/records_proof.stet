// Why the records bracket the exact extremes, from one day to the next.
part of estimates

// One lane of the records.
spec data Record {
  widest: F32,
  narrowest: F32,
  narrowing: [F32; 2],
  days_unpressed: [Days; 2],
  days_sound: [Days; 2],
}

spec fn record_of(
  widest: Vector,
  narrowest: Vector,
  narrowing: [Vector; 2],
  unpressed: [[Days; lane_count]; 2],
  sound: [[Days; lane_count]; 2],
  k: Size,
) -> Record {
  require k < lane_count

  Record {
    widest: widest[k],
    narrowest: narrowest[k],
    narrowing: [narrowing[best][k], narrowing[worst][k]],
    days_unpressed: [unpressed[best][k], unpressed[worst][k]],
    days_sound: [sound[best][k], sound[worst][k]],
  }
}

spec fn Records.lane(self, k: Size) -> Record {
  require k < lane_count

  record_of(@widest, @narrowest, @narrowing, @days_unpressed, @days_sound, k)
}

spec fn Limits.has(self, k: Size, gauged: Gauge) -> Bool {
  (panel, doubt) = (gauged.panel, gauged.doubt())
  k < lane_count
    and identical(@scale[k], gauged.scale())
    and identical(@offset[k], gauged.offset())
    and identical(@crushes[best][k], F32(extremes.crushes_above(panel)) + doubt)
    and identical(@crushes[worst][k], F32(extremes.crushes_above(panel)) - doubt)
    and identical(@presses[best][k], F32(panel.swell_room) + doubt)
    and identical(@presses[worst][k], F32(panel.swell_room) + 1.0 - doubt)
    and identical(@fails_at[best][k], F32(extremes.fails_above(panel)) + doubt)
    and identical(@fails_at[worst][k], F32(extremes.fails_above(panel)) + 1.0 - doubt)
}

spec fn counted(count: Days, is_within: Bool, days: Days) -> Days {
  if is_within { days } else { count }
}

// What `Records.add` does to a lane in a day.
spec fn Record.add(self, panel: Panel, doubt: F32, span: Span, days: Days) -> Record {
  widest = larger(@widest, span.high)
  (crushes, presses, fails_at) =
    (F32(extremes.crushes_above(panel)), F32(panel.swell_room), F32(extremes.fails_above(panel)))
  least_narrowing = larger(@narrowing[best], margin.narrowing(@widest, crushes + doubt, span.low))
  most_narrowing = larger(@narrowing[worst], margin.narrowing(widest, crushes - doubt, span.low))
  Record {
    widest,
    narrowest: smaller(@narrowest, span.low),
    narrowing: [least_narrowing, most_narrowing],
    days_unpressed: [
      counted(@days_unpressed[best], widest < presses + doubt, days),
      counted(@days_unpressed[worst], widest < presses + 1.0 - doubt, days),
    ],
    days_sound: [
      counted(@days_sound[best], least_narrowing < fails_at + doubt, days),
      counted(@days_sound[worst], most_narrowing < fails_at + 1.0 - doubt, days),
    ],
  }
}

// A record of the largest estimate brackets the largest exact figure, which starts at 0.
spec fn is_record_of(room: Margin, record: F32, exact: Int) -> Bool {
  (record == -4e6 or room.has_estimate(record))
    and least(room, record) <= exact <= max(most(room, record), 0)
    and exact >= 0
}

spec fn Record.has_peaks(self, room: Margin, exact: Peaks) -> Bool {
  is_record_of(room, @widest, exact.widest)
    and is_record_of(room, -@narrowest, exact.shrinkage)
    and room.has_record(@narrowing[best])
    and room.has_record(@narrowing[worst])
    and margin.down(@narrowing[best], room.nearly())
      <= exact.narrowing
      <= max(margin.up(@narrowing[worst], room.nearly()), 0)
}

// The records have taken in the day that had this span.
spec fn Record.has_span(self, room: Margin, exact: Peaks, span: Span) -> Bool {
  -4e6 <= span.high <= @widest
    and @narrowest <= span.low <= 4e6
    and exact.crushed() - least(room, span.low)
      <= max(margin.up(@narrowing[worst], room.nearly()), 0)
}

spec fn brackets(counts: [Days; 2], exact: Int, days: Int) -> Bool {
  counts[worst] <= exact <= counts[best] <= days
}

// `previous` is the span of the last of those days.
spec fn Record.follows(self, gauged: Gauge, log: [Moisture], days: Days, previous: Span) -> Bool {
  opaque
  exact = peaks(gauged.panel, log, days * day_hours)
  counts = extremes.after(gauged.panel, log, days)
  @has_peaks(margin_of(gauged), exact)
    and (days == 0 or @has_span(margin_of(gauged), exact, previous))
    and brackets(@days_unpressed, counts.days_unpressed, days)
    and brackets(@days_sound, counts.days_sound, days)
}

// The day after the first `days` has this span, whether it went by the hour or in one step.
spec fn is_next_day(gauged: Gauge, log: [Moisture], days: Int, previous: Span, span: Span) -> Bool {
  opaque
  (before, after) =
    (peaks(gauged.panel, log, days * day_hours), peaks(gauged.panel, log, (days + 1) * day_hours))
  swing.are_hours(margin_of(gauged), before, after, span)
    or days > 0 and swing.is_day(margin_of(gauged), before, after, previous, span)
}

proof fn far_is_safe(room: Margin) {
  claim least(room, -4e6) <= 0, least(room, 4e6) >= 2_000_000, margin.down(-4e6, room.nearly()) <= 0
  claim room.has_record(-4e6)

  margin.is_under(0, 4e6, room.near())
  margin.is_under(0, 4e6, room.nearly())
  margin.up_is_near(-4e6, room.near())
}

proof fn records_start(gauged: Gauge, log: [Moisture], previous: Span, k: Size) {
  require k < lane_count
  claim Records {}.lane(k).follows(gauged, log, 0, previous)

  far_is_safe(margin_of(gauged))
}

proof fn record_rises(
  room: Margin,
  record: F32,
  before: Int,
  after: Int,
  previous: F32,
  estimate: F32,
) {
  require is_record_of(room, record, before),
    room.has_estimate(estimate),
    -4e6 <= previous <= record
  require max(before, least(room, estimate))
    <= after
    <= max(before, max(most(room, estimate), most(room, previous)))
  claim is_record_of(room, larger(record, estimate), after),
    room.has_estimate(larger(record, estimate))

  bounds_rise(room, record, larger(record, estimate))
  bounds_rise(room, estimate, larger(record, estimate))
}

proof fn larger_record_rises(room: Margin, record: F32, found: F32) {
  require room.has_record(record), room.has_record(found)

  spec kept = larger(record, found)
  claim room.has_record(kept)
  claim margin.up(kept, room.nearly())
    >= max(margin.up(record, room.nearly()), margin.up(found, room.nearly()))

  margin.up_rises(record, kept, room.nearly())
  margin.up_rises(found, kept, room.nearly())
}

proof fn peaks_stay_bracketed(
  record: Record,
  panel: Panel,
  room: Margin,
  before: Peaks,
  after: Peaks,
  previous: Span,
  span: Span,
  days: Days,
) {
  require record.has_peaks(room, before),
    record.has_span(room, before, previous),
    before.crushes_above == extremes.crushes_above(panel)
  require swing.is_day(room, before, after, previous, span)

  spec next = record.add(panel, room.doubt, span, days)
  claim next.has_peaks(room, after), next.has_span(room, after, span)

  spec limit = extremes.crushes_above(panel)
  unfold swing.is_day(room, before, after, previous, span)
  record_rises(room, record.widest, before.widest, after.widest, previous.high, span.high)
  record_rises(room, -record.narrowest, before.shrinkage, after.shrinkage, -previous.low, -span.low)
  prove identical(larger(-record.narrowest, -span.low), -next.narrowest)
  margin.best_narrowing_is_safe(room, record.widest, span.low, limit)
  margin.worst_narrowing_is_safe(room, next.widest, span.low, limit)
  larger_record_rises(
    room,
    record.narrowing[best],
    margin.narrowing(record.widest, F32(limit) + room.doubt, span.low),
  )
  larger_record_rises(
    room,
    record.narrowing[worst],
    margin.narrowing(next.widest, F32(limit) - room.doubt, span.low),
  )
}

proof fn count_stays_bracketed(
  room: Margin,
  counts: [Days; 2],
  exact_count: Days,
  days: Days,
  records: [F32; 2],
  exact: Int,
  limit: TwoStrains,
) {
  require days > 0,
    brackets(counts, exact_count, days - 1),
    room.has_record(records[best]),
    room.has_record(records[worst])
  require margin.down(records[best], room.nearly())
    <= exact
    <= max(margin.up(records[worst], room.nearly()), 0)
  claim brackets(
    [
      counted(counts[best], records[best] < F32(limit) + room.doubt, days),
      counted(counts[worst], records[worst] < F32(limit) + 1.0 - room.doubt, days),
    ],
    counted(exact_count, exact <= limit, days),
    days,
  )

  if exact <= limit { margin.best_test_is_safe(room, records[best], limit) }
  if records[worst] < F32(limit) + 1.0 - room.doubt {
    margin.worst_test_is_safe(room, records[worst], limit)
  }
}

proof fn record_is_nearly(room: Margin, record: F32, exact: Int) {
  require is_record_of(room, record, exact)
  claim room.has_record(record)
  claim margin.down(record, room.nearly()) <= exact <= max(margin.up(record, room.nearly()), 0)

  margin.nearly_is_further(room, record)
}

proof fn records_follow(
  record: Record,
  gauged: Gauge,
  log: [Moisture],
  days: Days,
  previous: Span,
  span: Span,
) {
  require (days + 1) * day_hours <= log.size <= max_hours
  require record.follows(gauged, log, days, previous),
    is_next_day(gauged, log, days, previous, span)

  spec next = record.add(gauged.panel, gauged.doubt(), span, days + 1)
  claim next.follows(gauged, log, days + 1, span)

  spec (panel, room) = (gauged.panel, margin_of(gauged))
  spec (before, after) =
    (peaks(panel, log, days * day_hours), peaks(panel, log, (days + 1) * day_hours))
  spec counts = extremes.after(panel, log, days)
  unfold record.follows(gauged, log, days, previous)
  prove next.has_peaks(room, after) and next.has_span(room, after, span) by {
    unfold is_next_day(gauged, log, days, previous, span)
    if swing.are_hours(room, before, after, span) {
      spec nothing = Span { high: -4e6, low: 4e6 }
      far_is_safe(room)
      unfold peaks(panel, log, days * day_hours)
      swing.hours_make_a_day(room, before, after, nothing, span)
      peaks_stay_bracketed(record, panel, room, before, after, nothing, span, days + 1)
    } else {
      peaks_stay_bracketed(record, panel, room, before, after, previous, span, days + 1)
    }
  }

  record_is_nearly(room, next.widest, after.widest)
  count_stays_bracketed(
    room,
    record.days_unpressed,
    counts.days_unpressed,
    days + 1,
    [next.widest, next.widest],
    after.widest,
    panel.swell_room,
  )
  count_stays_bracketed(
    room,
    record.days_sound,
    counts.days_sound,
    days + 1,
    next.narrowing,
    after.narrowing,
    extremes.fails_above(panel),
  )
  unfold peaks(panel, log, (days + 1) * day_hours)
  unfold next.follows(gauged, log, days + 1, span)
}

// What `Records.add_brackets` makes of a lane.
spec fn Record.bracket(self, doubt: F32) -> Bracket {
  Bracket {
    best: Extremes {
      swelling: Strain((@widest - doubt).ceil().to_int_clamped(0, 1_000_000)),
      shrinkage: Strain((-@narrowest - doubt).ceil().to_int_clamped(0, 1_000_000)),
      narrowing: TwoStrains((@narrowing[best] - doubt).ceil().to_int_clamped(0, 2_000_000)),
      days_unpressed: @days_unpressed[best],
      days_sound: @days_sound[best],
    },
    worst: Extremes {
      swelling: Strain((@widest + doubt).to_int_clamped(0, 1_000_000)),
      shrinkage: Strain((-@narrowest + doubt).to_int_clamped(0, 1_000_000)),
      narrowing: TwoStrains((@narrowing[worst] + doubt).to_int_clamped(0, 2_000_000)),
      days_unpressed: @days_unpressed[worst],
      days_sound: @days_sound[worst],
    },
  }
}

proof fn bracket_holds(record: Record, gauged: Gauge, log: [Moisture], days: Days, previous: Span) {
  require record.follows(gauged, log, days, previous)

  spec exact = extremes.after(gauged.panel, log, days)
  claim record.bracket(gauged.doubt()).holds(exact)

  spec room = margin_of(gauged)
  unfold peaks(gauged.panel, log, days * day_hours)
  record_is_nearly(room, record.widest, exact.swelling)
  record_is_nearly(room, -record.narrowest, exact.shrinkage)
  margin.best_end_is_safe(room, record.widest, exact.swelling, 1_000_000)
  margin.worst_end_is_safe(room, record.widest, exact.swelling, 1_000_000)
  margin.best_end_is_safe(room, -record.narrowest, exact.shrinkage, 1_000_000)
  margin.worst_end_is_safe(room, -record.narrowest, exact.shrinkage, 1_000_000)
  margin.best_end_is_safe(room, record.narrowing[best], exact.narrowing, 2_000_000)
  margin.worst_end_is_safe(room, record.narrowing[worst], exact.narrowing, 2_000_000)
}
