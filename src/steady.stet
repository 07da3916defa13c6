// Why a day of steady air can be taken in one step, once all of a panel's shares move one way. Only
// proofs use this.
import ./estimates { larger, smaller, wobble }
import ./gauge { Gauge, Share, total }
import ./pace { a_day_later, centered, closes, closes_on, kept, moisture, soaked }
import ./panel { Water, max_hours }
import ./plain
import ./sorption { Moisture }
import ./swing {
  Peaks, Span, bounds_rise, is_slight, least, lower_load, margin_of, most, peaks, rises_but_for,
  upper_load, whole_load,
}
import ./weather { day_hours }

spec fn positive(number: F64) -> F64 {
  if number > 0.0 { number } else { 0.0 }
}

// How far a share's moisture is above the air, or below it.
spec fn lead(gauged: Gauge, share: Share, level: F32, air: Moisture) -> F64 {
  moisture(level, gauged.panel.rates[share]) - gauged.frame.place(air)
}

// The same as a strain, and 0 if it's on the other side.
spec fn room_to_fall(gauged: Gauge, share: Share, level: F32, air: Moisture) -> F64 {
  opaque
  F64(gauged.gain(share)) * positive(lead(gauged, share, level, air))
}

spec fn room_to_rise(gauged: Gauge, share: Share, level: F32, air: Moisture) -> F64 {
  opaque
  F64(gauged.gain(share)) * positive(-lead(gauged, share, level, air))
}

spec fn rooms_to_fall(gauged: Gauge, levels: [F32; 4], air: Moisture) -> [F64; 4] {
  [
    room_to_fall(gauged, 0, levels[0], air),
    room_to_fall(gauged, 1, levels[1], air),
    room_to_fall(gauged, 2, levels[2], air),
    room_to_fall(gauged, 3, levels[3], air),
  ]
}

spec fn rooms_to_rise(gauged: Gauge, levels: [F32; 4], air: Moisture) -> [F64; 4] {
  [
    room_to_rise(gauged, 0, levels[0], air),
    room_to_rise(gauged, 1, levels[1], air),
    room_to_rise(gauged, 2, levels[2], air),
    room_to_rise(gauged, 3, levels[3], air),
  ]
}

pub spec fn is_one_way(gauged: Gauge, levels: [F32; 4], air: Moisture) -> Bool {
  opaque
  is_slight(rooms_to_fall(gauged, levels, air), gauged.sway())
    or is_slight(rooms_to_rise(gauged, levels, air), gauged.sway())
}

// What the lanes work out to test that.
pub spec fn excess(gauged: Gauge, share: Share, level: F32, air: Moisture) -> F32 {
  opaque
  (level - centered(air, gauged.frame.middle) * pace.of(gauged.panel.rates[share]).lag)
    * gauged.weight(share)
}

pub spec fn added(parts: [F32; 4]) -> F32 { 0.0 + parts[0] + parts[1] + parts[2] + parts[3] }

spec fn above(gauged: Gauge, levels: [F32; 4], air: Moisture) -> [F32; 4] {
  [
    larger(excess(gauged, 0, levels[0], air), 0.0),
    larger(excess(gauged, 1, levels[1], air), 0.0),
    larger(excess(gauged, 2, levels[2], air), 0.0),
    larger(excess(gauged, 3, levels[3], air), 0.0),
  ]
}

spec fn below(gauged: Gauge, levels: [F32; 4], air: Moisture) -> [F32; 4] {
  [
    larger(-excess(gauged, 0, levels[0], air), 0.0),
    larger(-excess(gauged, 1, levels[1], air), 0.0),
    larger(-excess(gauged, 2, levels[2], air), 0.0),
    larger(-excess(gauged, 3, levels[3], air), 0.0),
  ]
}

pub spec fn is_torn(gauged: Gauge, levels: [F32; 4], air: Moisture) -> Bool {
  smaller(added(above(gauged, levels, air)), added(below(gauged, levels, air))) * gauged.scale()
    > wobble
}

proof fn settled_level_is_near(air: F32, lag: F32, closed: F64, reach: F64) {
  require 1.0 <= lag <= 65_536.0, 1.5e-5 <= closed <= 1.0, (F64(lag) * closed - 1.0).abs() <= 6e-8
  require 64.0 <= reach <= 30_002.0, F64(air).abs() <= reach
  claim (F64(air * lag) * closed - F64(air)).abs() <= 1.21e-7 * reach by { cases air >= 0.0 }
}

proof fn gap_rounds(level: F32, settled: F32, closed: F64) {
  require level.abs() <= 4e9, settled.abs() <= 4e9, 1.5e-5 <= closed <= 1.0
  require (F64(level) * closed).abs() <= 31_000.0, (F64(settled) * closed).abs() <= 31_000.0
  claim gauge.is_rounded(
    F64(level - settled) * closed,
    F64(level) * closed - F64(settled) * closed,
  ) by {
    cases level - settled >= 0.0
    cases level >= 0.0
    cases settled >= 0.0
  }
}

proof fn gap_regroups(gap: F64, amount: F64, settled: F64, air: F64, reach: F64) {
  require 64.0 <= reach <= 30_002.0, air.abs() <= reach, amount.abs() <= 1.004 * reach
  require (settled - air).abs() <= 1.21e-7 * reach, gauge.is_rounded(gap, amount - settled)
  claim (gap - (amount - air)).abs() <= 2.8e-7 * reach, gap.abs() <= 1.004 * (2.0 * reach)

  gauge.rounds_within(gap, amount - settled, 2.005 * reach)
}

proof fn weighing_rounds(gap: F32, weight: F32, scale: F64) {
  require gap.abs() <= 1e10,
    0.0 <= weight <= 1e13,
    9e-13 <= scale <= 8.001,
    (F64(gap) * (F64(weight) * scale)).abs() <= 1e6
  claim gauge.is_rounded(F64(gap * weight) * scale, F64(gap) * (F64(weight) * scale)) by {
    cases gap >= 0.0
  }
}

proof fn excess_regroups(got: F64, weighed: F64, gain: F64, gap: F64, wanted: F64, reach: F64) {
  require 64.0 <= reach <= 30_002.0,
    0.0 <= gain <= 8.0,
    gap.abs() <= 1.004 * (2.0 * reach),
    (gap - wanted).abs() <= 2.8e-7 * reach
  require (weighed - gain * gap).abs() <= 1.4e-7 * (gain * (2.0 * reach)) + 0.004
  claim weighed.abs() <= 1e6
  claim if gauge.is_rounded(got, weighed) {
    (got - gain * wanted).abs() <= 7e-7 * (gain * reach) + 0.0041
  }

  prove (gain * gap).abs() <= 2.009 * (gain * reach) + 1e-6 by { cases gap >= 0.0 }
  prove (gain * gap - gain * wanted).abs() <= 2.8e-7 * (gain * reach) + 1e-6

  if gauge.is_rounded(got, weighed) {
    gauge.rounds_within(got, weighed, 2.01 * (gain * reach) + 1.0)
  }
}

// One side's part of the lanes' test, which is nearly as large as the real room on that side.
spec fn covers(part: F32, scale: F32, room: F64, sway: F64) -> Bool {
  0.0 <= part <= 1e24
    and 0.0 <= sway <= 240_017.0
    and 0.0 <= room <= 1e6
    and room <= F64(part) * F64(scale) + 7e-7 * sway + 0.0042
}

proof fn sides_are_covered(got: F32, scale: F32, gain: F64, wanted: F64, sway: F64) {
  require got.abs() <= 1e24,
    9e-13 <= scale <= 8.001,
    0.0 <= gain <= 8.0,
    wanted.abs() <= 70_000.0,
    0.0 <= sway <= 240_017.0
  require (F64(got) * F64(scale)).abs() <= 1e7,
    (F64(got) * F64(scale) - gain * wanted).abs() <= 7e-7 * sway + 0.0041
  claim covers(larger(got, 0.0), scale, gain * positive(wanted), sway)

  claim covers(larger(-got, 0.0), scale, gain * positive(-wanted), sway)
}

proof fn excess_is_near(gauged: Gauge, share: Share, level: F32, water: Water, air: Moisture) {
  require gauged.frame.tracks(level, water, gauged.panel.rates[share]), gauged.frame.has(air)

  spec got = excess(gauged, share, level, air)
  claim covers(
    larger(got, 0.0),
    gauged.scale(),
    room_to_fall(gauged, share, level, air),
    gauged.sway_of(share),
  )
  claim covers(
    larger(-got, 0.0),
    gauged.scale(),
    room_to_rise(gauged, share, level, air),
    gauged.sway_of(share),
  )

  spec rate = gauged.panel.rates[share]
  spec (reach, gain) = (F64(gauged.frame.reach), F64(gauged.gain(share)))
  spec settled = centered(air, gauged.frame.middle) * pace.of(rate).lag
  spec gap = F64(level - settled) * closes(rate)
  spec wanted = lead(gauged, share, level, air)
  prove (level - settled).abs() <= 1e10
      and (gap - wanted).abs() <= 2.8e-7 * reach
      and gap.abs() <= 1.004 * (2.0 * reach) by {
    pace.every_pace_is_accurate(rate)
    pace.centering_is_exact(gauged.frame, air)
    pace.level_is_near(gauged.frame, level, water, rate)
    settled_level_is_near(
      centered(air, gauged.frame.middle),
      pace.of(rate).lag,
      closes(rate),
      reach,
    )
    gap_rounds(level, settled, closes(rate))
    gap_regroups(
      gap,
      moisture(level, rate),
      F64(settled) * closes(rate),
      gauged.frame.place(air),
      reach,
    )
  }

  gauge.gain_is_exact(gauged, share)
  gauge.factors_are_near(gauged, share)
  gauge.weighs_nearly(F64(level - settled), gauged.factor(share), gain, closes(rate), 2.0 * reach)
  unfold excess(gauged, share, level, air)
  excess_regroups(
    F64(got) * F64(gauged.scale()),
    F64(level - settled) * gauged.factor(share),
    gain,
    gap,
    wanted,
    reach,
  )
  weighing_rounds(level - settled, gauged.weight(share), F64(gauged.scale()))
  unfold gauged.sway_of(share)
  sides_are_covered(got, gauged.scale(), gain, wanted, gauged.sway_of(share))
  unfold room_to_fall(gauged, share, level, air)
  unfold room_to_rise(gauged, share, level, air)
}

proof fn small_sum_is_slight(parts: [F32; 4], scale: F32, rooms: [F64; 4], sways: [F64; 4]) {
  require 9e-13 <= scale <= 8.001
  require covers(parts[0], scale, rooms[0], sways[0]), covers(parts[1], scale, rooms[1], sways[1])
  require covers(parts[2], scale, rooms[2], sways[2]), covers(parts[3], scale, rooms[3], sways[3])
  claim added(parts) * scale > wobble or is_slight(rooms, total(sways))
}

pub proof fn test_is_enough(gauged: Gauge, levels: [F32; 4], water: [Water; 4], air: Moisture) {
  require gauged.tracks(levels, water), gauged.frame.has(air), not is_torn(gauged, levels, air)
  claim is_one_way(gauged, levels, air)

  spec sways = [gauged.sway_of(0), gauged.sway_of(1), gauged.sway_of(2), gauged.sway_of(3)]
  excess_is_near(gauged, 0, levels[0], water[0], air)
  excess_is_near(gauged, 1, levels[1], water[1], air)
  excess_is_near(gauged, 2, levels[2], water[2], air)
  excess_is_near(gauged, 3, levels[3], water[3], air)
  small_sum_is_slight(
    above(gauged, levels, air),
    gauged.scale(),
    rooms_to_fall(gauged, levels, air),
    sways,
  )
  small_sum_is_slight(
    below(gauged, levels, air),
    gauged.scale(),
    rooms_to_rise(gauged, levels, air),
    sways,
  )
}

// Rounding can carry a level past the air, but in a day it never moves back by more than a few
// roundings, beyond the room that it had at the test.
spec fn is_pulled_within(lead_now: F64, left: F64, fall: F64, rise: F64, reach: F64) -> Bool {
  lead_now * (1.0 - left) <= fall + 4.5e-7 * reach
    and -lead_now * (1.0 - left) <= rise + 4.5e-7 * reach
}

spec fn is_settling(gauged: Gauge, share: Share, tested: F32, level: F32, air: Moisture) -> Bool {
  opaque
  at_test = lead(gauged, share, tested, air)
  at_test.abs() <= 70_000.0
    and is_pulled_within(
      lead(gauged, share, level, air),
      kept(gauged.panel.rates[share], day_hours),
      positive(at_test),
      positive(-at_test),
      F64(gauged.frame.reach),
    )
}

pub spec fn are_settling(gauged: Gauge, tested: [F32; 4], levels: [F32; 4], air: Moisture) -> Bool {
  is_one_way(gauged, tested, air)
    and is_settling(gauged, 0, tested[0], levels[0], air)
    and is_settling(gauged, 1, tested[1], levels[1], air)
    and is_settling(gauged, 2, tested[2], levels[2], air)
    and is_settling(gauged, 3, tested[3], levels[3], air)
}

proof fn share_starts_settling(
  gauged: Gauge,
  share: Share,
  level: F32,
  water: Water,
  air: Moisture,
) {
  require gauged.frame.tracks(level, water, gauged.panel.rates[share])
  claim is_settling(gauged, share, level, level, air)

  pace.level_is_near(gauged.frame, level, water, gauged.panel.rates[share])
}

pub proof fn starts_settling(gauged: Gauge, levels: [F32; 4], water: [Water; 4], air: Moisture) {
  require gauged.tracks(levels, water), gauged.frame.has(air), not is_torn(gauged, levels, air)
  claim are_settling(gauged, levels, levels, air)

  test_is_enough(gauged, levels, water, air)
  share_starts_settling(gauged, 0, levels[0], water[0], air)
}

proof fn pull_stays_within(
  air: F64,
  before: F64,
  after: F64,
  left: F64,
  fall: F64,
  rise: F64,
  reach: F64,
) {
  require 64.0 <= reach <= 30_002.0,
    air.abs() <= 31_000.0,
    before.abs() <= 31_000.0,
    after.abs() <= 31_000.0
  require 0.0 <= left <= 0.9999, 0.0 <= fall <= 70_000.0, 0.0 <= rise <= 70_000.0
  require is_pulled_within(before - air, left, fall, rise, reach),
    closes_on(air, before, after, left, 4e-7 * reach)
  claim is_pulled_within(after - air, left, fall, rise, reach)
  claim before - after <= fall + 8.6e-7 * reach, after - before <= rise + 8.6e-7 * reach
}

proof fn gain_scales_a_move(gain: F64, from: F64, to: F64, room: F64, reach: F64) {
  require 0.0 <= gain <= 8.0,
    from.abs() <= 31_000.0,
    to.abs() <= 31_000.0,
    0.0 <= room <= 70_000.0,
    64.0 <= reach <= 30_002.0
  require from - to <= room + 8.6e-7 * reach
  claim gain * from - gain * to <= gain * room + 8.7e-7 * (gain * reach) + 1e-6,
    0.0 <= gain * room <= 1e6
}

spec fn level_a_day_later(gauged: Gauge, share: Share, level: F32, air: Moisture) -> F32 {
  a_day_later(level, centered(air, gauged.frame.middle), gauged.panel.rates[share])
}

pub spec fn levels_a_day_later(gauged: Gauge, levels: [F32; 4], air: Moisture) -> [F32; 4] {
  [
    level_a_day_later(gauged, 0, levels[0], air),
    level_a_day_later(gauged, 1, levels[1], air),
    level_a_day_later(gauged, 2, levels[2], air),
    level_a_day_later(gauged, 3, levels[3], air),
  ]
}

proof fn share_keeps_settling(
  gauged: Gauge,
  share: Share,
  tested: F32,
  level: F32,
  water: Water,
  air: Moisture,
) {
  spec rate = gauged.panel.rates[share]
  spec next = level_a_day_later(gauged, share, level, air)

  require gauged.frame.tracks(level, water, rate),
    gauged.frame.has(air),
    is_settling(gauged, share, tested, level, air)

  claim gauged.frame.tracks(next, soaked(water, air, rate, day_hours), rate)
  claim is_settling(gauged, share, tested, next, air)
  claim rises_but_for(gauged, share, level, next, room_to_fall(gauged, share, tested, air))
  claim rises_but_for(gauged, share, next, level, room_to_rise(gauged, share, tested, air))

  spec at_test = lead(gauged, share, tested, air)
  spec (reach, gain) = (F64(gauged.frame.reach), F64(gauged.gain(share)))
  pace.tracks_for_a_day(gauged.frame, level, water, air, rate)
  pace.day_is_nearly_linear(gauged.frame, level, water, air, rate)
  pace.level_is_near(gauged.frame, level, water, rate)
  pace.level_is_near(gauged.frame, next, soaked(water, air, rate, day_hours), rate)
  prove kept(rate, day_hours) <= 0.9999 by { pace.every_pace_is_accurate(rate) }
  gauge.gain_is_exact(gauged, share)
  unfold is_settling(gauged, share, tested, level, air)
  pull_stays_within(
    gauged.frame.place(air),
    moisture(level, rate),
    moisture(next, rate),
    kept(rate, day_hours),
    positive(at_test),
    positive(-at_test),
    reach,
  )
  gain_scales_a_move(gain, moisture(level, rate), moisture(next, rate), positive(at_test), reach)
  gain_scales_a_move(gain, moisture(next, rate), moisture(level, rate), positive(-at_test), reach)
  unfold is_settling(gauged, share, tested, next, air)
  unfold gauged.part(share, level)
  unfold gauged.part(share, next)
  unfold gauged.sway_of(share)
  unfold room_to_fall(gauged, share, tested, air)
  unfold room_to_rise(gauged, share, tested, air)
}

pub spec fn is_steady(log: [Moisture], from: Int, to: Int, air: Moisture) -> Bool {
  0 <= from <= to <= log.size <= max_hours and every hour in from..to { log[hour] == air }
}

proof fn shares_soak(
  gauged: Gauge,
  log: [Moisture],
  from: Size,
  hours: Size,
  air: Moisture,
  share: Share,
) {
  require is_steady(log, from, from + hours, air)
  claim plain.after(gauged.panel, log, from + hours).water[share] == soaked(
    plain.after(gauged.panel, log, from).water[share],
    air,
    gauged.panel.rates[share],
    hours,
  )

  if hours > 0 { shares_soak(gauged, log, from, hours - 1, air, share) }
}

// An exact share never turns back in steady air.
proof fn load_moves_on(
  gauged: Gauge,
  log: [Moisture],
  from: Size,
  hours: Size,
  air: Moisture,
  share: Share,
) {
  require is_steady(log, from, from + hours + 1, air)

  spec first = gauged.load(share, plain.after(gauged.panel, log, from).water[share])
  spec now = gauged.load(share, plain.after(gauged.panel, log, from + hours).water[share])
  spec next = gauged.load(share, plain.after(gauged.panel, log, from + hours + 1).water[share])
  claim first <= now <= next or next <= now <= first

  spec water = plain.after(gauged.panel, log, from).water[share]
  spec rate = gauged.panel.rates[share]
  shares_soak(gauged, log, from, hours, air, share)
  shares_soak(gauged, log, from, hours + 1, air, share)
  prove soaked(water, air, rate, hours + 1) == soaked(soaked(water, air, rate, hours), air, rate, 1)
}

// The extremes after some steady hours, in which the swelling was from `low` to `high`, and never
// fell by more than `drop`.
spec fn is_bounded(before: Peaks, after: Peaks, low: Int, high: Int, drop: Int) -> Bool {
  after.crushes_above == before.crushes_above
    and before.widest <= after.widest <= max(before.widest, high)
    and before.shrinkage <= after.shrinkage <= max(before.shrinkage, -low)
    and before.narrowing <= after.narrowing <= max(before.narrowing, after.crushed() - low)
    and after.narrowing
      <= max(max(before.narrowing, before.crushed() - low), drop - before.crushes_above)
}

proof fn stays_bounded(
  before: Peaks,
  now: Peaks,
  first: Int,
  lower: Int,
  upper: Int,
  next: Int,
  next_lower: Int,
  next_upper: Int,
) {
  require is_bounded(before, now, lower >> 11, upper >> 11, ((first - lower) >> 11) + 1)
  require next_lower <= lower,
    upper <= next_upper,
    next_lower <= next <= next_upper,
    next_lower + next_upper == first + next
  claim is_bounded(
    before,
    now.next(next >> 11),
    next_lower >> 11,
    next_upper >> 11,
    ((first - next_lower) >> 11) + 1,
  )
}

proof fn steady_hours_are_bounded(
  gauged: Gauge,
  log: [Moisture],
  from: Size,
  hours: Size,
  air: Moisture,
) {
  require is_steady(log, from, from + hours, air)

  spec panel = gauged.panel
  spec first = plain.after(panel, log, from).water
  spec last = plain.after(panel, log, from + hours).water
  spec lower = lower_load(gauged, first, last)
  claim is_bounded(
    peaks(panel, log, from),
    peaks(panel, log, from + hours),
    lower >> 11,
    upper_load(gauged, first, last) >> 11,
    ((whole_load(gauged, first) - lower) >> 11) + 1,
  )

  if hours > 0 {
    spec earlier = plain.after(panel, log, from + hours - 1).water
    steady_hours_are_bounded(gauged, log, from, hours - 1, air)
    load_moves_on(gauged, log, from, hours - 1, air, 0)
    load_moves_on(gauged, log, from, hours - 1, air, 1)
    load_moves_on(gauged, log, from, hours - 1, air, 2)
    load_moves_on(gauged, log, from, hours - 1, air, 3)
    swing.peaks_move_on(panel, log, from + hours - 1)
    stays_bounded(
      peaks(panel, log, from),
      peaks(panel, log, from + hours - 1),
      whole_load(gauged, first),
      lower_load(gauged, first, earlier),
      upper_load(gauged, first, earlier),
      whole_load(gauged, last),
      lower,
      upper_load(gauged, first, last),
    )
  }
}

proof fn bounds_make_a_day(
  gauged: Gauge,
  before: Peaks,
  earlier: Peaks,
  swelling: Int,
  previous: Span,
  first: F32,
  last: F32,
  low: Int,
  high: Int,
  drop: Int,
) {
  spec room = margin_of(gauged)
  spec after = earlier.next(swelling)

  require is_bounded(before, after, low, high, drop),
    -4e6 <= previous.low <= first <= previous.high <= 4e6
  require room.has_estimate(last), least(room, last) <= swelling <= most(room, last)
  require least(room, first) <= low and high <= most(room, last) and drop <= swing.most_drop(room)
    or least(room, last) <= low and high <= most(room, first)

  claim swing.is_day(room, before, after, previous, Span { high: last, low: last })

  bounds_rise(room, previous.low, first)
}

// `previous` is the span of the day before, which ended with these levels.
pub proof fn day_in_one_step(
  gauged: Gauge,
  log: [Moisture],
  from: Size,
  air: Moisture,
  tested: [F32; 4],
  levels: [F32; 4],
  previous: Span,
) {
  spec panel = gauged.panel
  spec next = levels_a_day_later(gauged, levels, air)
  spec estimate = gauged.estimate(gauged.sum(next))

  require is_steady(log, from, from + day_hours, air), gauged.frame.has(air)
  require gauged.tracks(levels, plain.after(panel, log, from).water),
    are_settling(gauged, tested, levels, air)
  require -4e6 <= previous.low <= gauged.estimate(gauged.sum(levels)) <= previous.high <= 4e6

  claim gauged.tracks(next, plain.after(panel, log, from + day_hours).water),
    are_settling(gauged, tested, next, air)
  claim swing.is_day(
    margin_of(gauged),
    peaks(panel, log, from),
    peaks(panel, log, from + day_hours),
    previous,
    Span { high: estimate, low: estimate },
  )
  claim margin_of(gauged).has_estimate(estimate)

  spec first = plain.after(panel, log, from).water
  spec last = plain.after(panel, log, from + day_hours).water
  spec lower = lower_load(gauged, first, last)
  shares_soak(gauged, log, from, day_hours, air, 0)
  shares_soak(gauged, log, from, day_hours, air, 1)
  shares_soak(gauged, log, from, day_hours, air, 2)
  shares_soak(gauged, log, from, day_hours, air, 3)
  share_keeps_settling(gauged, 0, tested[0], levels[0], first[0], air)
  share_keeps_settling(gauged, 1, tested[1], levels[1], first[1], air)
  share_keeps_settling(gauged, 2, tested[2], levels[2], first[2], air)
  share_keeps_settling(gauged, 3, tested[3], levels[3], first[3], air)
  if is_slight(rooms_to_fall(gauged, tested, air), gauged.sway()) {
    swing.loads_are_between(gauged, levels, first, next, last, rooms_to_fall(gauged, tested, air))
  } else {
    swing.loads_are_between(gauged, next, last, levels, first, rooms_to_rise(gauged, tested, air))
  }

  swing.swelling_is_near(gauged, next, last)
  swing.peaks_move_on(panel, log, from + day_hours - 1)
  steady_hours_are_bounded(gauged, log, from, day_hours, air)
  bounds_make_a_day(
    gauged,
    peaks(panel, log, from),
    peaks(panel, log, from + day_hours - 1),
    plain.swelling(panel, last),
    previous,
    gauged.estimate(gauged.sum(levels)),
    estimate,
    lower >> 11,
    upper_load(gauged, first, last) >> 11,
    ((whole_load(gauged, first) - lower) >> 11) + 1,
  )
}
