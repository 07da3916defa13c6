// What a day's highest and lowest estimates say of the exact extremes. Only proofs use this.
import ./extremes { crushes_above }
import ./gauge { Gauge, Share, total }
import ./margin { Margin, down, is_under, up, up_rises }
import ./panel { Hour, Panel, Water, max_hours }
import ./plain
import ./sorption { Moisture }

pub spec fn margin_of(gauged: Gauge) -> Margin {
  opaque

  claim identical(result.doubt, gauged.doubt()) and identical(result.sway, gauged.sway())

  proof gauge.doubt_is_enough(gauged)

  Margin { doubt: gauged.doubt(), sway: gauged.sway() }
}

// The least and the most that the exact swelling can be.
pub spec fn least(room: Margin, estimate: F32) -> Int { down(estimate, room.near()) }
pub spec fn most(room: Margin, estimate: F32) -> Int { up(estimate, room.near()) }

// The most that it can go against its trend in a steady day.
pub spec fn most_drop(room: Margin) -> Int { up(0.0, 2.0 * room.near()) }

pub proof fn bounds_rise(room: Margin, lower: F32, higher: F32) {
  require -4e6 <= lower <= higher <= 4e6
  claim least(room, lower) <= least(room, higher), most(room, lower) <= most(room, higher)

  up_rises(lower, higher, room.near())
}

// The totals of the shares' loads, with each share at the higher or the lower of two waters.
pub spec fn upper_load(gauged: Gauge, a: [Water; 4], b: [Water; 4]) -> Int {
  max(gauged.load(0, a[0]), gauged.load(0, b[0]))
    + max(gauged.load(1, a[1]), gauged.load(1, b[1]))
    + max(gauged.load(2, a[2]), gauged.load(2, b[2]))
    + max(gauged.load(3, a[3]), gauged.load(3, b[3]))
}

pub spec fn whole_load(gauged: Gauge, water: [Water; 4]) -> Int {
  gauged.load(0, water[0])
    + gauged.load(1, water[1])
    + gauged.load(2, water[2])
    + gauged.load(3, water[3])
}

pub spec fn lower_load(gauged: Gauge, a: [Water; 4], b: [Water; 4]) -> Int {
  whole_load(gauged, a) + whole_load(gauged, b) - upper_load(gauged, a, b)
}

// A share's loads at two times, and the floats for them. It's lower at the first time, or else
// higher by no more than `against`.
spec data Pair {
  first: Int,
  second: Int,
  low: F64,
  high: F64,
  at_rest: F64,
  blur: F64,
  sway: F64,
  against: F64,
}

spec fn Pair.is_ordered(self) -> Bool {
  -500_000_000 <= @first <= 500_000_000
    and -500_000_000 <= @second <= 500_000_000
    and @low.abs() <= 250_000.0
    and @high.abs() <= 250_000.0
    and @at_rest.abs() <= 250_000.0
    and 0.0 <= @blur <= 1000.0
    and 0.0 <= @sway <= 240_017.0
    and 0.0 <= @against <= 1e6
    and F64(max(@first, @second)) / 2048.0 <= @high - @at_rest + @slack()
    and F64(min(@first, @second)) / 2048.0 >= @low - @at_rest - @slack()
    and F64(@first) / 2048.0 <= @low - @at_rest + @slack()
}

spec fn Pair.slack(self) -> F64 { @blur + @against + 8.7e-7 * @sway + 1e-5 }

spec fn pair_of(
  gauged: Gauge,
  share: Share,
  low: F32,
  first: Water,
  high: F32,
  second: Water,
  against: F64,
) -> Pair {
  Pair {
    first: gauged.load(share, first),
    second: gauged.load(share, second),
    low: gauged.part(share, low),
    high: gauged.part(share, high),
    at_rest: gauged.at_rest(share),
    blur: gauged.blur_of(share),
    sway: gauged.sway_of(share),
    against,
  }
}

pub spec fn rises_but_for(gauged: Gauge, share: Share, low: F32, high: F32, against: F64) -> Bool {
  0.0 <= against <= 1e6
    and gauged.part(share, low) - gauged.part(share, high)
      <= against + 8.7e-7 * gauged.sway_of(share) + 1e-6
}

proof fn numbers_are_ordered(pair: Pair) {
  require -500_000_000 <= pair.first <= 500_000_000, -500_000_000 <= pair.second <= 500_000_000
  require pair.at_rest.abs() <= 250_000.0,
    0.0 <= pair.blur <= 1000.0,
    0.0 <= pair.sway <= 240_017.0,
    0.0 <= pair.against <= 1e6
  require pair.low.abs() <= 1.004 * pair.sway + 1e-9, pair.high.abs() <= 1.004 * pair.sway + 1e-9
  require (F64(pair.first) / 2048.0 - (pair.low - pair.at_rest)).abs() <= pair.blur + 1e-6
  require (F64(pair.second) / 2048.0 - (pair.high - pair.at_rest)).abs() <= pair.blur + 1e-6
  require pair.low - pair.high <= pair.against + 8.7e-7 * pair.sway + 1e-6
  claim pair.is_ordered() by { cases pair.first <= pair.second }
}

proof fn pair_is_ordered(
  gauged: Gauge,
  share: Share,
  low: F32,
  first: Water,
  high: F32,
  second: Water,
  against: F64,
) {
  require gauged.frame.tracks(low, first, gauged.panel.rates[share])
  require gauged.frame.tracks(high, second, gauged.panel.rates[share])
  require rises_but_for(gauged, share, low, high, against)
  claim pair_of(gauged, share, low, first, high, second, against).is_ordered()

  gauge.part_is_near(gauged, share, low, first)
  gauge.part_is_near(gauged, share, high, second)
  gauge.share_has_its_doubt(gauged, share)
  numbers_are_ordered(pair_of(gauged, share, low, first, high, second, against))
}

// What the shares may move against the trend, in all.
pub spec fn is_slight(against: [F64; 4], sway: F64) -> Bool { total(against) <= 0.08 + 8e-7 * sway }

proof fn pairs_add_up(a: Pair, b: Pair, c: Pair, d: Pair, room: Margin, low: F32, high: F32) {
  spec sway = a.sway + b.sway + c.sway + d.sway
  spec at_rest = a.at_rest + b.at_rest + c.at_rest + d.at_rest
  spec upper = max(a.first, a.second)
    + max(b.first, b.second)
    + max(c.first, c.second)
    + max(d.first, d.second)
  spec lower = min(a.first, a.second)
    + min(b.first, b.second)
    + min(c.first, c.second)
    + min(d.first, d.second)
  spec first = a.first + b.first + c.first + d.first

  require a.is_ordered(), b.is_ordered(), c.is_ordered(), d.is_ordered()
  require identical(room.sway, sway), is_slight([a.against, b.against, c.against, d.against], sway)
  require 0.6085 + (a.blur + b.blur + c.blur + d.blur) + 7.2e-6 * sway <= F64(room.doubt)
  require (F64(low) - (a.low + b.low + c.low + d.low - at_rest - 0.5)).abs() <= 1e-6 * sway + 0.017
  require (F64(high) - (a.high + b.high + c.high + d.high - at_rest - 0.5)).abs()
    <= 1e-6 * sway + 0.017
  require low.abs() <= 4e6, high.abs() <= 4e6

  claim least(room, low) <= lower >> 11, upper >> 11 <= most(room, high)
  claim ((first - lower) >> 11) + 1 <= most_drop(room)

  spec slack = a.slack() + b.slack() + c.slack() + d.slack()
  spec lows = a.low + b.low + c.low + d.low
  spec highs = a.high + b.high + c.high + d.high
  prove slack + 1e-6 * sway + 0.518 <= room.near()
  bounds_add_up(
    [
      max(a.first, a.second),
      max(b.first, b.second),
      max(c.first, c.second),
      max(d.first, d.second),
    ],
    [a.high, b.high, c.high, d.high],
    [a.at_rest, b.at_rest, c.at_rest, d.at_rest],
    [a.slack(), b.slack(), c.slack(), d.slack()],
  )
  bounds_add_up(
    [
      min(a.first, a.second),
      min(b.first, b.second),
      min(c.first, c.second),
      min(d.first, d.second),
    ],
    [a.low, b.low, c.low, d.low],
    [a.at_rest, b.at_rest, c.at_rest, d.at_rest],
    [a.slack(), b.slack(), c.slack(), d.slack()],
  )
  bounds_add_up(
    [a.first, b.first, c.first, d.first],
    [a.low, b.low, c.low, d.low],
    [a.at_rest, b.at_rest, c.at_rest, d.at_rest],
    [a.slack(), b.slack(), c.slack(), d.slack()],
  )
  bound_is_near(upper, high, highs, at_rest, slack, sway, room.near())
  bound_is_near(lower, low, lows, at_rest, slack, sway, room.near())
  bound_is_near(first, low, lows, at_rest, slack, sway, room.near())
  loads_are_within(room, low, high, lower, upper, first)
}

proof fn bounds_add_up(loads: [Int; 4], parts: [F64; 4], rests: [F64; 4], slacks: [F64; 4]) {
  require every i in 0..4 {
    -500_000_000 <= loads[i] <= 500_000_000
      and parts[i].abs() <= 250_000.0
      and rests[i].abs() <= 250_000.0
      and 0.0 <= slacks[i] <= 2e6
  }

  spec load = F64(loads[0] + loads[1] + loads[2] + loads[3]) / 2048.0
  claim if F64(loads[0]) / 2048.0 <= parts[0] - rests[0] + slacks[0]
      and F64(loads[1]) / 2048.0 <= parts[1] - rests[1] + slacks[1]
      and F64(loads[2]) / 2048.0 <= parts[2] - rests[2] + slacks[2]
      and F64(loads[3]) / 2048.0 <= parts[3] - rests[3] + slacks[3] {
    load <= total(parts) - total(rests) + total(slacks) + 1e-6
  }

  claim if F64(loads[0]) / 2048.0 >= parts[0] - rests[0] - slacks[0]
      and F64(loads[1]) / 2048.0 >= parts[1] - rests[1] - slacks[1]
      and F64(loads[2]) / 2048.0 >= parts[2] - rests[2] - slacks[2]
      and F64(loads[3]) / 2048.0 >= parts[3] - rests[3] - slacks[3] {
    load >= total(parts) - total(rests) - total(slacks) - 1e-6
  }
}

proof fn bound_is_near(
  load: Int,
  estimate: F32,
  parts: F64,
  at_rest: F64,
  slack: F64,
  sway: F64,
  near: F64,
) {
  require -2_000_000_000 <= load <= 2_000_000_000,
    estimate.abs() <= 4e6,
    parts.abs() <= 2e6,
    at_rest.abs() <= 2e6
  require 0.0 <= slack <= 1e7, 0.0 <= sway <= 1e6, slack + 1e-6 * sway + 0.518 <= near <= 4000.0
  require (F64(estimate) - (parts - at_rest - 0.5)).abs() <= 1e-6 * sway + 0.017
  claim if F64(load) / 2048.0 <= parts - at_rest + slack + 1e-6 {
    F64(load) / 2048.0 <= F64(estimate) + near - 5e-4
  }

  claim if F64(load) / 2048.0 >= parts - at_rest - slack - 1e-6 {
    F64(load) / 2048.0 >= F64(estimate) + 1.0 - near + 5e-4
  }
}

proof fn loads_are_within(room: Margin, low: F32, high: F32, lower: Int, upper: Int, first: Int) {
  require -2_000_000_000 <= lower <= first <= upper <= 2_000_000_000,
    low.abs() <= 4e6,
    high.abs() <= 4e6
  require F64(upper) / 2048.0 <= F64(high) + room.near() - 5e-4
  require F64(lower) / 2048.0 >= F64(low) + 1.0 - room.near() + 5e-4
  require F64(first) / 2048.0 <= F64(low) + room.near() - 5e-4
  claim least(room, low) <= lower >> 11, upper >> 11 <= most(room, high)
  claim ((first - lower) >> 11) + 1 <= most_drop(room)

  shift_is_near(upper)
  shift_is_near(lower)
  shift_is_near(first - lower)
  is_under(upper >> 11, high, room.near())
  is_under(-(lower >> 11), -low, room.near())
  is_under(((first - lower) >> 11) + 1, 0.0, 2.0 * room.near())
}

proof fn shift_is_near(load: Int) {
  require -4_000_000_000 <= load <= 4_000_000_000
  claim F64(load) / 2048.0 - 1.000_001 <= F64(load >> 11) <= F64(load) / 2048.0 + 1e-6
}

// Between two times, the shares are within the estimates for those times.
pub proof fn loads_are_between(
  gauged: Gauge,
  lows: [F32; 4],
  first: [Water; 4],
  highs: [F32; 4],
  second: [Water; 4],
  against: [F64; 4],
) {
  spec room = margin_of(gauged)
  spec low = gauged.estimate(gauged.sum(lows))
  spec high = gauged.estimate(gauged.sum(highs))

  require gauged.tracks(lows, first),
    gauged.tracks(highs, second),
    is_slight(against, gauged.sway())
  require rises_but_for(gauged, 0, lows[0], highs[0], against[0]),
    rises_but_for(gauged, 1, lows[1], highs[1], against[1])
  require rises_but_for(gauged, 2, lows[2], highs[2], against[2]),
    rises_but_for(gauged, 3, lows[3], highs[3], against[3])

  claim least(room, low) <= lower_load(gauged, first, second) >> 11
  claim upper_load(gauged, first, second) >> 11 <= most(room, high)
  claim ((whole_load(gauged, first) - lower_load(gauged, first, second)) >> 11) + 1
    <= most_drop(room)

  pair_is_ordered(gauged, 0, lows[0], first[0], highs[0], second[0], against[0])
  pair_is_ordered(gauged, 1, lows[1], first[1], highs[1], second[1], against[1])
  pair_is_ordered(gauged, 2, lows[2], first[2], highs[2], second[2], against[2])
  pair_is_ordered(gauged, 3, lows[3], first[3], highs[3], second[3], against[3])
  gauge.estimate_is_near(gauged, lows, first)
  gauge.estimate_is_near(gauged, highs, second)
  gauge.doubt_is_enough(gauged)
  pairs_add_up(
    pair_of(gauged, 0, lows[0], first[0], highs[0], second[0], against[0]),
    pair_of(gauged, 1, lows[1], first[1], highs[1], second[1], against[1]),
    pair_of(gauged, 2, lows[2], first[2], highs[2], second[2], against[2]),
    pair_of(gauged, 3, lows[3], first[3], highs[3], second[3], against[3]),
    room,
    low,
    high,
  )
}

// The heart of it: in every hour, the exact swelling is within the doubt of the estimate.
pub proof fn swelling_is_near(gauged: Gauge, levels: [F32; 4], water: [Water; 4]) {
  spec room = margin_of(gauged)
  spec estimate = gauged.estimate(gauged.sum(levels))

  require gauged.tracks(levels, water)

  claim least(room, estimate) <= plain.swelling(gauged.panel, water) <= most(room, estimate)
  claim room.has_estimate(estimate), gauged.sum(levels).abs() <= 1e20

  // One hour is a span of time in which no share moves.
  prove every share in 0..4 {
    rises_but_for(gauged, share, levels[share], levels[share], 0.0)
  }

  loads_are_between(gauged, levels, water, levels, water, [0.0, 0.0, 0.0, 0.0])
  gauge.estimate_is_near(gauged, levels, water)
}

// The exact extremes at some hour.
pub spec data Peaks { widest: Int, shrinkage: Int, narrowing: Int, crushes_above: Int }

pub spec fn Peaks.crushed(self) -> Int { max(@widest - @crushes_above, 0) }

pub spec fn Peaks.next(self, swelling: Int) -> Peaks {
  widest = max(@widest, swelling)
  narrowing = max(@narrowing, max(widest - @crushes_above, 0) - swelling)
  Peaks { widest, shrinkage: max(@shrinkage, -swelling), narrowing, crushes_above: @crushes_above }
}

pub spec fn peaks(panel: Panel, air: [Moisture], hours: Int) -> Peaks {
  opaque

  claim result.crushes_above == crushes_above(panel)

  outcome = plain.after(panel, air, hours).outcome
  Peaks {
    widest: outcome.most_swelling,
    shrinkage: outcome.most_shrinkage,
    narrowing: extremes.narrowing_after(panel, air, hours),
    crushes_above: crushes_above(panel),
  }
}

pub proof fn peaks_move_on(panel: Panel, air: [Moisture], hour: Hour) {
  require hour < air.size <= max_hours
  claim peaks(panel, air, hour + 1)
    == peaks(panel, air, hour).next(plain.swelling(panel, plain.after(panel, air, hour + 1).water))
}

// The highest and the lowest estimate of some hours.
pub spec data Span { high: F32, low: F32 }

// The extremes have gone at least as far as the span says.
pub spec fn has_reached(room: Margin, before: Peaks, after: Peaks, span: Span) -> Bool {
  room.has_estimate(span.high)
    and room.has_estimate(span.low)
    and span.low <= span.high
    and after.crushes_above == before.crushes_above
    and max(before.widest, least(room, span.high)) <= after.widest
    and max(before.shrinkage, -most(room, span.low)) <= after.shrinkage
    and max(before.narrowing, before.crushed() - most(room, span.low)) <= after.narrowing
}

// And they've gone no further.
pub spec fn is_within(room: Margin, before: Peaks, after: Peaks, span: Span) -> Bool {
  after.widest <= max(before.widest, most(room, span.high))
    and after.shrinkage <= max(before.shrinkage, -least(room, span.low))
    and after.narrowing <= max(before.narrowing, after.crushed() - least(room, span.low))
}

// A day that's taken in one step only has its last hour's estimate, so it leans on the day before.
pub spec fn is_day(room: Margin, before: Peaks, after: Peaks, previous: Span, span: Span) -> Bool {
  opaque
  narrowest =
    max(after.crushed() - least(room, span.low), before.crushed() - least(room, previous.low))
  has_reached(room, before, after, span)
    and after.widest <= max(before.widest, max(most(room, span.high), most(room, previous.high)))
    and after.shrinkage
      <= max(before.shrinkage, -min(least(room, span.low), least(room, previous.low)))
    and after.narrowing
      <= max(max(before.narrowing, narrowest), most_drop(room) - before.crushes_above)
}

pub spec fn are_hours(room: Margin, before: Peaks, after: Peaks, span: Span) -> Bool {
  opaque
  has_reached(room, before, after, span) and is_within(room, before, after, span)
}

pub proof fn hours_make_a_day(
  room: Margin,
  before: Peaks,
  after: Peaks,
  previous: Span,
  span: Span,
) {
  require are_hours(room, before, after, span)
  claim is_day(room, before, after, previous, span)
}

pub proof fn first_hour_is_spanned(room: Margin, before: Peaks, swelling: Int, estimate: F32) {
  require room.has_estimate(estimate), least(room, estimate) <= swelling <= most(room, estimate)
  claim are_hours(room, before, before.next(swelling), Span { high: estimate, low: estimate })
}

pub proof fn next_hour_is_spanned(
  room: Margin,
  before: Peaks,
  now: Peaks,
  span: Span,
  swelling: Int,
  estimate: F32,
  wider: Span,
) {
  require are_hours(room, before, now, span)
  require room.has_estimate(estimate), least(room, estimate) <= swelling <= most(room, estimate)
  require identical(wider.high, span.high) and estimate <= span.high
    or identical(wider.high, estimate) and span.high <= estimate
  require identical(wider.low, span.low) and span.low <= estimate
    or identical(wider.low, estimate) and estimate <= span.low
  claim are_hours(room, before, now.next(swelling), wider)

  unfold are_hours(room, before, now, span)
  bounds_rise(room, span.high, wider.high)
  bounds_rise(room, estimate, wider.high)
  bounds_rise(room, wider.low, span.low)
  bounds_rise(room, wider.low, estimate)
  unfold are_hours(room, before, now.next(swelling), wider)
}
