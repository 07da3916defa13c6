// How far the swelling that's worked out from four levels can be from the exact one. Only proofs
// use this. It restates a lane's numbers, and estimates.stet proves that its own are the same.
import ./estimates { doubt_of_share, larger, least_doubt, rounding, wobble }
import ./pace { Frame, centered, closes, moisture }
import ./panel { Panel, Water }

pub type Share = Int where 0 <= it < 4

// One panel, in the frame of one log.
pub spec data Gauge { panel: Panel, frame: Frame } where frame.has(panel.start)

pub spec fn Gauge.gain(self, share: Share) -> F32 { F32(@panel.gains[share]) / 2048.0 }
pub spec fn Gauge.start(self) -> F32 { centered(@panel.start, @frame.middle) }

pub spec fn Gauge.scale(self) -> F32 {
  opaque

  claim 9e-13 <= result <= 8.001 by {
    pace.every_pace_is_accurate(@panel.rates[0])
    pace.small_numbers_are_exact(@panel.gains[0])
  }

  larger(@gain(0), rounding) * pace.of(@panel.rates[0]).rate
}

pub spec fn Gauge.weight(self, share: Share) -> F32 {
  opaque

  claim 0.0 <= result <= 1e13 by {
    pace.every_pace_is_accurate(@panel.rates[share])
    pace.small_numbers_are_exact(@panel.gains[share])
  }

  @gain(share) * pace.of(@panel.rates[share]).rate / @scale()
}

spec fn Gauge.taken(self, share: Share) -> F32 {
  opaque
  @gain(share) * @start()
}

pub spec fn Gauge.offset(self) -> F32 {
  opaque
  -0.5 - @taken(0) - @taken(1) - @taken(2) - @taken(3)
}

pub spec fn Gauge.doubt_of(self, share: Share) -> F32 {
  opaque
  doubt_of_share(@gain(share), pace.of(@panel.rates[share]).lag, F32(@frame.reach))
}

pub spec fn Gauge.doubt(self) -> F32 {
  opaque
  least_doubt + @doubt_of(0) + @doubt_of(1) + @doubt_of(2) + @doubt_of(3)
}

spec fn Gauge.add(self, share: Share, level: F32, sum: F32) -> F32 {
  opaque
  level.mul_add(@weight(share), sum)
}

pub spec fn Gauge.sum(self, levels: [F32; 4]) -> F32 {
  opaque
  @add(3, levels[3], @add(2, levels[2], @add(1, levels[1], levels[0])))
}

pub spec fn Gauge.estimate(self, sum: F32) -> F32 {
  opaque
  sum.mul_add(@scale(), @offset())
}

// The rest are the strains that the floats stand for.

// The most that a share can move the panel from its width in the middle of the log's range.
pub spec fn Gauge.sway_of(self, share: Share) -> F64 {
  opaque

  claim 0.0 <= result <= 240_017.0 by { pace.small_numbers_are_exact(@panel.gains[share]) }

  F64(@gain(share)) * F64(@frame.reach)
}

pub spec fn Gauge.sway(self) -> F64 { @sway_of(0) + @sway_of(1) + @sway_of(2) + @sway_of(3) }

pub spec fn Gauge.part(self, share: Share, level: F32) -> F64 {
  opaque
  F64(@gain(share)) * moisture(level, @panel.rates[share])
}

pub spec fn Gauge.at_rest(self, share: Share) -> F64 {
  opaque

  claim result.abs() <= 250_000.0 by { pace.small_numbers_are_exact(@panel.gains[share]) }

  F64(@gain(share)) * F64(@start())
}

// How far a share's part can be from the exact one.
pub spec fn Gauge.blur_of(self, share: Share) -> F64 {
  opaque
  F64(@gain(share)) * (@frame.slip(@panel.rates[share]) + 0.500_002)
}

pub spec fn Gauge.blur(self) -> F64 { @blur_of(0) + @blur_of(1) + @blur_of(2) + @blur_of(3) }

pub spec fn Gauge.scaled(self, sum: F32) -> F64 {
  opaque
  F64(sum) * F64(@scale())
}

// A share's part of the exact swelling, times 2048.
pub spec fn Gauge.load(self, share: Share, water: Water) -> Int {
  @panel.gains[share] * (water / 65_536 - @panel.start)
}

pub spec fn Gauge.tracks(self, levels: [F32; 4], water: [Water; 4]) -> Bool {
  @frame.tracks(levels[0], water[0], @panel.rates[0])
    and @frame.tracks(levels[1], water[1], @panel.rates[1])
    and @frame.tracks(levels[2], water[2], @panel.rates[2])
    and @frame.tracks(levels[3], water[3], @panel.rates[3])
}

pub proof fn gain_is_exact(gauge: Gauge, share: Share) {
  claim F64(gauge.gain(share)) == F64(gauge.panel.gains[share]) / 2048.0
  claim 0.0 <= gauge.gain(share) <= 8.0

  pace.small_numbers_are_exact(gauge.panel.gains[share])
}

proof fn product_is_within(gain: F64, amount: F64, reach: F64) {
  require 0.0 <= gain <= 8.0, amount.abs() <= 1.004 * reach, 0.0 <= reach <= 30_002.0
  claim (gain * amount).abs() <= 1.004 * (gain * reach) + 1e-9
}

proof fn rest_is_within(gauge: Gauge, share: Share) {
  claim gauge.at_rest(share).abs() <= 1.004 * gauge.sway_of(share) + 1e-9

  product_is_within(F64(gauge.gain(share)), F64(gauge.start()), F64(gauge.frame.reach))
}

proof fn load_regroups(
  gain: i32,
  exact_gain: F64,
  whole: i32,
  start: i32,
  middle: i32,
  amount: F64,
  start_place: F64,
  error: F64,
) {
  require 0 <= gain <= 16_384, exact_gain == F64(gain) / 2048.0, 0.0 <= error <= 200.0
  require 0 <= whole <= 30_000, 0 <= start <= 30_000, 0 <= middle <= 30_000
  require start_place == F64(start - middle) - 0.5,
    (amount - (F64(whole - middle) - 0.5)).abs() <= error
  claim (
    F64(gain * (whole - start)) / 2048.0 - (exact_gain * amount - exact_gain * start_place)
  ).abs() <= exact_gain * error + 1e-6

  spec moved = F64(whole - start)
  prove (F64(gain * (whole - start)) / 2048.0 - exact_gain * moved).abs() <= 1e-8
  prove (moved - (amount - start_place)).abs() <= error + 1e-9
  prove (exact_gain * moved - exact_gain * (amount - start_place)).abs()
    <= exact_gain * error + 1e-7
}

pub proof fn part_is_near(gauge: Gauge, share: Share, level: F32, water: Water) {
  require gauge.frame.tracks(level, water, gauge.panel.rates[share])

  spec moved = gauge.part(share, level) - gauge.at_rest(share)
  claim (F64(gauge.load(share, water)) / 2048.0 - moved).abs() <= gauge.blur_of(share) + 1e-6
  claim gauge.part(share, level).abs() <= 1.004 * gauge.sway_of(share) + 1e-9
  claim gauge.at_rest(share).abs() <= 1.004 * gauge.sway_of(share) + 1e-9

  spec rate = gauge.panel.rates[share]
  spec error = gauge.frame.slip(rate) + 0.500_002
  gain_is_exact(gauge, share)
  pace.level_is_near(gauge.frame, level, water, rate)
  pace.centering_is_exact(gauge.frame, gauge.panel.start)
  product_is_within(F64(gauge.gain(share)), moisture(level, rate), F64(gauge.frame.reach))
  rest_is_within(gauge, share)
  load_regroups(
    gauge.panel.gains[share],
    F64(gauge.gain(share)),
    water / 65_536,
    gauge.panel.start,
    gauge.frame.middle,
    moisture(level, rate),
    F64(gauge.start()),
    error,
  )
}

// What a level is multiplied by, in all. The first share's weight is taken to be 1.
pub spec fn Gauge.factor(self, share: Share) -> F64 { F64(@weight(share)) * F64(@scale()) }

pub spec fn is_factor(factor: F64, gain: F64, closed: F64) -> Bool {
  (factor - gain * closed).abs() <= 1.3e-7 * (gain * closed) + 6.1e-8 * closed
}

proof fn weight_rounds_little(gain: F32, rate: F32, scale: F32, closed: F64) {
  require 0.0 <= gain <= 8.0, F64(rate) == closed, 1.5e-5 <= closed <= 1.0, 9e-13 <= scale <= 8.001
  claim is_factor(F64(gain * rate / scale) * F64(scale), F64(gain), closed)
}

proof fn scale_rounds_little(gain: F32, rate: F32, closed: F64) {
  require 0.0 <= gain <= 8.0, F64(rate) == closed, 1.5e-5 <= closed <= 1.0
  claim is_factor(F64(larger(gain, rounding) * rate), F64(gain), closed)
}

pub proof fn factors_are_near(gauge: Gauge, share: Share) {
  spec closed = closes(gauge.panel.rates[share])
  claim is_factor(gauge.factor(share), F64(gauge.gain(share)), closed)
  claim if share == 0 {
    is_factor(F64(gauge.scale()), F64(gauge.gain(share)), closed)
  }

  spec rate = pace.of(gauge.panel.rates[share]).rate
  pace.every_pace_is_accurate(gauge.panel.rates[share])
  weight_rounds_little(gauge.gain(share), rate, gauge.scale(), closed)
  scale_rounds_little(gauge.gain(share), rate, closed)
}

pub proof fn weighs_nearly(level: F64, factor: F64, gain: F64, closed: F64, reach: F64) {
  require level.abs() <= 1e10, 0.0 <= gain <= 8.0, 1.5e-5 <= closed <= 1.0, 0.0 <= reach <= 61_000.0
  require is_factor(factor, gain, closed), (level * closed).abs() <= 1.004 * reach
  claim (level * factor - gain * (level * closed)).abs() <= 1.4e-7 * (gain * reach) + 0.004 by {
    cases level >= 0.0
  }
}

proof fn term_is_near(gauge: Gauge, share: Share, level: F32, water: Water, factor: F64) {
  require gauge.frame.tracks(level, water, gauge.panel.rates[share])
  require is_factor(factor, F64(gauge.gain(share)), closes(gauge.panel.rates[share]))
  claim level.abs() <= 4e9
  claim (F64(level) * factor - gauge.part(share, level)).abs()
    <= 1.4e-7 * gauge.sway_of(share) + 0.004

  spec rate = gauge.panel.rates[share]
  pace.level_is_near(gauge.frame, level, water, rate)
  weighs_nearly(F64(level), factor, F64(gauge.gain(share)), closes(rate), F64(gauge.frame.reach))
}

// `got` is `wanted`, rounded to an F32.
pub spec fn is_rounded(got: F64, wanted: F64) -> Bool {
  got.abs() <= 1e7 and (got - wanted).abs() <= 5.961e-8 * got.abs() + 1e-6
}

// A rounding is a small part of its result, and so of whatever bounds that.
pub proof fn rounds_within(got: F64, wanted: F64, bound: F64) {
  require is_rounded(got, wanted), wanted.abs() <= bound, 0.0 <= bound <= 1e7
  claim (got - wanted).abs() <= 6e-8 * bound + 2e-6
}

pub proof fn difference_rounds(a: F32, b: F32) {
  require a.abs() <= 4.5e6, b.abs() <= 4.5e6
  claim is_rounded(F64(a - b), F64(a) - F64(b))
}

proof fn weighted_sum_rounds(level: F32, weight: F32, sum: F32, scale: F64, limit: F64) {
  spec term = F64(level) * (F64(weight) * scale)

  require level.abs() <= 4e9, 0.0 <= weight <= 1e13, sum.abs() <= 1e20, 9e-13 <= scale <= 8.001
  require term.abs() <= 245_000.0, (F64(sum) * scale).abs() <= limit, 0.0 <= limit <= 1e6

  spec next = level.mul_add(weight, sum)
  claim is_rounded(F64(next) * scale, term + F64(sum) * scale)
  claim (F64(next) * scale).abs() <= limit + 250_000.0, next.abs() <= 1e20

  prove (F64(next) * scale - (term + F64(sum) * scale)).abs()
      <= 5.961e-8 * (F64(next) * scale).abs() + 1e-6 by {
    cases next >= 0.0
    cases level >= 0.0
    cases sum >= 0.0
  }

  prove (F64(next) * scale).abs() <= limit + 250_000.0 by { cases F64(next) * scale >= 0.0 }
  prove next.abs() <= 1e20 by { cases next >= 0.0 }
}

pub spec fn total(four: [F64; 4]) -> F64 { four[0] + four[1] + four[2] + four[3] }

// `got` stands for `wanted`, in a share with this sway.
pub spec fn is_close(got: F64, wanted: F64, sway: F64) -> Bool {
  0.0 <= sway <= 240_017.0
    and wanted.abs() <= 1.004 * sway + 1e-9
    and (got - wanted).abs() <= 1.4e-7 * sway + 0.004
}

proof fn terms_add_up(
  terms: [F64; 4],
  parts: [F64; 4],
  sways: [F64; 4],
  two: F64,
  three: F64,
  four: F64,
) {
  require is_close(terms[0], parts[0], sways[0]), is_close(terms[1], parts[1], sways[1])
  require is_close(terms[2], parts[2], sways[2]), is_close(terms[3], parts[3], sways[3])
  require is_rounded(two, terms[1] + terms[0]),
    is_rounded(three, terms[2] + two),
    is_rounded(four, terms[3] + three)
  claim (four - total(parts)).abs() <= 3.3e-7 * total(sways) + 0.0161
  claim total(parts).abs() <= 1.004 * total(sways) + 1e-6

  spec bound = 1.005 * total(sways) + 1.0
  rounds_within(two, terms[1] + terms[0], bound)
  rounds_within(three, terms[2] + two, bound)
  rounds_within(four, terms[3] + three, bound)
}

pub spec fn Gauge.parts(self, levels: [F32; 4]) -> F64 {
  @part(0, levels[0]) + @part(1, levels[1]) + @part(2, levels[2]) + @part(3, levels[3])
}

pub spec fn Gauge.all_at_rest(self) -> F64 { @at_rest(0) + @at_rest(1) + @at_rest(2) + @at_rest(3) }

spec fn Gauge.term(self, share: Share, level: F32) -> F64 {
  opaque
  F64(level) * if share == 0 { F64(@scale()) } else { @factor(share) }
}

proof fn term_is_close(gauge: Gauge, share: Share, level: F32, water: Water) {
  require gauge.frame.tracks(level, water, gauge.panel.rates[share])
  claim is_close(gauge.term(share, level), gauge.part(share, level), gauge.sway_of(share))
  claim gauge.term(share, level).abs() <= 245_000.0, level.abs() <= 4e9

  prove gauge.part(share, level).abs() <= 1.004 * gauge.sway_of(share) + 1e-9 by {
    part_is_near(gauge, share, level, water)
  }

  prove level.abs() <= 4e9
      and (gauge.term(share, level) - gauge.part(share, level)).abs()
        <= 1.4e-7 * gauge.sway_of(share) + 0.004 by {
    factors_are_near(gauge, share)
    term_is_near(
      gauge,
      share,
      level,
      water,
      if share == 0 { F64(gauge.scale()) } else { gauge.factor(share) },
    )
    unfold gauge.term(share, level)
  }
}

proof fn adds_a_share(gauge: Gauge, share: Share, level: F32, sum: F32, limit: F64) {
  require share > 0, level.abs() <= 4e9, gauge.term(share, level).abs() <= 245_000.0
  require sum.abs() <= 1e20, gauge.scaled(sum).abs() <= limit, 0.0 <= limit <= 1e6

  spec next = gauge.add(share, level, sum)
  claim is_rounded(gauge.scaled(next), gauge.term(share, level) + gauge.scaled(sum))
  claim gauge.scaled(next).abs() <= limit + 250_000.0, next.abs() <= 1e20

  unfold gauge.term(share, level)
  weighted_sum_rounds(level, gauge.weight(share), sum, F64(gauge.scale()), limit)
  unfold gauge.scaled(next)
}

proof fn sum_is_near(gauge: Gauge, levels: [F32; 4], water: [Water; 4]) {
  require gauge.tracks(levels, water)
  claim gauge.sum(levels).abs() <= 1e20
  claim (gauge.scaled(gauge.sum(levels)) - gauge.parts(levels)).abs()
    <= 3.3e-7 * gauge.sway() + 0.0161
  claim gauge.parts(levels).abs() <= 1.004 * gauge.sway() + 1e-6

  spec two = gauge.add(1, levels[1], levels[0])
  spec three = gauge.add(2, levels[2], two)
  term_is_close(gauge, 0, levels[0], water[0])
  term_is_close(gauge, 1, levels[1], water[1])
  term_is_close(gauge, 2, levels[2], water[2])
  term_is_close(gauge, 3, levels[3], water[3])
  adds_a_share(gauge, 1, levels[1], levels[0], 250_000.0)
  adds_a_share(gauge, 2, levels[2], two, 500_000.0)
  adds_a_share(gauge, 3, levels[3], three, 750_000.0)
  terms_add_up(
    [
      gauge.term(0, levels[0]),
      gauge.term(1, levels[1]),
      gauge.term(2, levels[2]),
      gauge.term(3, levels[3]),
    ],
    [
      gauge.part(0, levels[0]),
      gauge.part(1, levels[1]),
      gauge.part(2, levels[2]),
      gauge.part(3, levels[3]),
    ],
    [gauge.sway_of(0), gauge.sway_of(1), gauge.sway_of(2), gauge.sway_of(3)],
    gauge.scaled(two),
    gauge.scaled(three),
    gauge.scaled(gauge.sum(levels)),
  )
}

spec fn is_taken(taken: F32, rest: F64, sway: F64) -> Bool {
  0.0 <= sway <= 240_017.0
    and taken.abs() <= 245_000.0
    and rest.abs() <= 1.004 * sway + 1e-9
    and (F64(taken) - rest).abs() <= 6.1e-8 * sway + 1e-5
}

proof fn product_rounds(gain: F32, start: F32, rest: F64, sway: F64) {
  require 0.0 <= gain <= 8.0, start.abs() <= 31_000.0, rest == F64(gain) * F64(start)
  require 0.0 <= sway <= 240_017.0, rest.abs() <= 1.004 * sway + 1e-9
  claim is_taken(gain * start, rest, sway)
}

proof fn rest_is_taken(gauge: Gauge, share: Share) {
  claim is_taken(gauge.taken(share), gauge.at_rest(share), gauge.sway_of(share))

  rest_is_within(gauge, share)
  product_rounds(gauge.gain(share), gauge.start(), gauge.at_rest(share), gauge.sway_of(share))
}

proof fn differences_add_up(taken: [F32; 4], rests: [F64; 4], sways: [F64; 4], offsets: [F64; 4]) {
  require is_taken(taken[0], rests[0], sways[0]), is_taken(taken[1], rests[1], sways[1])
  require is_taken(taken[2], rests[2], sways[2]), is_taken(taken[3], rests[3], sways[3])
  require is_rounded(offsets[0], -0.5 - F64(taken[0])),
    is_rounded(offsets[1], offsets[0] - F64(taken[1]))
  require is_rounded(offsets[2], offsets[1] - F64(taken[2])),
    is_rounded(offsets[3], offsets[2] - F64(taken[3]))
  claim (offsets[3] + 0.5 + total(rests)).abs() <= 3.1e-7 * total(sways) + 1e-4
  claim total(rests).abs() <= 1.004 * total(sways) + 1e-6

  spec bound = 1.005 * total(sways) + 1.0
  rounds_within(offsets[0], -0.5 - F64(taken[0]), bound)
  rounds_within(offsets[1], offsets[0] - F64(taken[1]), bound)
  rounds_within(offsets[2], offsets[1] - F64(taken[2]), bound)
  rounds_within(offsets[3], offsets[2] - F64(taken[3]), bound)
}

proof fn offset_is_near(gauge: Gauge) {
  claim (F64(gauge.offset()) + 0.5 + gauge.all_at_rest()).abs() <= 3.1e-7 * gauge.sway() + 1e-4
  claim gauge.all_at_rest().abs() <= 1.004 * gauge.sway() + 1e-6

  spec one = -0.5 - gauge.taken(0)
  spec two = one - gauge.taken(1)
  spec three = two - gauge.taken(2)
  rest_is_taken(gauge, 0)
  difference_rounds(-0.5, gauge.taken(0))
  difference_rounds(one, gauge.taken(1))
  difference_rounds(two, gauge.taken(2))
  difference_rounds(three, gauge.taken(3))
  differences_add_up(
    [gauge.taken(0), gauge.taken(1), gauge.taken(2), gauge.taken(3)],
    [gauge.at_rest(0), gauge.at_rest(1), gauge.at_rest(2), gauge.at_rest(3)],
    [gauge.sway_of(0), gauge.sway_of(1), gauge.sway_of(2), gauge.sway_of(3)],
    [F64(one), F64(two), F64(three), F64(gauge.offset())],
  )
}

proof fn scaling_rounds(sum: F32, scale: F32, offset: F32, parts: F64, at_rest: F64, sway: F64) {
  require sum.abs() <= 1e20, 9e-13 <= scale <= 8.001, 0.0 <= sway <= 961_000.0
  require parts.abs() <= 1.004 * sway + 1e-6,
    (F64(sum) * F64(scale) - parts).abs() <= 3.3e-7 * sway + 0.0161
  require at_rest.abs() <= 1.004 * sway + 1e-6,
    (F64(offset) + 0.5 + at_rest).abs() <= 3.1e-7 * sway + 1e-4

  spec estimate = F64(sum.mul_add(scale, offset))
  claim (estimate - (parts - at_rest - 0.5)).abs() <= 1e-6 * sway + 0.017
  claim estimate.abs() <= 2.01 * sway + 1.0

  spec wanted = F64(sum) * F64(scale) + F64(offset)
  prove offset.abs() <= 1e6 and (F64(sum) * F64(scale)).abs() <= 1e6
  prove is_rounded(estimate, wanted) by {
    cases sum.mul_add(scale, offset) >= 0.0
    cases sum >= 0.0
  }

  rounds_within(estimate, wanted, 2.01 * sway + 1.0)
}

// No estimate is further from 0 than this.
pub spec fn Gauge.span(self) -> F64 { 2.01 * @sway() + 1.0 }

pub proof fn estimate_is_near(gauge: Gauge, levels: [F32; 4], water: [Water; 4]) {
  require gauge.tracks(levels, water)

  spec estimate = F64(gauge.estimate(gauge.sum(levels)))
  claim (estimate - (gauge.parts(levels) - gauge.all_at_rest() - 0.5)).abs()
    <= 1e-6 * gauge.sway() + 0.017
  claim estimate.abs() <= gauge.span(), gauge.sum(levels).abs() <= 1e20

  sum_is_near(gauge, levels, water)
  offset_is_near(gauge)
  unfold gauge.scaled(gauge.sum(levels))
  scaling_rounds(
    gauge.sum(levels),
    gauge.scale(),
    gauge.offset(),
    gauge.parts(levels),
    gauge.all_at_rest(),
    gauge.sway(),
  )
  unfold gauge.estimate(gauge.sum(levels))
}

proof fn doubt_rounds_little(gain: F32, lag: F32, reach: F32, exact_reach: F64) {
  require 0.0 <= gain <= 8.0,
    1.0 <= lag <= 65_536.0,
    F64(reach) == exact_reach,
    64.0 <= exact_reach <= 30_002.0

  spec slip = 0.5 + 6.02e-8 * exact_reach * (F64(lag) + 8.0)
  spec doubt = doubt_of_share(gain, lag, reach)
  claim F64(gain) * (slip + 0.500_002) + 7.2e-6 * (F64(gain) * exact_reach) - 5e-4 <= F64(doubt)
  claim 0.0 <= doubt <= 970.0
}

pub proof fn share_has_its_doubt(gauge: Gauge, share: Share) {
  claim gauge.blur_of(share) + 7.2e-6 * gauge.sway_of(share) - 5e-4 <= F64(gauge.doubt_of(share))
  claim 0.0 <= gauge.doubt_of(share) <= 970.0, 0.0 <= gauge.blur_of(share) <= 1000.0

  spec rate = gauge.panel.rates[share]
  pace.small_numbers_are_exact(gauge.frame.reach)
  doubt_rounds_little(
    gauge.gain(share),
    pace.of(rate).lag,
    F32(gauge.frame.reach),
    F64(gauge.frame.reach),
  )
}

pub proof fn doubt_is_enough(gauge: Gauge) {
  claim 0.5 + F64(wobble) + 0.046 + gauge.blur() + 7.2e-6 * gauge.sway()
    <= F64(gauge.doubt())
    <= 4000.0
  claim 0.0 <= gauge.blur() <= 4001.0, 0.0 <= gauge.sway() <= 961_000.0

  share_has_its_doubt(gauge, 0)
  share_has_its_doubt(gauge, 1)
  share_has_its_doubt(gauge, 2)
  share_has_its_doubt(gauge, 3)
  unfold gauge.doubt()
}

pub proof fn estimates_rise(gauge: Gauge, a: F32, b: F32) {
  require -1e20 <= a <= 1e20, -1e20 <= b <= 1e20
  claim if a <= b { gauge.estimate(a) <= gauge.estimate(b) }
  claim if b <= a { gauge.estimate(b) <= gauge.estimate(a) }

  prove gauge.offset().abs() <= 2e6 by { offset_is_near(gauge) }

  unfold gauge.estimate(a)
  unfold gauge.estimate(b)
}
