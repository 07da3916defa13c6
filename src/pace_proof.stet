// Why a share's level stays near its exact water, however long the log is.
//
// The exact share drops a fraction each hour, and the floats round. Both errors fade as fast as the
// share follows the air, so they never add up to more than `slip`. F64 stands in for the real
// numbers here, and the tiny terms make room for its own rounding.
part of pace

pub spec fn of(rate: Rate) -> Pace {
  opaque
  Pace.of(F32(rate))
}

// The part of its distance to the air that a share closes in an hour.
pub spec fn closes(rate: Rate) -> F64 { F64(rate) / 65_536.0 }

// The part that's left after some hours.
pub spec fn kept(rate: Rate, hours: Int) -> F64 {
  claim 0.0 <= result <= 1.0

  if hours <= 0 { 1.0 } else { kept(rate, hours - 1) * (1.0 - closes(rate)) }
}

pub spec fn is_accurate(pace: Pace, rate: Rate) -> Bool {
  in_a_day = kept(rate, day_hours)
  F64(pace.rate) == closes(rate)
    and F64(pace.keeps) == 1.0 - closes(rate)
    and 1.0 <= pace.lag <= 65_536.0
    and 0.0 <= pace.keeps_in_a_day <= 1.0
    and 0.0 <= pace.takes_in_a_day <= 25.0
    and (F64(pace.lag) * closes(rate) - 1.0).abs() <= 6e-8
    and (F64(pace.keeps_in_a_day) - in_a_day).abs() <= 6e-8
    and (F64(pace.takes_in_a_day) * closes(rate) - (1.0 - in_a_day)).abs() <= 2e-7
    and (1.0 - in_a_day) * (F64(pace.lag) + 8.0) >= 8.0
}

fn check_rate(rate: Rate) -> Bool {
  claim if result { is_accurate(of(rate), rate) }

  (pace, closed) = (Pace.of(F32(rate)), F64(rate) / 65_536.0)
  var in_a_day = 1.0
  for hours in 0..day_hours {
    invariant identical(in_a_day, kept(rate, hours))

    in_a_day *= 1.0 - closed
  }

  F64(pace.rate) == closed
    and F64(pace.keeps) == 1.0 - closed
    and 1.0 <= pace.lag <= 65_536.0
    and 0.0 <= pace.keeps_in_a_day <= 1.0
    and 0.0 <= pace.takes_in_a_day <= 25.0
    and (F64(pace.lag) * closed - 1.0).abs() <= 6e-8
    and (F64(pace.keeps_in_a_day) - in_a_day).abs() <= 6e-8
    and (F64(pace.takes_in_a_day) * closed - (1.0 - in_a_day)).abs() <= 2e-7
    and (1.0 - in_a_day) * (F64(pace.lag) + 8.0) >= 8.0
}

pub fn is_exact(number: i32) -> Bool {
  F64(F32(number)) == F64(number)
    and F64(F32(number) - 0.5) == F64(number) - 0.5
    and F64(F32(number) / F32(1 << gain_bits)) == F64(number) / 2048.0
}

// The prover takes the worst case of every rounding, and can't see that some are exact. There are
// few enough of these numbers for the build to try them all.
type Trial { has_passed: Bool }
  claim if @has_passed {
    every rate in 1..=65_536 { is_accurate(of(Rate(rate)), Rate(rate)) }
  }
  claim if @has_passed {
    every number in -32_768..32_768 { is_exact(i32(number)) }
  }

fn Trial.run() -> Trial {
  for rate in 1..65_537 {
    if not check_rate(Rate(rate)) { return Trial { has_passed: false } }
  }

  for number in -32_768..32_768 {
    if not is_exact(i32(number)) { return Trial { has_passed: false } }
  }

  Trial { has_passed: true }
}

const trial: Trial = Trial.run()

pub proof fn every_pace_is_accurate(rate: Rate) {
  claim is_accurate(of(rate), rate)

  prove trial.has_passed
}

pub proof fn small_numbers_are_exact(number: i32) {
  require -32_768 <= number < 32_768
  claim is_exact(number)

  prove trial.has_passed
}

pub spec fn Frame.has(self, moisture: Int) -> Bool {
  0 <= moisture <= 30_000 and (moisture - @middle).abs() + 2 <= @reach
}

// What `centered` would give with no rounding.
pub spec fn Frame.place(self, moisture: Moisture) -> F64 { F64(moisture - @middle) - 0.5 }

// A share's exact moisture, less the half that rounding it down takes off on average.
pub spec fn Frame.depth(self, water: Water) -> F64 { F64(water) / 65_536.0 - F64(@middle) - 1.0 }

// The moisture that a level stands for.
pub spec fn moisture(level: F32, rate: Rate) -> F64 { F64(level) * closes(rate) }

// How far that can be from the depth.
pub spec fn Frame.slip(self, rate: Rate) -> F64 {
  0.5 + 6.02e-8 * F64(@reach) * (F64(of(rate).lag) + 8.0)
}

pub spec fn Frame.tracks(self, level: F32, water: Water, rate: Rate) -> Bool {
  opaque
  @has(water / 65_536)
    and level.abs() <= 4e9
    and (moisture(level, rate) - @depth(water)).abs() <= @slip(rate)
}

pub proof fn centering_is_exact(frame: Frame, moisture: Moisture) {
  claim F64(centered(moisture, frame.middle)) == frame.place(moisture)
  claim if frame.has(moisture) { frame.place(moisture).abs() <= F64(frame.reach) - 1.4 }

  small_numbers_are_exact(moisture - frame.middle)
}

pub proof fn slip_is_small(frame: Frame, rate: Rate) {
  claim 0.5 <= frame.slip(rate) <= 0.501 + 0.00395 * F64(frame.reach)
  claim (frame.slip(rate) - 0.5) * closes(rate) >= 6.019e-8 * F64(frame.reach)
  claim (frame.slip(rate) - 0.5) * (1.0 - kept(rate, day_hours)) >= 4.8e-7 * F64(frame.reach)

  every_pace_is_accurate(rate)
}

proof fn depth_is_near(frame: Frame, water: Water) {
  require frame.has(water / 65_536)
  claim (frame.depth(water) - frame.place(water / 65_536)).abs() <= 0.500_001
  claim frame.depth(water).abs() <= F64(frame.reach) - 0.9
}

pub proof fn level_is_near(frame: Frame, level: F32, water: Water, rate: Rate) {
  require frame.tracks(level, water, rate)
  claim level.abs() <= 4e9 and moisture(level, rate).abs() <= 1.004 * F64(frame.reach)
  claim (moisture(level, rate) - frame.place(water / 65_536)).abs() <= frame.slip(rate) + 0.500_002

  unfold frame.tracks(level, water, rate)
  slip_is_small(frame, rate)
  depth_is_near(frame, water)
}

pub proof fn tracks_at_rest(frame: Frame, start: Moisture, rate: Rate) {
  require frame.has(start)

  spec level = centered(start, frame.middle) * of(rate).lag
  claim frame.tracks(level, start * 65_536 + 32_768, rate)

  every_pace_is_accurate(rate)

  slip_is_small(frame, rate)
  unfold frame.tracks(level, start * 65_536 + 32_768, rate)
}

// A share's exact water after some hours in the same air. It only moves toward that air.
pub spec fn soaked(water: Water, air: Moisture, rate: Rate, hours: Int) -> Water {
  claim min(water / 65_536, air) <= result / 65_536 <= max(water / 65_536, air)

  if hours <= 0 { return water }
  before = soaked(water, air, rate, hours - 1)
  Water(before + (air - before / 65_536) * rate)
}

// `to` is what's left of `from`'s distance to the air, give or take the noise.
pub spec fn closes_on(air: F64, from: F64, to: F64, left: F64, noise: F64) -> Bool {
  (to - (air + left * (from - air))).abs() <= noise
}

proof fn exact_hour_is_nearly_linear(frame: Frame, water: Water, air: Moisture, rate: Rate) {
  claim closes_on(
    frame.place(air),
    frame.depth(water),
    frame.depth(soaked(water, air, rate, 1)),
    1.0 - closes(rate),
    0.5 * closes(rate) + 2e-10,
  )

  prove soaked(water, air, rate, 1) == water + (air - water / 65_536) * rate
}

proof fn closings_add_up(
  air: F64,
  first: F64,
  second: F64,
  third: F64,
  left: F64,
  closed: F64,
  hours: Size,
) {
  require air.abs() <= 31_000.0,
    first.abs() <= 31_000.0,
    second.abs() <= 31_000.0,
    third.abs() <= 31_000.0
  require 0.0 <= left <= 1.0, 0.0 <= closed <= 1.0, 1 <= hours <= day_hours
  require closes_on(air, first, second, left, 0.5 * (1.0 - left) + F64(hours) * 6e-10)
  require closes_on(air, second, third, 1.0 - closed, 0.5 * closed + 2e-10)

  spec both = left * (1.0 - closed)
  claim closes_on(air, first, third, both, 0.5 * (1.0 - both) + F64(hours + 1) * 6e-10)
}

proof fn exact_hours_are_nearly_linear(
  frame: Frame,
  water: Water,
  air: Moisture,
  rate: Rate,
  hours: Size,
) {
  require hours <= day_hours

  spec left = kept(rate, hours)
  claim closes_on(
    frame.place(air),
    frame.depth(water),
    frame.depth(soaked(water, air, rate, hours)),
    left,
    0.5 * (1.0 - left) + F64(hours + 1) * 6e-10,
  )

  if hours > 0 {
    spec before = soaked(water, air, rate, hours - 1)
    exact_hours_are_nearly_linear(frame, water, air, rate, hours - 1)
    exact_hour_is_nearly_linear(frame, before, air, rate)
    prove soaked(water, air, rate, hours) == soaked(before, air, rate, 1)
    closings_add_up(
      frame.place(air),
      frame.depth(water),
      frame.depth(before),
      frame.depth(soaked(water, air, rate, hours)),
      kept(rate, hours - 1),
      closes(rate),
      hours,
    )
  }
}

proof fn errors_fade(
  air: F64,
  moisture: F64,
  next_moisture: F64,
  depth: F64,
  next_depth: F64,
  left: F64,
  slip: F64,
  noise: F64,
  dropped: F64,
) {
  require air.abs() <= 31_000.0, moisture.abs() <= 31_000.0, depth.abs() <= 31_000.0
  require 0.0 <= left <= 1.0, 0.5 <= slip <= 200.0, 0.0 <= noise <= 1.0, 0.0 <= dropped <= 1.0
  require (moisture - depth).abs() <= slip
  require closes_on(air, moisture, next_moisture, left, noise)
  require closes_on(air, depth, next_depth, left, dropped)
  require noise + dropped + 1e-10 <= slip * (1.0 - left)
  claim (next_moisture - next_depth).abs() <= slip
}

proof fn level_rounds_little(level: F32, keeps: F32, taken: F32, closed: F64) {
  require level.abs() <= 4e9, 0.0 <= keeps <= 1.0, taken.abs() <= 1e6, 1.5e-5 <= closed <= 1.0
  require (F64(level) * closed).abs() <= 31_000.0, (F64(taken) * closed).abs() <= 31_000.0

  spec next = level.mul_add(keeps, taken)
  claim (F64(next) * closed - (F64(level) * closed * F64(keeps) + F64(taken) * closed)).abs()
      <= 5.961e-8 * (F64(next) * closed).abs() + 1e-10 by {
    cases next >= 0.0
    cases level >= 0.0
    cases taken >= 0.0
  }
}

proof fn blend_stays_within(air: F64, moisture: F64, left: F64, reach: F64) {
  require 64.0 <= reach <= 30_002.0,
    air.abs() <= reach,
    moisture.abs() <= 1.004 * reach,
    0.0 <= left <= 1.0
  claim (air + left * (moisture - air)).abs() <= 1.004_001 * reach
}

// A rounding is a small part of its result, and so of whatever bounds that.
pub proof fn rounds_within(got: F64, wanted: F64, bound: F64) {
  require wanted.abs() <= bound <= 1e5,
    got.abs() <= 1e6,
    (got - wanted).abs() <= 5.961e-8 * got.abs() + 1e-9
  claim (got - wanted).abs() <= 5.962e-8 * bound + 2e-9
}

proof fn hour_regroups(air: F64, before: F64, after: F64, keeps: F64, closed: F64, reach: F64) {
  require 1.5e-5 <= closed <= 1.0, keeps == 1.0 - closed, 64.0 <= reach <= 30_002.0
  require air.abs() <= reach, before.abs() <= 1.004 * reach, after.abs() <= 1e5
  require (after - (before * keeps + air * closed)).abs() <= 5.961e-8 * after.abs() + 1e-10
  claim closes_on(air, before, after, 1.0 - closed, 5.999e-8 * reach)

  blend_stays_within(air, before, 1.0 - closed, reach)
  prove (before * keeps + air * closed - (air + (1.0 - closed) * (before - air))).abs() <= 1e-10
  rounds_within(after, before * keeps + air * closed, 1.004_01 * reach)
}

proof fn hour_rounds_little(level: F32, keeps: F32, air: F32, closed: F64, reach: F64) {
  require level.abs() <= 4e9,
    1.5e-5 <= closed <= 1.0,
    F64(keeps) == 1.0 - closed,
    64.0 <= reach <= 30_002.0
  require F64(air).abs() <= reach, (F64(level) * closed).abs() <= 1.004 * reach

  spec next = level.mul_add(keeps, air)
  claim closes_on(F64(air), F64(level) * closed, F64(next) * closed, 1.0 - closed, 5.999e-8 * reach)

  level_rounds_little(level, keeps, air, closed)
  hour_regroups(F64(air), F64(level) * closed, F64(next) * closed, F64(keeps), closed, reach)
}

pub proof fn tracks_for_an_hour(frame: Frame, level: F32, water: Water, air: Moisture, rate: Rate) {
  require frame.tracks(level, water, rate), frame.has(air)

  spec next = level.mul_add(of(rate).keeps, centered(air, frame.middle))
  claim frame.tracks(next, soaked(water, air, rate, 1), rate)

  spec reach = F64(frame.reach)
  spec wetted = soaked(water, air, rate, 1)
  every_pace_is_accurate(rate)
  centering_is_exact(frame, air)
  level_is_near(frame, level, water, rate)
  slip_is_small(frame, rate)
  hour_rounds_little(level, of(rate).keeps, centered(air, frame.middle), closes(rate), reach)
  exact_hour_is_nearly_linear(frame, water, air, rate)
  unfold frame.tracks(level, water, rate)
  errors_fade(
    frame.place(air),
    moisture(level, rate),
    moisture(next, rate),
    frame.depth(water),
    frame.depth(wetted),
    1.0 - closes(rate),
    frame.slip(rate),
    5.999e-8 * reach,
    0.5 * closes(rate) + 2e-10,
  )
  prove next.abs() <= 4e9
  unfold frame.tracks(next, wetted, rate)
}

pub spec fn a_day_later(level: F32, air: F32, rate: Rate) -> F32 {
  level.mul_add(of(rate).keeps_in_a_day, air * of(rate).takes_in_a_day)
}

// If one factor is a little off, the product is off by that much of the other.
pub proof fn error_scales(factor: F64, bound: F64, got: F64, wanted: F64, error: F64) {
  require factor.abs() <= bound <= 70_000.0,
    got.abs() <= 30.0,
    wanted.abs() <= 30.0,
    (got - wanted).abs() <= error <= 1.0
  claim (factor * got - factor * wanted).abs() <= bound * error + 2e-9
}

proof fn intake_rounds_little(air: F32, takes: F32, closed: F64) {
  require air.abs() <= 31_000.0, 0.0 <= takes <= 25.0, 1.5e-5 <= closed <= 1.0

  spec taken = F64(air * takes) * closed
  claim (taken - F64(air) * (F64(takes) * closed)).abs() <= 5.961e-8 * taken.abs() + 1e-9 by {
    cases air >= 0.0
  }
}

proof fn day_regroups(
  air: F64,
  before: F64,
  after: F64,
  keeps: F64,
  takes: F64,
  taken: F64,
  left: F64,
  reach: F64,
) {
  require 0.0 <= left <= 1.0,
    64.0 <= reach <= 30_002.0,
    air.abs() <= reach,
    before.abs() <= 1.004 * reach
  require (keeps - left).abs() <= 6e-8,
    (takes - (1.0 - left)).abs() <= 2e-7,
    after.abs() <= 1e5,
    taken.abs() <= 1e6
  require (taken - air * takes).abs() <= 5.961e-8 * taken.abs() + 1e-9
  require (after - (before * keeps + taken)).abs() <= 5.961e-8 * after.abs() + 1e-10
  claim closes_on(air, before, after, left, 4e-7 * reach)

  error_scales(air, reach, takes, 1.0 - left, 2e-7)
  prove (air * (1.0 - left)).abs() <= reach + 1e-9
  rounds_within(taken, air * takes, 1.001 * reach)
  prove (taken - air * (1.0 - left)).abs() <= 2.63e-7 * reach
  error_scales(before, 1.004 * reach, keeps, left, 6e-8)
  blend_stays_within(air, before, left, reach)
  prove (before * keeps + taken - (air + left * (before - air))).abs() <= 3.26e-7 * reach
  rounds_within(after, before * keeps + taken, 1.005 * reach)
}

proof fn day_rounds_little(
  level: F32,
  keeps: F32,
  takes: F32,
  air: F32,
  closed: F64,
  left: F64,
  reach: F64,
) {
  require level.abs() <= 4e9, 1.5e-5 <= closed <= 1.0, 0.0 <= left <= 1.0, 64.0 <= reach <= 30_002.0
  require 0.0 <= keeps <= 1.0, (F64(keeps) - left).abs() <= 6e-8
  require 0.0 <= takes <= 25.0, (F64(takes) * closed - (1.0 - left)).abs() <= 2e-7
  require F64(air).abs() <= reach, (F64(level) * closed).abs() <= 1.004 * reach

  spec next = level.mul_add(keeps, air * takes)
  claim closes_on(F64(air), F64(level) * closed, F64(next) * closed, left, 4e-7 * reach)

  intake_rounds_little(air, takes, closed)
  level_rounds_little(level, keeps, air * takes, closed)
  day_regroups(
    F64(air),
    F64(level) * closed,
    F64(next) * closed,
    F64(keeps),
    F64(takes) * closed,
    F64(air * takes) * closed,
    left,
    reach,
  )
}

pub proof fn day_is_nearly_linear(
  frame: Frame,
  level: F32,
  water: Water,
  air: Moisture,
  rate: Rate,
) {
  require frame.tracks(level, water, rate), frame.has(air)

  spec next = a_day_later(level, centered(air, frame.middle), rate)
  claim closes_on(
    frame.place(air),
    moisture(level, rate),
    moisture(next, rate),
    kept(rate, day_hours),
    4e-7 * F64(frame.reach),
  )

  every_pace_is_accurate(rate)
  centering_is_exact(frame, air)
  level_is_near(frame, level, water, rate)
  day_rounds_little(
    level,
    of(rate).keeps_in_a_day,
    of(rate).takes_in_a_day,
    centered(air, frame.middle),
    closes(rate),
    kept(rate, day_hours),
    F64(frame.reach),
  )
}

pub proof fn tracks_for_a_day(frame: Frame, level: F32, water: Water, air: Moisture, rate: Rate) {
  require frame.tracks(level, water, rate), frame.has(air)

  spec next = a_day_later(level, centered(air, frame.middle), rate)
  claim frame.tracks(next, soaked(water, air, rate, day_hours), rate)

  spec wetted = soaked(water, air, rate, day_hours)
  centering_is_exact(frame, air)
  level_is_near(frame, level, water, rate)
  slip_is_small(frame, rate)
  day_is_nearly_linear(frame, level, water, air, rate)
  exact_hours_are_nearly_linear(frame, water, air, rate, day_hours)
  unfold frame.tracks(level, water, rate)
  errors_fade(
    frame.place(air),
    moisture(level, rate),
    moisture(next, rate),
    frame.depth(water),
    frame.depth(wetted),
    kept(rate, day_hours),
    frame.slip(rate),
    4e-7 * F64(frame.reach),
    0.5 * (1.0 - kept(rate, day_hours)) + F64(day_hours + 1) * 6e-10,
  )
  prove next.abs() <= 4e9
  unfold frame.tracks(next, wetted, rate)
}
