// The quick simulation. Each lane steps one panel through the log in floats, with under half of the
// exact one's instructions, and brackets each extreme that the exact one would reach.
//
// The proof that the brackets hold is built up in this order:
// - pace_proof.stet: a share's level stays near its exact water, however long the log is.
// - gauge.stet: the weighted sum of four levels is near the swelling that they stand for.
// - margin.stet: the records' own floats round in the safe direction.
// - swing.stet: a day's highest and lowest estimates bound the exact extremes.
// - steady.stet: so does the last estimate of a steady day, once the shares move one way.
// - records_proof.stet: the records bracket the extremes from one day to the next.
// - estimates_proof.stet and days_proof.stet: each lane of the vectors does just that.
part records, estimates_proof, records_proof, days_proof

import cpu/simd512
import ./extremes { Extremes }
import ./gauge { Gauge, Share }
import ./margin { Margin }
import ./pace { Frame, Pace, centered }
import ./panel { Panel, Strain, TwoStrains, gain_bits, max_hours }
import ./plain
import ./sorption { Moisture }
import ./steady
import ./swing { Peaks, Span, bounds_rise, least, margin_of, most, peaks }
import ./weather { Days, Weather, day_hours, hourly, spell_is_in_place }

const lane_count = 32
type Vector = [F32; lane_count]
const zeros: Vector = [0.0; lane_count]

// The most that rounding changes an F32 by, as a fraction of it.
pub const rounding: F32 = 1.0 / 16_777_216.0

// In steady air, shares that move against the rest by no more than this strain are let pass.
pub const wobble: F32 = 0.0625

pub inline fn larger(a: F32, b: F32) -> F32 {
  if a > b { a } else { b }
}

pub inline fn smaller(a: F32, b: F32) -> F32 {
  if a < b { a } else { b }
}

data Course { frame: Frame, legs: List<Leg>, starts: ProofOnly<List<Int>> }

type Day = [F32; day_hours]
type Leg = steady(air: F32, days: Days) | changing(List<Day>)

fn Course.of(weather: Weather) -> Course {
  claim result.follows(weather.air())

  (driest, dampest) = weather.driest_and_dampest()
  middle = (driest + dampest) / 2
  var legs = List<Leg>()
  spec log = weather.air()
  spec var starts: List<Int> = [0]
  for i, spell in weather.spells {
    invariant are_in_place(legs, starts, log, middle), legs.is_empty() or starts[legs.size] > 0
    invariant starts[legs.size] * day_hours == hourly(weather.spells[..i]).size

    var day = [F32(0); day_hours]
    for hour, air in spell.hours() {
      invariant every done in 0..hour {
        identical(day[done], centered(spell.hours()[done], middle))
      }

      day[hour] = centered(air, middle)
    }

    spec first = starts[legs.size]
    proof spell_is_in_place(weather.spells, i)
    prove spell.days() == 0 or is_day_of(day, log, first, middle) by {
      unfold is_day_of(day, log, first, middle)
    }

    // The first day goes by the hour, since a day that's taken in one step needs a day before it.
    if spell is :steady(_, days) and legs.is_empty() and days > 0 {
      legs = [:changing([day]), :steady(day[0], days - 1)]
      spec starts = [0, 1, Int(days)]
    } else if spell is :steady(_, days) {
      if days > 0 {
        legs.push(:steady(day[0], days))
        spec starts = starts + [first + days]
      }
    } else if edit legs.last() is some(:changing(days)) {
      days.push(day)
      spec starts = starts.with_item_at(starts.size - 1, first + 1)
    } else {
      legs.push(:changing([day]))
      spec starts = starts + [first + 1]
    }
  }

  frame = Frame { middle, reach: 64 }.taking_in(driest).taking_in(dampest)
  Course { frame, legs, starts: proof_only(starts) }
}

// The panels' numbers, turned so that each field is a vector.
data Block {
  rates: [Vector; 4] = [[1.0; lane_count]; 4],
  gains: [Vector; 4] = [zeros; 4],
  start: Vector = zeros,
  reach: Vector = zeros,
  presses_above: Vector = zeros,
  crushes_above: Vector = zeros,
  fails_above: Vector = zeros,
}

inline fn Block.of(panels: [Panel], frame: Frame) -> Block {
  require panels.size <= lane_count
  claim every k in 0..panels.size { result.has(k, gauge_of(panels[k], frame)) }

  var block = Block {}
  for k, panel in panels {
    for share in 0..4 {
      (block.rates[share][k], block.gains[share][k]) =
        (F32(panel.rates[share]), F32(panel.gains[share]))
    }

    block.start[k] = centered(panel.start, frame.middle)
    block.reach[k] = F32(frame.taking_in(panel.start).reach)
    block.presses_above[k] = F32(panel.swell_room)
    block.crushes_above[k] = F32(extremes.crushes_above(panel))
    block.fails_above[k] = F32(extremes.fails_above(panel))
  }

  block
}

// The swelling is the weighted sum of the levels, times `scale`, plus `offset`.
data Setup {
  levels: [Vector; 4] = [zeros; 4],
  keeps: [Vector; 4] = [zeros; 4],
  keeps_in_a_day: [Vector; 4] = [zeros; 4],
  takes_in_a_day: [Vector; 4] = [zeros; 4],
  lags: [Vector; 4] = [zeros; 4],
  weights: [Vector; 4] = [zeros; 4],  // The first is 1, which saves a multiplication.
  scale: Vector = zeros,
  offset: Vector = zeros,
  doubt: Vector = zeros,  // how far the swelling can be from the exact one, in any hour
}

// An exact share is within 1 of its level's moisture, but for the floats' rounding. Each hour
// rounds the moisture by a part of its reach, and that fades over the lag. The 128 covers every
// rounding that doesn't pile up.
pub inline fn doubt_of_share(gain: F32, lag: F32, reach: F32) -> F32 {
  gain * (1.0 + 6.02e-8 * reach * (lag + 128.0))
}

// The exact swelling is rounded down, which takes off a half, give or take a half. The rest covers
// the roundings that are small whatever the gains are.
pub const least_doubt: F32 = 0.5 + wobble + 0.05

inline fn Setup.add_share(edit self, block: Block, share: Share) {
  claim every k in 0..lane_count { @has_added(old self, block, share, k) }
  claim every other in 0..4 { other == share or @is_as_before(old self, other) }
  claim identical(@scale, old @scale)

  for k in 0..lane_count {
    (paced, gain) = (Pace.of(block.rates[share][k]), block.gains[share][k] / F32(1 << gain_bits))
    @levels[share][k] = block.start[k] * paced.lag
    @keeps[share][k] = paced.keeps
    @keeps_in_a_day[share][k] = paced.keeps_in_a_day
    @takes_in_a_day[share][k] = paced.takes_in_a_day
    @lags[share][k] = paced.lag
    @weights[share][k] = gain * paced.rate / @scale[k]
    @offset[k] -= gain * block.start[k]
    @doubt[k] += doubt_of_share(gain, paced.lag, block.reach[k])
  }
}

inline fn Setup.of(block: Block, gauges: ProofOnly<List<Gauge>>) -> Setup {
  proved require gauges.size <= lane_count
  proved require every k in 0..gauges.size { block.has(k, gauges[k]) }
  claim every k in 0..gauges.size { result.has(k, gauges[k]) }

  var setup = Setup {}
  for k in 0..lane_count {
    first_gain = larger(block.gains[0][k] / F32(1 << gain_bits), rounding)
    setup.scale[k] = first_gain * Pace.of(block.rates[0][k]).rate
    (setup.offset[k], setup.doubt[k]) = (-0.5, least_doubt)
  }

  for share in 0..4 {
    invariant every k in 0..gauges.size { setup.has_shares(k, gauges[k], share) }

    spec before = setup
    setup.add_share(block, share)
    prove every k in 0..gauges.size { setup.has_shares(k, gauges[k], share + 1) } by {
      adds_its_share(before, setup, block, share, k, gauges[k])
    }
  }

  prove every k in 0..gauges.size { setup.has(k, gauges[k]) } by {
    has_all_shares(setup, k, gauges[k])
  }

  setup
}

inline fn Setup.sum(self, levels: [Vector; 4], k: Int) -> F32 {
  two = levels[1][k].mul_add(@weights[1][k], levels[0][k])
  levels[3][k].mul_add(@weights[3][k], levels[2][k].mul_add(@weights[2][k], two))
}

inline fn Setup.excess(self, levels: [Vector; 4], air: F32, share: Int, k: Int) -> F32 {
  (levels[share][k] - air * @lags[share][k]) * @weights[share][k]
}

inline fn Setup.add_excess(
  self,
  levels: [Vector; 4],
  air: F32,
  share: Share,
  edit above: Vector,
  edit below: Vector,
) {
  claim every k in 0..lane_count {
    identical(above[k], (old above)[k] + larger(@excess(levels, air, share, k), 0.0))
      and identical(below[k], (old below)[k] + larger(-@excess(levels, air, share, k), 0.0))
  }

  for k in 0..lane_count {
    excess = @excess(levels, air, share, k)
    (above[k], below[k]) = (above[k] + larger(excess, 0.0), below[k] + larger(-excess, 0.0))
  }
}

// Whether, in every lane, all the shares are on one side of this air. For as long as it lasts, each
// panel then only swells or only shrinks, so a day's last hour is all that can set a record.
inline fn Setup.is_one_way(self, levels: [Vector; 4], air: F32) -> Bool {
  claim if result {
    every k in 0..lane_count { not @is_torn(levels, air, k) }
  }

  var above = zeros, below = zeros, torn: u32 = 0
  for share in 0..4 {
    invariant every k in 0..lane_count {
      identical(above[k], @room_to_fall(levels, air, share, k))
        and identical(below[k], @room_to_rise(levels, air, share, k))
    }

    @add_excess(levels, air, share, edit above, edit below)
  }

  for k in 0..lane_count {
    invariant if torn == 0 {
      every done in 0..k { not @is_torn(levels, air, done) }
    }

    torn |= if smaller(above[k], below[k]) * @scale[k] > wobble { 1 } else { 0 }
  }

  torn == 0
}

// A day's highest and lowest weighted sums.
data Swing { highest: Vector = zeros, lowest: Vector = zeros }

// The lanes go this many days at a time, and the records are then brought up to date. Each of those
// loops needs all the registers, so they take turns, and work on local copies.
const stride = 32

inline fn Setup.step(
  self,
  air: F32,
  edit levels: [Vector; 4],
  edit highest: Vector,
  edit lowest: Vector,
) {
  claim @has_stepped(
    air,
    old levels,
    Swing { highest: old highest, lowest: old lowest },
    levels,
    Swing { highest, lowest },
  )

  for share in 0..4 {
    for k in 0..lane_count {
      levels[share][k] = levels[share][k].mul_add(@keeps[share][k], air)
    }
  }

  for k in 0..lane_count {
    sum = @sum(levels, k)
    (highest[k], lowest[k]) = (larger(highest[k], sum), smaller(lowest[k], sum))
  }
}

inline fn Setup.day_by_hours(
  self,
  day: Day,
  edit levels: [Vector; 4],
  at: ProofOnly<Progress>,
) -> Swing {
  proved require at.is_valid(), at.has_setup(self), at.has_levels(levels)
  proved require is_day_of(day, at.log, at.days, at.frame.middle)
  claim at.is_next(result), at.after([result], 1).has_levels(levels)

  var highest = [-F32.infinity(); lane_count], lowest = [F32.infinity(); lane_count]
  for hour, air in day {
    // The levels and the swing stand for the hours of the day so far.
    invariant at.is_in_day(hour, levels, Swing { highest, lowest })

    spec (before, was) = (levels, Swing { highest, lowest })
    @step(air, edit levels, edit highest, edit lowest)
    proof hour_passes_in_all(at, self, day, hour, before, was, levels, Swing { highest, lowest })
  }

  proof day_ends_in_all(at, levels, Swing { highest, lowest })
  Swing { highest, lowest }
}

simd fn step_by_hours(
  setup: Setup,
  days: [Day],
  edit reached: [Vector; 4],
  edit swings: [Swing],
  at: ProofOnly<Progress>,
) {
  require days.size <= swings.size
  proved require at.is_valid(), at.has_setup(setup), at.has_levels(reached)
  proved require (at.days + days.size) * day_hours <= at.log.size
  proved require every i in 0..days.size {
    is_day_of(days[i], at.log, at.days + i, at.frame.middle)
  }

  claim at.are_next(swings, days.size), at.after(swings, days.size).has_levels(reached)

  simd512.enable()
  var levels = reached
  for i, day in days {
    swings[i] = setup.day_by_hours(day, edit levels, proof_only(at.after(swings, i)))
  }

  reached = levels
}

inline fn Setup.step_a_day(self, taken: [Vector; 4], edit levels: [Vector; 4], edit swung: Swing) {
  claim @has_stepped_a_day(taken, old levels, levels, swung)

  for share in 0..4 {
    for k in 0..lane_count {
      levels[share][k] = levels[share][k].mul_add(@keeps_in_a_day[share][k], taken[share][k])
    }
  }

  for k in 0..lane_count {
    sum = @sum(levels, k)
    (swung.highest[k], swung.lowest[k]) = (sum, sum)
  }
}

// This is for steady air, once `is_one_way` was true of it and of the `tested` levels.
simd fn step_by_days(
  setup: Setup,
  air: F32,
  edit reached: [Vector; 4],
  edit swings: [Swing],
  at: ProofOnly<Progress>,
  moisture: ProofOnly<Moisture>,
  tested: ProofOnly<[Vector; 4]>,
) {
  proved require at.is_valid(), at.has_setup(setup), at.has_levels(reached), at.days > 0
  proved require steady.is_steady(
    at.log,
    at.days * day_hours,
    (at.days + swings.size) * day_hours,
    moisture,
  )
  proved require identical(air, centered(moisture, at.frame.middle)),
    at.is_settling(tested, reached, moisture)
  claim at.are_next(swings, swings.size), at.after(swings, swings.size).has_levels(reached)
  claim at.is_settling(tested, reached, moisture)

  simd512.enable()
  var levels = copy reached, taken = [zeros; 4]
  for share in 0..4 {
    for k in 0..lane_count { taken[share][k] = air * setup.takes_in_a_day[share][k] }
  }

  prove setup.takes(air, taken)
  for i in 0..swings.size {
    // Each day's swing is right, and the shares still move one way after it.
    invariant at.are_next(swings, i),
      at.after(swings, i).has_levels(levels),
      at.is_settling(tested, levels, moisture)

    spec (before, now) = (levels, at.after(swings, i))
    setup.step_a_day(taken, edit levels, edit swings[i])
    proof steady_day_passes_in_all(now, setup, moisture, taken, tested, before, levels, swings[i])
  }

  reached = levels
}

// A block's lanes, on their way through the log.
data Lanes {
  levels: [Vector; 4],
  records: Records,
  swings: [Swing; stride],
  at: ProofOnly<Progress>,
}

inline fn Lanes.go_by_hours(edit self, setup: Setup, limits: Limits, days: [Day]) {
  require days.size <= stride
  proved require @is_sound(setup, limits), (@at.days + days.size) * day_hours <= @at.log.size
  proved require every i in 0..days.size {
    is_day_of(days[i], @at.log, @at.days + i, @at.frame.middle)
  }

  claim @is_sound(setup, limits), @at.is_past(old @at, days.size)

  step_by_hours(setup, days, edit @levels, edit @swings, @at)
  @records.add(limits, @swings, days.size, @at)
  @at = proof_only(@at.after(@swings, days.size))
}

inline fn Lanes.go_through_changes(edit self, setup: Setup, limits: Limits, days: [Day]) {
  proved require @is_sound(setup, limits), (@at.days + days.size) * day_hours <= @at.log.size
  proved require every i in 0..days.size {
    is_day_of(days[i], @at.log, @at.days + i, @at.frame.middle)
  }

  claim @is_sound(setup, limits), @at.is_past(old @at, days.size)

  var done: Size = 0
  while done < days.size {
    end = min(done + stride, days.size)
    @go_by_hours(setup, limits, days[done..end])
    done = end
  }
}

inline fn Lanes.go_through_steady(edit self, setup: Setup, limits: Limits, air: F32, days: Days) {
  spec first = old @at.days
  proved require @is_sound(setup, limits),
    @at.days > 0,
    is_steady_air(air, @at.log, @at.days, @at.days + days, @at.frame.middle)
  claim @is_sound(setup, limits), @at.is_past(old @at, days)

  var done: Size = 0
  while done < days and not setup.is_one_way(@levels, air) {
    // Until the shares move one way, the lanes stay sound by going an hour at a time.
    invariant @is_sound(setup, limits), @at.is_past(old @at, done), done <= days

    @go_by_hours(setup, limits, [[air; day_hours]])
    done += 1
  }

  if done == days { return }
  spec (moisture, tested) = (@at.log[first * day_hours], @levels)
  proof all_start_settling(@at, setup, tested, moisture)
  while done < days {
    count = min(stride, days - done)
    step_by_days(
      setup,
      air,
      edit @levels,
      edit @swings[..count],
      @at,
      proof_only(moisture),
      proof_only(tested),
    )
    @records.add(limits, @swings[..count], count, @at)
    @at = proof_only(@at.after(@swings[..count], count))
    done += count
  }
}

simd fn run(
  panels: [Panel],
  course: Course,
  edit found: List<Bracket>,
  weather: ProofOnly<Weather>,
) {
  require panels.size <= lane_count
  proved require course.follows(weather.air())
  claim found.size == old found.size + panels.size, found[..old found.size] == old found
  claim every k in 0..panels.size {
    found[old found.size + k].holds(extremes.after(panels[k], weather.air(), weather.days))
  }

  simd512.enable()
  block = Block.of(panels, course.frame)
  spec gauges = panels.map(panel => gauge_of(panel, course.frame))
  setup = Setup.of(block, proof_only(gauges))
  spec start = Progress {
    gauges,
    log: weather.air(),
    frame: course.frame,
    days: 0,
    previous: Swing {},
  }

  limits = Limits.of(block, setup, proof_only(gauges))
  var state = Lanes {
    levels: setup.levels,
    records: Records {},
    swings: [Swing {}; stride],
    at: proof_only(start),
  }

  proof all_start(start, setup)
  for i, leg in course.legs {
    invariant state.is_sound(setup, limits), state.at.is_past(start, course.starts[i])

    match leg {
      :changing(days) => state.go_through_changes(setup, limits, days)
      :steady(air, days) => state.go_through_steady(setup, limits, air, days)
    }
  }

  state.records.add_brackets(setup.doubt, panels.size, edit found)
  prove every k in 0..panels.size {
    found[old found.size + k].holds(extremes.after(panels[k], weather.air(), weather.days))
  } by {
    bracket_holds(
      state.records.lane(k),
      gauges[k],
      start.log,
      weather.days,
      state.at.previous.span(k, gauges[k]),
    )
  }
}

// Each bracket holds the plain simulation's extremes, for any panel and a log of any length.
pub fn simulate(panels: [Panel], weather: Weather) -> List<Bracket> {
  claim result.size == panels.size
  claim every i in 0..panels.size {
    result[i].holds(extremes.after(panels[i], weather.air(), weather.days))
  }

  course = Course.of(weather)
  var found = List<Bracket>()
  found.reserve_exact(panels.size)
  while found.size < panels.size {
    invariant every i in 0..found.size {
      found[i].holds(extremes.after(panels[i], weather.air(), weather.days))
    }

    block = panels[found.size..].first_items(lane_count)
    run(block, course, edit found, proof_only(weather))
  }

  found
}
