// The quick simulation. Each lane steps one panel through the log in floats, with under half of the
// exact one's instructions, and brackets each extreme that the exact one would reach.
part records, estimates_proof

import cpu/simd512
import ./extremes { Extremes }
import ./gauge { Gauge, Share }
import ./lanes
import ./pace { Frame, Pace, centered }
import ./panel { Panel, Strain, TwoStrains, gain_bits }
import ./weather { Days, Weather, day_hours }

const lane_count = 32
type Row = [F32; lane_count]
const zeros: Row = [0.0; lane_count]

// The most that rounding changes an F32 by, as a fraction of it.
pub const rounding: F32 = 1.0 / 16_777_216.0

// In steady air, shares that move against the rest by no more than this strain are let pass.
pub const wobble: F32 = 0.0625

pub inline fn larger(a: F32, b: F32) -> F32 {
  if a > b { a } else { b }
}

pub inline fn smaller(a: F32, b: F32) -> F32 {
  if a < b { a } else { b }
}

data Course { frame: Frame, legs: List<Leg> }

type Day = [F32; day_hours]
type Leg = steady(air: F32, days: Days) | changing(List<Day>)

fn Course.of(weather: Weather) -> Course {
  (driest, dampest) = weather.driest_and_dampest()
  middle = (driest + dampest) / 2
  var legs = List<Leg>()
  for spell in weather.spells {
    var day = [F32(0); day_hours]
    for hour, air in spell.hours() { day[hour] = centered(air, middle) }

    // The first day goes by the hour, since a day that's taken in one step needs a day before it.
    if spell is :steady(_, days) and legs.is_empty() and days > 0 {
      legs = [:changing([day]), :steady(day[0], days - 1)]
    } else if spell is :steady(_, days) {
      if days > 0 { legs.push(:steady(day[0], days)) }
    } else if edit legs.last() is some(:changing(days)) {
      days.push(day)
    } else {
      legs.push(:changing([day]))
    }
  }

  Course { frame: Frame { middle, reach: 64 }.taking_in(driest).taking_in(dampest), legs }
}

// The panels' numbers, turned so that each field is a vector.
data Block {
  rates: [Row; 4] = [[1.0; lane_count]; 4],
  gains: [Row; 4] = [zeros; 4],
  start: Row = zeros,
  reach: Row = zeros,
  presses_above: Row = zeros,
  crushes_above: Row = zeros,
  fails_above: Row = zeros,
}

inline fn Block.of(panels: [Panel], frame: Frame) -> Block {
  require panels.size <= lane_count
  claim every k in 0..panels.size { result.has(k, gauge_of(panels[k], frame)) }

  var block = Block {}
  for k, panel in panels {
    invariant every done in 0..k { block.has(done, gauge_of(panels[done], frame)) }

    for share in 0..4 {
      (block.rates[share][k], block.gains[share][k]) =
        (F32(panel.rates[share]), F32(panel.gains[share]))
    }

    block.start[k] = centered(panel.start, frame.middle)
    block.reach[k] = F32(frame.taking_in(panel.start).reach)
    block.presses_above[k] = F32(panel.swell_room)
    block.crushes_above[k] = F32(extremes.crushes_above(panel))
    block.fails_above[k] = F32(extremes.fails_above(panel))
  }

  block
}

// The swelling is the weighted sum of the levels, times `scale`, plus `offset`.
data Setup {
  levels: [Row; 4] = [zeros; 4],
  keeps: [Row; 4] = [zeros; 4],
  keeps_in_a_day: [Row; 4] = [zeros; 4],
  takes_in_a_day: [Row; 4] = [zeros; 4],
  lags: [Row; 4] = [zeros; 4],
  weights: [Row; 4] = [zeros; 4],  // The first is 1, which saves a multiplication.
  scale: Row = zeros,
  offset: Row = zeros,
  doubt: Row = zeros,  // how far the swelling can be from the exact one, in any hour
}

// An exact share is within 1 of its level's moisture, but for the floats' rounding. Each hour
// rounds the moisture by a part of its reach, and that fades over the lag. The 128 covers every
// rounding that doesn't pile up.
pub inline fn doubt_of_share(gain: F32, lag: F32, reach: F32) -> F32 {
  gain * (1.0 + 6.02e-8 * reach * (lag + 128.0))
}

// The exact swelling is rounded down, which takes off a half, give or take a half. The rest covers
// the roundings that are small whatever the gains are.
pub const least_doubt: F32 = 0.5 + wobble + 0.05

inline fn Setup.add_share(edit self, block: Block, share: Share) {
  claim every k in 0..lane_count { @has_added(old self, block, share, k) }
  claim every other in 0..4 { other == share or @is_as_before(old self, other) }
  claim identical(@scale, old @scale)

  for k in 0..lane_count {
    invariant every done in 0..k { @has_added(old self, block, share, done) }
    invariant every later in k..lane_count {
      identical(@offset[later], (old @offset)[later])
        and identical(@doubt[later], (old @doubt)[later])
    }

    invariant every other in 0..4 { other == share or @is_as_before(old self, other) }

    (paced, gain) = (Pace.of(block.rates[share][k]), block.gains[share][k] / F32(1 << gain_bits))
    @levels[share][k] = block.start[k] * paced.lag
    @keeps[share][k] = paced.keeps
    @keeps_in_a_day[share][k] = paced.keeps_in_a_day
    @takes_in_a_day[share][k] = paced.takes_in_a_day
    @lags[share][k] = paced.lag
    @weights[share][k] = gain * paced.rate / @scale[k]
    @offset[k] -= gain * block.start[k]
    @doubt[k] += doubt_of_share(gain, paced.lag, block.reach[k])
  }
}

inline fn Setup.of(block: Block, gauges: ProofOnly<List<Gauge>>) -> Setup {
  proved require gauges.size <= lane_count
  proved require every k in 0..gauges.size { block.has(k, gauges[k]) }
  claim every k in 0..gauges.size { result.has(k, gauges[k]) }

  var setup = Setup {}
  for k in 0..lane_count {
    invariant every done in 0..min(k, gauges.size) { setup.has_shares(done, gauges[done], 0) }

    first_gain = larger(block.gains[0][k] / F32(1 << gain_bits), rounding)
    setup.scale[k] = first_gain * Pace.of(block.rates[0][k]).rate
    (setup.offset[k], setup.doubt[k]) = (-0.5, least_doubt)
  }

  for share in 0..4 {
    invariant every k in 0..gauges.size { setup.has_shares(k, gauges[k], share) }

    spec before = setup
    setup.add_share(block, share)
    prove every k in 0..gauges.size { setup.has_shares(k, gauges[k], share + 1) } by {
      adds_its_share(before, setup, block, share, k, gauges[k])
    }
  }

  prove every k in 0..gauges.size { setup.has(k, gauges[k]) } by {
    has_all_shares(setup, k, gauges[k])
  }

  setup
}

inline fn Setup.sum(self, levels: [Row; 4], k: Int) -> F32 {
  two = levels[1][k].mul_add(@weights[1][k], levels[0][k])
  levels[3][k].mul_add(@weights[3][k], levels[2][k].mul_add(@weights[2][k], two))
}

// Whether, in every lane, all the shares are on one side of this air. For as long as it lasts, each
// panel then only swells or only shrinks, so a day's last hour is all that can set a record.
inline fn Setup.is_one_way(self, levels: [Row; 4], air: F32) -> Bool {
  var above = zeros, below = zeros, torn: u32 = 0
  for share in 0..4 {
    for k in 0..lane_count {
      excess = (levels[share][k] - air * @lags[share][k]) * @weights[share][k]
      (above[k], below[k]) = (above[k] + larger(excess, 0.0), below[k] + larger(-excess, 0.0))
    }
  }

  for k in 0..lane_count {
    torn |= if smaller(above[k], below[k]) * @scale[k] > wobble { 1 } else { 0 }
  }

  torn == 0
}

// A day's highest and lowest weighted sums.
data Swing { highest: Row = zeros, lowest: Row = zeros }

// The lanes go this many days at a time, and the records are then brought up to date. Each of those
// loops needs all the registers, so they take turns, and work on local copies.
const stride = 32

simd fn step_by_hours(setup: Setup, days: [Day], edit reached: [Row; 4], edit swings: [Swing]) {
  require days.size <= swings.size

  simd512.enable()
  var levels = reached
  for i, day in days {
    var highest = [-F32.infinity(); lane_count], lowest = [F32.infinity(); lane_count]
    for air in day {
      for share in 0..4 {
        for k in 0..lane_count {
          levels[share][k] = levels[share][k].mul_add(setup.keeps[share][k], air)
        }
      }

      for k in 0..lane_count {
        sum = setup.sum(levels, k)
        (highest[k], lowest[k]) = (larger(highest[k], sum), smaller(lowest[k], sum))
      }
    }

    swings[i] = Swing { highest, lowest }
  }

  reached = levels
}

// This is for steady air, once `is_one_way` is true of it.
simd fn step_by_days(setup: Setup, air: F32, edit reached: [Row; 4], edit swings: [Swing]) {
  simd512.enable()
  var levels = copy reached, taken = [zeros; 4]
  for share in 0..4 {
    for k in 0..lane_count { taken[share][k] = air * setup.takes_in_a_day[share][k] }
  }

  for edit swing in swings {
    for share in 0..4 {
      for k in 0..lane_count {
        levels[share][k] = levels[share][k].mul_add(setup.keeps_in_a_day[share][k], taken[share][k])
      }
    }

    for k in 0..lane_count {
      sum = setup.sum(levels, k)
      (swing.highest[k], swing.lowest[k]) = (sum, sum)
    }
  }

  reached = levels
}

simd fn run(panels: [Panel], course: Course, edit found: List<Bracket>) {
  require panels.size <= lane_count

  simd512.enable()
  block = Block.of(panels, course.frame)
  spec gauges = panels.map(panel => gauge_of(panel, course.frame))
  setup = Setup.of(block, proof_only(gauges))
  var levels = copy setup.levels, records = Records {}, swings = [Swing {}; stride]
  limits = Limits.of(block, setup)
  for leg in course.legs {
    match leg {
      :changing(days) => for some_days in days.chunks(stride) {
        step_by_hours(setup, some_days, edit levels, edit swings)
        records.add(limits, swings[..some_days.size])
      }
      :steady(air, days) => {
        var done = 0
        while done < days and not setup.is_one_way(levels, air) {
          step_by_hours(setup, [[air; day_hours]], edit levels, edit swings)
          records.add(limits, swings[..1])
          done += 1
        }

        for first in done..days by stride {
          count = min(stride, days - first)
          step_by_days(setup, air, edit levels, edit swings[..count])
          records.add(limits, swings[..count])
        }
      }
    }
  }

  records.add_brackets(setup.doubt, panels.size, edit found)
}

pub fn simulate(panels: [Panel], weather: Weather) -> List<Bracket> {
  spec exact = lanes.simulate(panels, weather)
  tested claim result.size == panels.size
    and every i in 0..panels.size { result[i].holds(exact[i]) }

  course = Course.of(weather)
  var found = List<Bracket>()
  found.reserve_exact(panels.size)
  for block in panels.chunks(lane_count) { run(block, course, edit found) }
  found
}
