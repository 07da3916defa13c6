// The quick simulation. Each lane steps one panel through the log in floats, with a third of the
// exact one's instructions, and brackets each extreme that the exact one would reach.
//
// An exact share closes on the air from its water rounded down. Without that rounding it's a linear
// filter, which takes one multiply-add an hour. The water's lead over the filter is a running mean
// of the fractions that were dropped, so it stays from 0 to 1, and the water rounded down is always
// within 1 of the filter. `Setup.doubt` adds the floats' own rounding to that.
import cpu/simd512
import ./extremes { Extremes }
import ./panel { Panel, Strain, TwoStrains, gain_bits, rate_bits }
import ./weather { Days, Weather, day_hours }

const lane_count = 32
type Row = [F32; lane_count]
const zeros: Row = [0.0; lane_count]

// The most that rounding changes an F32 by, as a fraction of it.
const rounding: F32 = 1.0 / 16_777_216.0

// In steady air, shares that move against the rest by no more than this strain are let pass.
const wobble: F32 = 0.0625

inline fn larger(a: F32, b: F32) -> F32 {
  if a > b { a } else { b }
}

inline fn smaller(a: F32, b: F32) -> F32 {
  if a < b { a } else { b }
}

// Moisture is measured from the middle of the log's range, which keeps the rounding small. No air
// is exactly there, so no level dwindles into the subnormal numbers, which are slow.
data Span { middle: F32, reach: F32 }

fn Span.of(weather: Weather) -> Span {
  (driest, dampest) = weather.driest_and_dampest()
  middle = F32((driest + dampest) / 2) + 0.5
  Span { middle, reach: middle - F32(driest) }
}

// The panels' numbers, turned so that each field is a vector.
data Block {
  rates: [Row; 4] = [[1.0; lane_count]; 4],
  gains: [Row; 4] = [zeros; 4],
  start: Row = zeros,
  presses_above: Row = zeros,
  crushes_above: Row = zeros,
  fails_above: Row = zeros,
}

inline fn Block.of(panels: [Panel]) -> Block {
  require panels.size <= lane_count

  var block = Block {}
  for k, panel in panels {
    for share in 0..4 {
      (block.rates[share][k], block.gains[share][k]) =
        (F32(panel.rates[share]), F32(panel.gains[share]))
    }

    block.start[k] = F32(panel.start)
    block.presses_above[k] = F32(panel.swell_room)
    block.crushes_above[k] = F32(extremes.crushes_above(panel))
    block.fails_above[k] = F32(extremes.fails_above(panel))
  }

  block
}

// A share's level is its moisture over its rate, so that an hour turns it into level * keeps + air.
// The swelling is the weighted sum of the levels, times `scale`, plus `offset`.
data Setup {
  levels: [Row; 4] = [zeros; 4],
  keeps: [Row; 4] = [zeros; 4],
  keeps_in_a_day: [Row; 4] = [zeros; 4],
  takes_in_a_day: [Row; 4] = [zeros; 4],
  lags: [Row; 4] = [zeros; 4],
  weights: [Row; 4] = [zeros; 4],  // The first is 1, which saves a multiplication.
  scale: Row = zeros,
  offset: Row = zeros,
  doubt: Row = zeros,  // how far the swelling can be from the exact one, in any hour
}

inline fn Setup.of(block: Block, span: Span) -> Setup {
  var setup = Setup {}, start = zeros, reach = zeros
  for k in 0..lane_count {
    start[k] = block.start[k] - span.middle
    reach[k] = larger(start[k].abs(), span.reach)
    first_gain = larger(block.gains[0][k] / F32(1 << gain_bits), rounding)
    setup.scale[k] = first_gain * (block.rates[0][k] / F32(1 << rate_bits))

    // The exact swelling is rounded down, which takes off a half, give or take a half.
    (setup.offset[k], setup.doubt[k]) = (-0.5, 0.5 + wobble + rounding * reach[k])
  }

  for share in 0..4 {
    for k in 0..lane_count {
      rate = block.rates[share][k] / F32(1 << rate_bits)
      gain = block.gains[share][k] / F32(1 << gain_bits)
      lag = 1.0 / rate
      setup.levels[share][k] = start[k] * lag
      setup.keeps[share][k] = 1.0 - rate
      setup.lags[share][k] = lag
      setup.weights[share][k] = gain * rate / setup.scale[k]
      setup.offset[k] -= gain * start[k]

      // Each hour rounds the moisture by a part of its reach, and that fades over the lag. The 96
      // covers every rounding that doesn't pile up, of which there are about half as many.
      setup.doubt[k] += gain * (1.0 + 1.01 * rounding * reach[k] * (lag + 96.0))

      var kept = F64(1.0 - rate)
      kept *= kept * kept
      for _ in 0..3 { kept *= kept }
      setup.keeps_in_a_day[share][k] = F32(if kept > 1e-20 { kept } else { 0.0 })
      setup.takes_in_a_day[share][k] = F32(1.0 - kept) * lag
    }
  }

  setup
}

inline fn Setup.sum(self, levels: [Row; 4], k: Int) -> F32 {
  two = levels[1][k].mul_add(@weights[1][k], levels[0][k])
  levels[3][k].mul_add(@weights[3][k], levels[2][k].mul_add(@weights[2][k], two))
}

// Whether, in every lane, all the shares are on one side of this air. For as long as it lasts, each
// panel then only swells or only shrinks, so a day's last hour is all that can set a record.
inline fn Setup.is_one_way(self, levels: [Row; 4], air: F32) -> Bool {
  var above = zeros, below = zeros, torn: u32 = 0
  for share in 0..4 {
    for k in 0..lane_count {
      excess = (levels[share][k] - air * @lags[share][k]) * @weights[share][k]
      (above[k], below[k]) = (above[k] + larger(excess, 0.0), below[k] + larger(-excess, 0.0))
    }
  }

  for k in 0..lane_count {
    torn |= if smaller(above[k], below[k]) * @scale[k] > wobble { 1 } else { 0 }
  }

  torn == 0
}

// The Extremes at one end of the brackets, with lengths that are still to be rounded inward.
data Bound {
  swelling: Row,
  shrinkage: Row,
  narrowing: Row,
  days_unpressed: [Days; lane_count],
  days_sound: [Days; lane_count],
}

// Lower than any swelling.
const far_below: Row = [-4e6; lane_count]

// Returns the best and the worst that can have happened. The state is in locals, because the fields
// of a record would be stored every hour.
simd fn run(panels: [Panel], weather: Weather, span: Span) -> (Bound, Bound) {
  require panels.size <= lane_count

  simd512.enable()
  block = Block.of(panels)
  setup = Setup.of(block, span)
  var levels = copy setup.levels, swelling = far_below, shrinkage = far_below
  var best_narrowing = far_below, worst_narrowing = far_below
  var best_unpressed = [Days(0); lane_count], worst_unpressed = [Days(0); lane_count]
  var best_sound = [Days(0); lane_count], worst_sound = [Days(0); lane_count], days_done: Days = 0
  for spell in weather.spells {
    var hours = [F32(0); day_hours], is_one_way = false
    for hour, air in spell.hours() { hours[hour] = F32(air) - span.middle }
    for _ in 0..spell.days() {
      is_one_way = is_one_way
        or (spell is :steady(_, _) and days_done > 0 and setup.is_one_way(levels, hours[0]))
      var highest = [-F32.infinity(); lane_count], lowest = [F32.infinity(); lane_count]
      if is_one_way {
        for share in 0..4 {
          for k in 0..lane_count {
            taken = hours[0] * setup.takes_in_a_day[share][k]
            levels[share][k] = levels[share][k].mul_add(setup.keeps_in_a_day[share][k], taken)
          }
        }

        for k in 0..lane_count { highest[k] = setup.sum(levels, k) }
        lowest = copy highest
      } else {
        for air in hours {
          for share in 0..4 {
            for k in 0..lane_count {
              levels[share][k] = levels[share][k].mul_add(setup.keeps[share][k], air)
            }
          }

          for k in 0..lane_count {
            sum = setup.sum(levels, k)
            (highest[k], lowest[k]) = (larger(highest[k], sum), smaller(lowest[k], sum))
          }
        }
      }

      days_done += 1
      for k in 0..lane_count {
        doubt = setup.doubt[k]
        high = highest[k].mul_add(setup.scale[k], setup.offset[k])
        low = lowest[k].mul_add(setup.scale[k], setup.offset[k])

        // At best the day's crushing came after its narrowest hour, and at worst before it.
        least_crushed = larger(swelling[k] - (block.crushes_above[k] + doubt), 0.0)
        (swelling[k], shrinkage[k]) = (larger(swelling[k], high), larger(shrinkage[k], -low))
        most_crushed = larger(swelling[k] - (block.crushes_above[k] - doubt), 0.0)
        best_narrowing[k] = larger(best_narrowing[k], least_crushed - low)
        worst_narrowing[k] = larger(worst_narrowing[k], most_crushed - low)

        // The exact lengths are whole numbers, so one that's below a threshold plus 1 is within it.
        (presses_above, fails_above) = (block.presses_above[k], block.fails_above[k])
        best_unpressed[k] = if swelling[k] <= presses_above + doubt {
          days_done
        } else {
          best_unpressed[k]
        }

        worst_unpressed[k] = if swelling[k] < presses_above + 1.0 - doubt {
          days_done
        } else {
          worst_unpressed[k]
        }

        best_sound[k] = if best_narrowing[k] <= fails_above + doubt {
          days_done
        } else {
          best_sound[k]
        }

        worst_sound[k] = if worst_narrowing[k] < fails_above + 1.0 - doubt {
          days_done
        } else {
          worst_sound[k]
        }
      }
    }
  }

  var best = Bound {
    swelling,
    shrinkage,
    narrowing: best_narrowing,
    days_unpressed: best_unpressed,
    days_sound: best_sound,
  }

  var worst = Bound {
    swelling,
    shrinkage,
    narrowing: worst_narrowing,
    days_unpressed: worst_unpressed,
    days_sound: worst_sound,
  }

  for k in 0..lane_count {
    doubt = setup.doubt[k]
    (best.swelling[k], worst.swelling[k]) =
      ((swelling[k] - doubt).ceil(), (swelling[k] + doubt).floor())
    (best.shrinkage[k], worst.shrinkage[k]) =
      ((shrinkage[k] - doubt).ceil(), (shrinkage[k] + doubt).floor())
    best.narrowing[k] = (best_narrowing[k] - doubt).ceil()
    worst.narrowing[k] = (worst_narrowing[k] + doubt).floor()
  }

  (best, worst)
}

// An extreme starts at 0, and its type has its largest value.
inline fn Bound.lane(self, k: Int) -> Extremes {
  Extremes {
    swelling: Strain(@swelling[k].to_int_clamped(0, 1_000_000)),
    shrinkage: Strain(@shrinkage[k].to_int_clamped(0, 1_000_000)),
    narrowing: TwoStrains(@narrowing[k].to_int_clamped(0, 2_000_000)),
    days_unpressed: @days_unpressed[k],
    days_sound: @days_sound[k],
  }
}

pub data Bracket { best: Extremes, worst: Extremes }

pub fn Bracket.holds(self, exact: Extremes) -> Bool {
  @best.swelling <= exact.swelling <= @worst.swelling
    and @best.shrinkage <= exact.shrinkage <= @worst.shrinkage
    and @best.narrowing <= exact.narrowing <= @worst.narrowing
    and @best.days_unpressed >= exact.days_unpressed >= @worst.days_unpressed
    and @best.days_sound >= exact.days_sound >= @worst.days_sound
}

pub fn simulate(panels: [Panel], weather: Weather) -> List<Bracket> {
  span = Span.of(weather)
  var found = List<Bracket>()
  found.reserve_exact(panels.size)
  for block in panels.chunks(lane_count) {
    (best, worst) = run(block, weather, span)
    for k in 0..block.size {
      found.push(Bracket { best: best.lane(k), worst: worst.lane(k) })
    }
  }

  found
}
