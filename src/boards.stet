// Works out the rates and gains of many boards at once, one in each lane.
//
// It solves the series of diffusion.stet with less trigonometry, so its last digits differ. They
// only matter to a number that's about to round the other way, and such a board is done again by
// the plain code.
import math { pi }
import cpu/simd512
import ./diffusion { Board, first_terms, share_count }
import ./panel { Gain, Rate, Response, gain_bits, rate_bits }

const lane_count = 32
type Vector = [F64; lane_count]
const zeros: Vector = [0.0; lane_count]

// Taylor's series for atan(q) / q, in powers of q squared. It's within 1e-13 up to tan(pi / 8).
const atan_series = List.filled_by(15, n => F64(1 - n % 2 * 2) / F64(2 * n + 1))

// The angle of a point that's above the x axis.
inline fn angle_of(x: F64, y: F64) -> F64 {
  // Turn the point by the multiple of 45 degrees that brings it nearest to the axis.
  side = x.abs()
  (is_low, is_high) = (y < 0.414 * side, side < 0.414 * y)
  turn = if is_low { 0.0 } else if is_high { pi / 2.0 } else { pi / 4.0 }
  rise = if is_low { y } else if is_high { -side } else { y - side }
  run = if is_low { side } else if is_high { y } else { y + side }

  slope = rise / run
  var series = 0.0
  for n in reverse 0..15 { series = series.mul_add(slope * slope, atan_series[n]) }
  angle = series.mul_add(slope, turn)
  if x < 0.0 { pi - angle } else { angle }
}

// e to the power of -z, for z from 0 to 12.
inline fn decay(z: F64) -> F64 {
  var power = 1.0
  for n in reverse 1..=10 { power = power.mul_add(z * (-1.0 / 64.0 / F64(n)), 1.0) }
  for _ in 0..6 { power *= power }
  power
}

// Each face's Biot number, and thickness squared over diffusivity.
data Block { front: Vector, back: Vector, hours: Vector }

// Moves each wave to the nth root of x = n pi + atan(front / x) + atan(back / x), by Newton's
// method. The two arctangents add up to one angle.
inline fn find_waves(block: Block, n: Int, edit waves: Vector) {
  loop {
    var unsettled: u64 = 0
    for k in 0..lane_count {
      (x, front, back) = (waves[k], block.front[k], block.back[k])
      shortfall = F64(n) * pi - x + angle_of(x.mul_add(x, -front * back), x * (front + back))
      (by_front, by_back) = (x.mul_add(x, front * front), x.mul_add(x, back * back))
      both = by_front * by_back
      step = shortfall * both / front.mul_add(by_back, back.mul_add(by_front, both))
      waves[k] = x + step

      // What's left after a step is about its square, over x cubed if x is large.
      unsettled |= if step.abs() > 1e-6 * x * (1.0 + x) { 1 } else { 0 }
    }

    if unsettled == 0 { return }
  }
}

// The numbers before they're rounded, and how far a rate may be from the plain code's.
data Unrounded {
  weights: [Vector; share_count],
  rates: [Vector; share_count],
  doubts: [Vector; share_count],
}

simd fn solve(block: Block) -> Unrounded {
  simd512.enable()
  var waves = zeros, first_weights = zeros, rest = [1.0; lane_count]
  var found = Unrounded { weights: [zeros; 4], rates: [zeros; 4], doubts: [zeros; 4] }
  for k in 0..lane_count {
    // This is near the first root whether the faces are sealed or open.
    (sum, product) = (block.front[k] + block.back[k], block.front[k] * block.back[k])
    waves[k] = ((sum + product) / (1.0 + 0.38 * sum + 0.1 * product)).sqrt()
  }

  for share in 0..share_count {
    var weights = zeros, lags = zeros
    for n in first_terms[share]..first_terms[share + 1] {
      find_waves(block, n, edit waves)
      sign = F64(1 - n % 2 * 2)
      for k in 0..lane_count {
        // At a root, the sines in a term's weight come out of Pythagoras.
        (x, front, back) = (waves[k], block.front[k], block.back[k])
        (by_front, by_back) = (x.mul_add(x, front * front), x.mul_add(x, back * back))
        both = by_front * by_back
        sines = (front * front).mul_add(by_back, back * back * by_front)
          + sign * 2.0 * front * back * both.sqrt()
        inverse = 1.0 / (x * x * x * x * front.mul_add(by_back, back.mul_add(by_front, both)))
        lag = 2.0 * sines * inverse
        weights[k] += lag * x * x
        lags[k] += lag

        // Follow the equation's slope here toward the next root.
        waves[k] = x + pi * both * inverse * x * x * x * x
      }
    }

    var rates = zeros, doubts = zeros
    is_last = share == share_count - 1
    if share == 0 { first_weights = weights }
    for k in 0..lane_count {
      weights[k] = if is_last { rest[k] } else { weights[k] }
      rest[k] -= weights[k]

      // From 12 up, every rate is the largest.
      ratio = weights[k] / (lags[k] * block.hours[k])
      z = if (0.0 < ratio) & (ratio < 12.0) { ratio } else { 12.0 }
      left = decay(z) * F64(1 << rate_bits)
      rates[k] = F64(1 << rate_bits) - left

      // The plain code's roots are only good to 5e-11. The last share has what the others leave, so
      // their errors count for more in it. The two have never differed by a fifth of this doubt.
      others = if is_last { (1.0 - first_weights[k]) / weights[k] } else { 0.0 }
      doubts[k] = 1e-6 + left * z * (2e-8 + 1e-9 * others.abs())
    }

    (found.weights[share], found.rates[share], found.doubts[share]) = (weights, rates, doubts)
  }

  found
}

// Returns none if a number is too near the edge between two roundings.
inline fn rounded(found: Unrounded, k: Int, swelling: F64) -> Response? {
  var response = Response { rates: [1; share_count], gains: [0; share_count] }, is_sure = true
  for share in 0..share_count {
    gain = found.weights[share][k] * swelling * F64(10 << gain_bits)
    (rate, doubt) = (found.rates[share][k], found.doubts[share][k])
    (whole_gain, whole_rate) = (gain.round_half_even(), rate.ceil())
    is_rate_sure = (doubt < whole_rate - rate) & (whole_rate - rate < 1.0 - doubt)
    is_sure &= ((gain - whole_gain).abs() < 0.4999) & ((whole_gain == 0.0) | is_rate_sure)
    response.gains[share] = Gain(try whole_gain.to_int(0, 16_384))
    response.rates[share] = Rate(try whole_rate.to_int(1, 1 << rate_bits))
  }

  if is_sure { response } else { none }
}

// A board, and the percent of its width that it gains for each percent of moisture.
pub data Timber { board: Board, swelling: F64 }

// Each is the same as `panel.response`, apart from the rate of a share that has no gain.
pub simd fn responses(timbers: [Timber]) -> List<Response> {
  var found = List<Response>()
  found.reserve_exact(timbers.size)
  for some_timbers in timbers.chunks(lane_count) {
    var block = Block {
      front: [1.0; lane_count],
      back: [1.0; lane_count],
      hours: [1.0; lane_count],
    }

    for k, Timber { board, .. } in some_timbers {
      slowness = board.thickness / board.diffusivity
      (block.front[k], block.back[k]) = (board.front * slowness, board.back * slowness)
      block.hours[k] = board.thickness * slowness
    }

    unrounded = solve(block)
    for k, Timber { board, swelling } in some_timbers {
      found.push(rounded(unrounded, k, swelling) else panel.response(board, swelling))
    }
  }

  found
}
