// One share of a board, in floats.
//
// An exact share closes on the air from its water rounded down. Without that rounding it's a linear
// filter, which takes one multiply-add an hour. pace_proof.stet shows how near the two stay.
part pace_proof

import ./panel { Rate, Water, gain_bits, rate_bits }
import ./sorption { Moisture }
import ./weather { day_hours }

// Moisture is measured from the middle of the log's range, which keeps the rounding small. No air
// is exactly there, so no level dwindles into the subnormal numbers, which are slow.
pub inline fn centered(moisture: Moisture, middle: Moisture) -> F32 { F32(moisture - middle) - 0.5 }

// The least is only here to give the proof some slack.
pub type Reach = i32 where 64 <= it <= 30_002

// Every air and every share's moisture is within `reach` of the middle, with 2 to spare.
pub data Frame { middle: Moisture, reach: Reach }

pub inline fn Frame.taking_in(self, moisture: Moisture) -> Frame {
  Frame { middle: @middle, reach: max(@reach, max(moisture - @middle, @middle - moisture) + 2) }
}

// A share's level is its moisture over its rate, so an hour turns it into level * keeps + air.
pub data Pace { rate: F32, lag: F32, keeps: F32, keeps_in_a_day: F32, takes_in_a_day: F32 }

inline fn squared(number: F64) -> F64 { number * number }

// `whole_rate` is a Rate.
pub inline fn Pace.of(whole_rate: F32) -> Pace {
  rate = whole_rate / F32(1 << rate_bits)
  lag = 1.0 / rate
  hourly = F64(1.0 - rate)
  kept = squared(squared(squared(hourly * squared(hourly))))
  Pace {
    rate,
    lag,
    keeps: 1.0 - rate,
    keeps_in_a_day: F32(if kept > 1e-20 { kept } else { 0.0 }),
    takes_in_a_day: F32(1.0 - kept) * lag,
  }
}
