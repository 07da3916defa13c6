// A panel as the simulations see it. Everything is a whole number, so that the vector simulation
// and the plain one can agree exactly.
import ./diffusion { share_count }
import ./sorption { Moisture }

// A change of width, in millionths of the width that was measured.
pub type Strain = i32 where 0 <= it <= 1_000_000
pub type TwoStrains = i32 where 0 <= it <= 2_000_000
pub type Limit = Strain where it > 0

// The part of its distance to the air that a share closes in an hour, out of 1 << rate_bits.
pub const rate_bits = 16
pub type Rate = i32 where 1 <= it <= 1 << rate_bits

// A share's Moisture with rate_bits of fraction, so that a slow share's tiny steps still add up.
pub type Water = i32 where 0 <= it < 30_001 << rate_bits

// The Strain that one unit of Moisture in a share adds, times 1 << gain_bits.
pub const gain_bits = 11
pub type Gain = i32 where 0 <= it <= 16_384

// An hour of the log, counted from 0. No log has more hours than the years 0 to 9999.
pub const max_hours = 10_000 * 366 * 24
pub type Hour = Int where 0 <= it < max_hours

// Either kind of frame stops a panel that has used up its room to swell. They differ once it has
// used up its room to shrink: a fixed panel is stretched, and a floating one leaves a gap.
pub type Joint = fixed | floating

pub data Panel {
  start: Moisture,  // when it was measured, at rest and the same all the way through
  rates: [Rate; share_count],
  gains: [Gain; share_count],
  joint: Joint,
  swell_room: Strain,
  shrink_room: Strain,
  crush_limit: Strain,  // Any more squeezing than this is lasting.
  strain_limit: Limit,  // Any more stretching than this may split it.
}

// What happened to a panel over a log.
pub data Outcome {
  most_swelling: Strain = 0,   // as it would be with no frame
  most_shrinkage: Strain = 0,  // the same
  crushed: Strain = 0,         // the lasting compression at the end
  most_compression: Strain = 0,
  most_tension: TwoStrains = 0,
  widest_gap: TwoStrains = 0,
  first_pressed: Hour? = none,
  first_gap: Hour? = none,
  first_over_limit: Hour? = none,
}

pub fn hourly_rate(share: diffusion.Share) -> Rate {
  closed = 1.0 - (-1.0 / share.lag_hours).exp()

  // Rounding up errs toward more movement, and keeps the slowest share from standing still.
  Rate((closed * F64(1 << rate_bits)).ceil().to_int() else panic("a lag is never negative"))
}

// `swelling` is the percent of its width that the wood gains for each percent of moisture.
pub fn gain(share: diffusion.Share, swelling: F64) -> Gain {
  strain_per_unit = share.weight * swelling * 10.0
  Gain((strain_per_unit * F64(1 << gain_bits)).round().to_int() else panic("a weight is finite"))
}

// How a board's shares follow the air, and how much each of them widens it.
pub data Response { rates: [Rate; share_count], gains: [Gain; share_count] }

pub fn response(board: diffusion.Board, swelling: F64) -> Response {
  var rates = [Rate(1); share_count], gains = [Gain(0); share_count]
  for i, share in board.shares() {
    (rates[i], gains[i]) = (hourly_rate(share), gain(share, swelling))
  }

  Response { rates, gains }
}
