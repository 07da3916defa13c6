// How quickly a board's moisture follows the air.
//
// Water diffuses through the thickness of a board, and crosses a finish on each face. The exact
// solution for the board's mean moisture is a series, in which each term is a share of the wood
// that closes on the air at its own rate. So a simulation needs no grid of layers, and an hour's
// step is stable for a veneer and for a beam alike. Neighboring terms are merged to leave four
// shares.
import math { pi }

pub const share_count = 4

// Share i merges the terms from first_terms[i] up to first_terms[i + 1].
pub const first_terms = [0, 1, 3, 7, 15]

pub data Board {
  thickness: F64,    // in mm
  diffusivity: F64,  // in square mm an hour
  front: F64,        // how readily water crosses that face, in mm an hour
  back: F64,
} where thickness > 0.0, diffusivity > 0.0, front > 0.0, back > 0.0

// A fraction of the wood, and the hours in which it closes all but 1/e of its distance to the air.
pub data Share { weight: F64, lag_hours: F64 }

// Returns the nth root of x = n pi + atan(front / x) + atan(back / x), for two Biot numbers.
fn wave_number(n: Int, front: F64, back: F64) -> F64 {
  // The difference of the two sides rises and is concave, so Newton's method climbs to the root
  // from any start below it. This start is below it because atan(y) > y / (1 + y).
  biot = max(front, back)
  var x = if n == 0 { min(biot.sqrt(), 1.0) / 2.0 } else { F64(n) * pi }
  loop {
    shortfall = F64(n) * pi + (front / x).atan() + (back / x).atan() - x
    step = shortfall / (1.0 + front / (x * x + front * front) + back / (x * x + back * back))
    x += step
    if step < x * 1e-5 { return x }
  }
}

// The nth term has the profile cos(wave * depth - phase), where depth runs from 0 to 1.
fn Board.term(self, n: Int) -> Share {
  front = @front * @thickness / @diffusivity
  wave = wave_number(n, front, @back * @thickness / @diffusivity)
  phase = (front / wave).atan()
  mean = ((wave - phase).sin() + phase.sin()) / wave
  mean_square = 0.5 + ((2.0 * (wave - phase)).sin() + (2.0 * phase).sin()) / (4.0 * wave)
  Share {
    weight: mean * mean / mean_square,
    lag_hours: @thickness * @thickness / (@diffusivity * wave * wave),
  }
}

// Returns the shares from the slowest to the quickest. Their weights add up to 1.
pub fn Board.shares(self) -> [Share; share_count] {
  var shares = [Share { weight: 0.0, lag_hours: 0.0 }; share_count], rest = 1.0
  for i, edit share in shares {
    var weighted_lag = 0.0
    for n in first_terms[i]..first_terms[i + 1] {
      term = @term(n)
      share.weight += term.weight
      weighted_lag += term.weight * term.lag_hours
    }

    rest -= share.weight

    // The endless tail of the series is the skin of the board, which has next to no lag. Rounding
    // can leave it a hair below zero.
    if i == share_count - 1 { share.weight += max(rest, 0.0) }
    if share.weight > 0.0 { share.lag_hours = weighted_lag / share.weight }
  }

  shares
}
