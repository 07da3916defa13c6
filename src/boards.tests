import random
import ./materials { Finish }

// The rate of a share that has no gain changes no forecast.
fn that_matters(response: Response) -> Response {
  var rates = response.rates
  for share, edit rate in rates {
    if response.gains[share] == 0 { rate = 1 }
  }

  Response { ..response, rates }
}

fn expect_plain(timbers: [Timber]) {
  expect responses(timbers).map(that_matters)
    == timbers.map(timber => that_matters(panel.response(timber.board, timber.swelling)))
}

test "any board that a list can describe responds as in the plain code" (seed: u64, count: u8) {
  var rng = random.new(seed), timbers = List<Timber>()
  for _ in 0..count % 70 {
    board = Board {
      thickness: 0.1 * F64(10_000).pow(rng.float()),
      diffusivity: 0.001 * F64(100_000).pow(rng.float()),
      front: Finish.all[rng.below(Finish.all.size)].conductance,
      back: Finish.all[rng.below(Finish.all.size)].conductance,
    }

    timbers.push(Timber { board, swelling: 0.01 + 0.79 * rng.float() })
  }

  expect_plain(timbers)
}

test "so do the boards at the ends of the ranges" {
  board = Board {
    thickness: each(0.1, 1000.0),
    diffusivity: each(0.001, 100.0),
    front: each(0.012, 1.8),
    back: each(0.012, 1.8),
  }

  expect_plain([Timber { board, swelling: 0.01 }, Timber { board, swelling: 0.8 }])
}

test "the lanes answer for an ordinary board, and leave a gain on the edge to the plain code" {
  found =
    solve(Block { front: [1.2; lane_count], back: [72.0; lane_count], hours: [480.0; lane_count] })
  expect rounded(found, 0, 0.3) is not none
  expect rounded(found, 0, 5000.5 / (found.weights[0][0] * 20_480.0)) is none
}

test "a rate on the edge is left to the plain code too" {
  var found =
    solve(Block { front: [1.2; lane_count], back: [72.0; lane_count], hours: [480.0; lane_count] })
  found.rates[1][0] = 2000.0 + each(-1e-7, 0.0, 1e-7)
  expect rounded(found, 0, 0.3) is none
}
