import ./panel { Panel }
import ./plain
import ./samples
import ./sorption { Moisture }

// The fraction of a sudden change in the air that the board has taken up after some hours.
fn uptake(board: Board, hours: F64) -> F64 {
  board.shares().sum(share => share.weight * (1.0 - (-hours / share.lag_hours).exp()))
}

// The same, by passing water between thin layers. It knows nothing of the series.
fn uptake_by_layers(board: Board, hours: F64) -> F64 {
  layers = 24
  depth = board.thickness / F64(layers)
  steps = (hours * board.diffusivity / (depth * depth) * 4.0).ceil()
  inside = board.diffusivity / depth
  var wet = List.filled(layers, 0.0), flow = List.filled(layers + 1, 0.0)
  for _ in 0..(steps.to_int() else panic("a finite time")) {
    flow[0] = (1.0 - wet[0]) / (1.0 / board.front + 0.5 / inside)
    flow[layers] = (wet[layers - 1] - 1.0) / (1.0 / board.back + 0.5 / inside)
    for i in 1..layers { flow[i] = (wet[i - 1] - wet[i]) * inside }
    for i in 0..layers { wet[i] += (flow[i] - flow[i + 1]) * hours / steps / depth }
  }

  wet.sum() / F64(layers)
}

test "the shares follow a layered simulation to within 1% of the change" {
  (front, back) = each((1.8, 1.8), (0.02, 1.8), (1.8, 0.02), (0.02, 0.03))
  board = Board { thickness: each(4.0, 18.0, 60.0), diffusivity: 0.3, front, back }
  hours = each(0.01, 0.05, 0.3) * board.thickness * board.thickness / board.diffusivity
  expect (uptake(board, hours) - uptake_by_layers(board, hours)).abs() < 0.01
}

test "a board with open faces has the textbook's first term" {
  first = Board { thickness: 10.0, diffusivity: 1.0, front: 1e9, back: 1e9 }.shares()[0]
  expect (first.weight - 8.0 / (pi * pi)).abs() < 1e-6
  expect (first.lag_hours - 100.0 / (pi * pi)).abs() < 1e-6
}

test "the weights add up to 1, from the thinnest sealed board to the thickest bare one" {
  shares = Board {
    thickness: each(0.1, 12.0, 1000.0),
    diffusivity: each(0.001, 0.3, 100.0),
    front: each(0.01, 1.8),
    back: each(0.01, 1.8),
  }.shares()

  expect shares.all(share => share.weight >= 0.0 and share.lag_hours >= 0.0)
  expect (shares.sum(share => share.weight) - 1.0).abs() < 1e-6
}

test "a board's whole-number simulation follows the layers to within 1% too, up to 25 mm" {
  (front, back) = each((1.8, 1.8), (0.03, 1.8), (0.012, 0.012))
  board = Board { thickness: each(8.0, 18.0, 25.0), diffusivity: 0.2, front, back }
  hours = each(48, 500, 1500)
  response = panel.response(board, 0.3)
  rounded = Panel { ..samples.quick, rates: response.rates, gains: response.gains }

  // Five percent more moisture would widen it by 15,000 millionths in the end.
  swollen = plain.simulate(rounded, List.filled(hours, Moisture(15_000))).most_swelling
  expect (F64(swollen) / 15_000.0 - uptake_by_layers(board, F64(hours))).abs() < 0.01
}
