// The fast simulation. Each lane of a vector steps one panel through the whole log, so a block's
// state stays in registers, and the blocks are shared among the cores.
import parallel
import ./panel { Gain, Hour, Outcome, Panel, Rate, Strain, Water, gain_bits, max_hours, rate_bits }
import ./plain
import ./sorption { Moisture }

const lane_count = 16

// These ranges show that nothing in the hot loop overflows, so it has no guards.
type TwoStrains = i32 where 0 <= it <= 2_000_000
type Total = i32 where 0 <= it <= 4 * 16_384 * 30_000  // of each share's Gain times its Moisture

// The panels' numbers, with one panel in each lane.
data Block {
  start: [Moisture; lane_count],
  rates: [[Rate; lane_count]; 4],
  gains: [[Gain; lane_count]; 4],
  presses_above: [TwoStrains; lane_count],
  crushes_above: [TwoStrains; lane_count],
  fails_above: [TwoStrains; lane_count],  // the narrowing at which it gaps or passes its limit
}

// All of an Outcome follows from these. An extreme never falls back, so the number of hours for
// which it was within a threshold is also the first hour at which it wasn't. That takes no branch.
data Extremes {
  swelling: [Strain; lane_count],
  shrinkage: [Strain; lane_count],
  narrowing: [TwoStrains; lane_count],  // shrinkage and lasting compression together
  hours_unpressed: [i32; lane_count],
  hours_sound: [i32; lane_count],
}

fn failure_threshold(panel: Panel) -> TwoStrains {
  match panel.joint {
    :fixed => panel.shrink_room + panel.strain_limit
    :floating => panel.shrink_room
  }
}

// Spare lanes repeat the last panel.
fn pack(panels: [Panel]) -> Block {
  require panels.size > 0

  var block = Block {
    start: [0; lane_count],
    rates: [[1; lane_count]; 4],
    gains: [[0; lane_count]; 4],
    presses_above: [0; lane_count],
    crushes_above: [0; lane_count],
    fails_above: [0; lane_count],
  }

  for k in 0..lane_count {
    panel = panels[min(k, panels.size - 1)]
    block.start[k] = panel.start
    for share in 0..4 {
      block.rates[share][k] = panel.rates[share]
      block.gains[share][k] = panel.gains[share]
    }

    block.presses_above[k] = panel.swell_room
    block.crushes_above[k] = panel.swell_room + panel.crush_limit
    block.fails_above[k] = failure_threshold(panel)
  }

  block
}

inline fn soak(water: Water, air: Moisture, rate: Rate) -> Water {
  water + (air - (water >> rate_bits)) * rate
}

simd fn run(block: Block, air: [Moisture]) -> Extremes {
  require air.size <= max_hours

  var water = [[Water(0); lane_count]; 4], at_start = [Total(0); lane_count]
  for k in 0..lane_count {
    for share in 0..4 {
      water[share][k] = (block.start[k] << rate_bits) + (1 << (rate_bits - 1))
    }

    at_start[k] = (block.gains[0][k] + block.gains[1][k] + block.gains[2][k] + block.gains[3][k])
      * block.start[k]
  }

  var swelling = [Strain(0); lane_count], shrinkage = [Strain(0); lane_count]
  var narrowing = [TwoStrains(0); lane_count]
  var hours_unpressed = [i32(0); lane_count], hours_sound = [i32(0); lane_count]
  for hour, moisture in air {
    invariant every k in 0..lane_count {
      0 <= hours_unpressed[k] <= hour and 0 <= hours_sound[k] <= hour
    }

    for k in 0..lane_count {
      water[0][k] = soak(water[0][k], moisture, block.rates[0][k])
      water[1][k] = soak(water[1][k], moisture, block.rates[1][k])
      water[2][k] = soak(water[2][k], moisture, block.rates[2][k])
      water[3][k] = soak(water[3][k], moisture, block.rates[3][k])
      total = block.gains[0][k] * (water[0][k] >> rate_bits)
        + block.gains[1][k] * (water[1][k] >> rate_bits)
        + block.gains[2][k] * (water[2][k] >> rate_bits)
        + block.gains[3][k] * (water[3][k] >> rate_bits)
      swollen = (total - at_start[k]) >> gain_bits
      swelling[k] = max(swelling[k], swollen)
      shrinkage[k] = max(shrinkage[k], -swollen)
      crushed = max(swelling[k] - block.crushes_above[k], 0)
      narrowing[k] = max(narrowing[k], crushed - swollen)
      hours_unpressed[k] += if swelling[k] <= block.presses_above[k] { 1 } else { 0 }
      hours_sound[k] += if narrowing[k] <= block.fails_above[k] { 1 } else { 0 }
    }
  }

  Extremes { swelling, shrinkage, narrowing, hours_unpressed, hours_sound }
}

fn unpack(panel: Panel, extremes: Extremes, lane: Int, hours: Size) -> Outcome {
  require 0 <= lane < lane_count

  squeezed = max(Int(extremes.swelling[lane]) - panel.swell_room, 0)
  too_narrow = max(Int(extremes.narrowing[lane]) - panel.shrink_room, 0)
  pressed = extremes.hours_unpressed[lane]
  failed = extremes.hours_sound[lane]
  first_failure: Hour? = if failed < hours { Hour(failed) } else { none }
  either = Outcome {
    most_swelling: extremes.swelling[lane],
    most_shrinkage: extremes.shrinkage[lane],
    crushed: max(squeezed - panel.crush_limit, 0),
    most_compression: min(squeezed, Int(panel.crush_limit)),
    first_pressed: if pressed < hours { Hour(pressed) } else { none },
  }

  match panel.joint {
    :fixed => Outcome { ..either, most_tension: too_narrow, first_over_limit: first_failure }
    :floating => Outcome { ..either, widest_gap: too_narrow, first_gap: first_failure }
  }
}

fn simulate_block(panels: [Panel], air: [Moisture]) -> List<Outcome> {
  require 0 < panels.size <= lane_count, air.size <= max_hours

  extremes = run(pack(panels), air)
  List.filled_by(panels.size, lane => unpack(panels[lane], extremes, lane, air.size))
}

pub fn simulate(panels: [Panel], air: [Moisture]) -> List<Outcome> {
  require air.size <= max_hours
  tested claim result.size == panels.size
  tested claim every i in 0..panels.size { result[i] == plain.simulate(panels[i], air) }

  blocks = parallel.filled_by(panels.size.ceil_div(lane_count), block => {
    simulate_block(panels[block * lane_count..].first_items(lane_count), air)
  })

  List.filled_by(panels.size, i => blocks[i / lane_count][i % lane_count])
}
