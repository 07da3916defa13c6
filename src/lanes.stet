// The fast simulation. Each lane of a vector steps one panel through the whole log, so a block's
// state stays in registers, and the blocks are shared among the cores.
part one_lane

import parallel
import cpu/simd512
import ./panel {
  Gain, Hour, Outcome, Panel, Rate, Strain, TwoStrains, Water, gain_bits, max_hours, rate_bits,
}
import ./plain
import ./sorption { Moisture }

const lane_count = 16

// A Setup and a Lane for each of sixteen panels, turned so that each field is a vector.
data Block {
  rates: [[Rate; lane_count]; 4] = [[1; lane_count]; 4],
  gains: [[Gain; lane_count]; 4] = [[0; lane_count]; 4],
  total_at_start: [Total; lane_count] = [0; lane_count],
  presses_above: [Strain; lane_count] = [0; lane_count],
  crushes_above: [TwoStrains; lane_count] = [0; lane_count],
  fails_above: [TwoStrains; lane_count] = [0; lane_count],
  water: [[Water; lane_count]; 4] = [[0; lane_count]; 4],
  swelling: [Strain; lane_count] = [0; lane_count],
  shrinkage: [Strain; lane_count] = [0; lane_count],
  narrowing: [TwoStrains; lane_count] = [0; lane_count],
  hours_unpressed: [Hours; lane_count] = [0; lane_count],
  hours_sound: [Hours; lane_count] = [0; lane_count],
}

type Index = Int where 0 <= it < lane_count

inline fn Block.setup(self, k: Index) -> Setup {
  Setup {
    rates: [@rates[0][k], @rates[1][k], @rates[2][k], @rates[3][k]],
    gains: [@gains[0][k], @gains[1][k], @gains[2][k], @gains[3][k]],
    total_at_start: @total_at_start[k],
    presses_above: @presses_above[k],
    crushes_above: @crushes_above[k],
    fails_above: @fails_above[k],
  }
}

inline fn Block.lane(self, k: Index) -> Lane {
  Lane {
    water: [@water[0][k], @water[1][k], @water[2][k], @water[3][k]],
    swelling: @swelling[k],
    shrinkage: @shrinkage[k],
    narrowing: @narrowing[k],
    hours_unpressed: @hours_unpressed[k],
    hours_sound: @hours_sound[k],
  }
}

inline fn Block.set_setup(edit self, k: Index, setup: Setup) {
  (@rates[0][k], @rates[1][k]) = (setup.rates[0], setup.rates[1])
  (@rates[2][k], @rates[3][k]) = (setup.rates[2], setup.rates[3])
  (@gains[0][k], @gains[1][k]) = (setup.gains[0], setup.gains[1])
  (@gains[2][k], @gains[3][k]) = (setup.gains[2], setup.gains[3])
  @total_at_start[k] = setup.total_at_start
  @presses_above[k] = setup.presses_above
  @crushes_above[k] = setup.crushes_above
  @fails_above[k] = setup.fails_above
}

inline fn Block.set_lane(edit self, k: Index, lane: Lane) {
  (@water[0][k], @water[1][k]) = (lane.water[0], lane.water[1])
  (@water[2][k], @water[3][k]) = (lane.water[2], lane.water[3])
  @swelling[k] = lane.swelling
  @shrinkage[k] = lane.shrinkage
  @narrowing[k] = lane.narrowing
  @hours_unpressed[k] = lane.hours_unpressed
  @hours_sound[k] = lane.hours_sound
}

// Spare lanes repeat the last panel.
fn pack(panels: [Panel]) -> Block {
  require panels.size > 0
  claim every k in 0..lane_count {
    result.setup(k) == setup_of(panels[min(k, panels.size - 1)])
      and result.lane(k) == at_rest(panels[min(k, panels.size - 1)])
  }

  var block = Block {}
  for k in 0..lane_count {
    panel = panels[min(k, panels.size - 1)]
    block.set_setup(k, setup_of(panel))
    block.set_lane(k, at_rest(panel))
  }

  block
}

// The inner loop becomes straight vector code. A guard in it would make it four times slower.
simd fn run(start: Block, air: [Moisture]) -> Block {
  require air.size <= max_hours
  claim every k in 0..lane_count {
    result.lane(k) == lane_after(start.setup(k), start.lane(k), air, air.size)
  }

  simd512.enable()
  var block = start
  for hour, moisture in air {
    // Between hours, each lane is where it would be if it ran alone.
    invariant every k in 0..lane_count {
      block.lane(k) == lane_after(start.setup(k), start.lane(k), air, hour)
    }

    for k in 0..lane_count {
      invariant every j in 0..lane_count {
        block.lane(j) == lane_after(start.setup(j), start.lane(j), air, hour + Int(j < k))
      }

      block.set_lane(k, advance(start.setup(k), block.lane(k), moisture, hour))
    }
  }

  block
}

fn simulate_block(panels: [Panel], air: [Moisture]) -> List<Outcome> {
  require 0 < panels.size <= lane_count, air.size <= max_hours
  claim result.size == panels.size
  claim every k in 0..panels.size { result[k] == plain.after(panels[k], air, air.size).outcome }

  block = run(pack(panels), air)
  prove every k in 0..panels.size {
    tracks(panels[k], block.lane(k), plain.after(panels[k], air, air.size), air.size)
  } by {
    every_hour_agrees(panels[k], air, air.size)
  }

  List.filled_by(panels.size, k => outcome_of(panels[k], block.lane(k), air.size))
}

pub fn simulate(panels: [Panel], air: [Moisture]) -> List<Outcome> {
  require air.size <= max_hours
  claim result.size == panels.size
  claim every i in 0..panels.size { result[i] == plain.simulate(panels[i], air) }

  blocks = parallel.filled_by(panels.size.ceil_div(lane_count), block => {
    simulate_block(panels[block * lane_count..].first_items(lane_count), air)
  })

  List.filled_by(panels.size, i => blocks[i / lane_count][i % lane_count])
}
