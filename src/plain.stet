// The plain simulation, of one panel an hour at a time. It defines what a forecast means.
import ./panel { Hour, Outcome, Panel, Rate, Water, gain_bits, max_hours, rate_bits }
import ./sorption { Moisture }

const one = 1 << rate_bits

pub type Swelling = i32 where -960_000 <= it <= 960_000

pub data State { water: [Water; 4], outcome: Outcome }

pub fn at_rest(panel: Panel) -> State {
  State { water: [Water(panel.start * one + one / 2); 4], outcome: Outcome {} }
}

fn soak(water: Water, air: Moisture, rate: Rate) -> Water {
  Water(water + (air - water / one) * rate)
}

// How much wider than it was measured the panel would be with no frame. It's negative if narrower.
pub fn swelling(panel: Panel, water: [Water; 4]) -> Swelling {
  total = Int(panel.gains[0]) * (water[0] / one - panel.start)
    + Int(panel.gains[1]) * (water[1] / one - panel.start)
    + Int(panel.gains[2]) * (water[2] / one - panel.start)
    + Int(panel.gains[3]) * (water[3] / one - panel.start)
  Swelling(total >> gain_bits)
}

// The same, once the panel has taken on one moisture all the way through.
pub fn settled_swelling(panel: Panel, moisture: Moisture) -> Swelling {
  swelling(panel, [Water(moisture * one); 4])
}

fn first_time(so_far: Hour?, happens: Bool, hour: Hour) -> Hour? {
  if so_far is none and happens { hour } else { so_far }
}

// `air` is the moisture that the wood would settle to in this hour's air.
pub fn step(panel: Panel, state: State, air: Moisture, hour: Hour) -> State {
  water = [
    soak(state.water[0], air, panel.rates[0]),
    soak(state.water[1], air, panel.rates[1]),
    soak(state.water[2], air, panel.rates[2]),
    soak(state.water[3], air, panel.rates[3]),
  ]
  before = state.outcome
  swollen = swelling(panel, water)

  // Wood springs back from squeezing up to its crush limit, and stays smaller by the rest.
  squeezed = max(swollen - before.crushed - panel.swell_room, 0)
  compression = min(squeezed, panel.crush_limit)
  crushed = before.crushed + squeezed - compression

  too_narrow = max(crushed - swollen - panel.shrink_room, 0)
  tension = if panel.joint is :fixed { too_narrow } else { 0 }
  gap = if panel.joint is :floating { too_narrow } else { 0 }

  outcome = Outcome {
    most_swelling: max(before.most_swelling, swollen),
    most_shrinkage: max(before.most_shrinkage, -swollen),
    crushed,
    most_compression: max(before.most_compression, compression),
    most_tension: max(before.most_tension, tension),
    widest_gap: max(before.widest_gap, gap),
    first_pressed: first_time(before.first_pressed, squeezed > 0, hour),
    first_gap: first_time(before.first_gap, gap > 0, hour),
    first_over_limit: first_time(before.first_over_limit, tension > panel.strain_limit, hour),
  }

  State { water, outcome }
}

// The state after the first `hours` of the air.
pub spec fn after(panel: Panel, air: [Moisture], hours: Int) -> State {
  if not (0 < hours <= min(air.size, max_hours)) { return at_rest(panel) }
  step(panel, after(panel, air, hours - 1), air[hours - 1], hours - 1)
}

pub fn simulate(panel: Panel, air: [Moisture]) -> Outcome {
  require air.size <= max_hours
  claim result == after(panel, air, air.size).outcome

  var state = at_rest(panel)
  for hour, moisture in air {
    invariant state == after(panel, air, hour)

    state = step(panel, state, moisture, hour)
  }

  state.outcome
}
