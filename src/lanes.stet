// The exact simulation in vectors. Each lane steps one panel through every hour of the log, so a
// block's state stays in registers.
import cpu/simd512
import ./extremes { Extremes }
import ./panel { Gain, Panel, Rate, TwoStrains, Water, gain_bits, rate_bits }
import ./plain
import ./sorption { Moisture }
import ./weather { Days, Weather }

const lane_count = 32

// One instruction multiplies the 16-bit halves of two numbers and adds both products to a third,
// and is far quicker than a multiplication of 32 bits. The whole part of a Water is its upper half.
// That instruction wraps, so the sums here do too, and the two lemmas show that they never need to.
inline fn upper(pair: i32) -> i32 { pair >> 16 }
inline fn lower(pair: i32) -> i32 { i32(i16.wrap(pair)) }

// The largest Rate only fits in 16 bits once it's negated and cut in two.
fn in_halves(rate: Rate) -> i32 { (-(rate / 2) << 16) + (65_536 - (rate - rate / 2)) }

inline fn soak(water: i32, air: Moisture, halves: i32) -> i32 {
  excess = upper(water -% (air << rate_bits))
  water +% (excess * lower(halves) +% excess * upper(halves))
}

pub proof fn soak_is_exact(water: Water, air: Moisture, rate: Rate) {
  claim soak(water, air, in_halves(rate)) == water + (air - water / 65_536) * rate
}

// The gain is in the upper half, and the lower half is 0.
inline fn add_share(total: i32, water: i32, gain: i32) -> i32 {
  total +% (lower(water) * lower(gain) +% upper(water) * upper(gain))
}

pub proof fn add_share_is_exact(total: i32, water: Water, gain: Gain) {
  require -4 * 16_384 * 30_000 <= total <= 3 * 16_384 * 30_000
  claim add_share(total, water, gain << 16) == total + gain * (water / 65_536)
}

type Row = [i32; lane_count]
const zeros: Row = [0; lane_count]

// What the lanes need to know of their panels, turned so that each field is a vector.
data Setup {
  rates: [Row; 4] = [zeros; 4],
  gains: [Row; 4] = [zeros; 4],
  water: [Row; 4] = [zeros; 4],
  baseline: Row = zeros,  // brings the total of the shares to 0 at the start
  presses_above: Row = zeros,
  crushes_above: [TwoStrains; lane_count] = [0; lane_count],
  fails_above: Row = zeros,
}

fn Setup.of(panels: [Panel]) -> Setup {
  require panels.size <= lane_count

  var setup = Setup {}
  for k, panel in panels {
    for share in 0..4 {
      setup.rates[share][k] = in_halves(panel.rates[share])
      setup.gains[share][k] = panel.gains[share] << 16
      setup.water[share][k] = (panel.start << rate_bits) + (1 << (rate_bits - 1))
      setup.baseline[k] -= panel.gains[share] * panel.start
    }

    setup.presses_above[k] = panel.swell_room
    setup.crushes_above[k] = extremes.crushes_above(panel)
    setup.fails_above[k] = extremes.fails_above(panel)
  }

  setup
}

// Any i32 fits in this after its shift, so the differences below have no guards.
type Swollen = i32 where -(1 << 20) <= it < 1 << 20

data Reached {
  widest: [Swollen; lane_count],
  narrowest: [Swollen; lane_count],
  narrowing: Row,
  days_unpressed: Row,
  days_sound: Row,
}

// The state is in locals, because the fields of a record would be stored every hour.
simd fn run(setup: Setup, weather: Weather) -> Reached {
  simd512.enable()
  var water = setup.water, widest = [Swollen(0); lane_count], narrowest = [Swollen(0); lane_count]
  var fall = zeros  // the furthest that it has come down from its widest until then
  var narrowing = zeros, days_unpressed = zeros, days_sound = zeros, days_done: Days = 0
  for spell in weather.spells {
    hours = spell.hours()
    for _ in 0..spell.days() {
      for air in hours {
        var total = setup.baseline
        for share in 0..4 {
          for k in 0..lane_count {
            water[share][k] = soak(water[share][k], air, setup.rates[share][k])
            total[k] = add_share(total[k], water[share][k], setup.gains[share][k])
          }
        }

        for k in 0..lane_count {
          swollen = total[k] >> gain_bits
          widest[k] = max(widest[k], swollen)
          narrowest[k] = min(narrowest[k], swollen)
          fall[k] = max(fall[k], widest[k] - swollen)
        }
      }

      days_done += 1
      for k in 0..lane_count {
        // What's crushed is the part of the widest swelling that had no room.
        narrowing[k] = max(-narrowest[k], fall[k] - setup.crushes_above[k])
        days_unpressed[k] = if widest[k] <= setup.presses_above[k] {
          days_done
        } else {
          days_unpressed[k]
        }

        days_sound[k] = if narrowing[k] <= setup.fails_above[k] { days_done } else { days_sound[k] }
      }
    }
  }

  Reached { widest, narrowest, narrowing, days_unpressed, days_sound }
}

pub fn simulate(panels: [Panel], weather: Weather) -> List<Extremes> {
  tested claim result.size == panels.size and every i in 0..panels.size {
    result[i].outcome(panels[i], weather.days)
      == extremes.to_the_day(plain.simulate(panels[i], weather.by_hour()))
  }

  var found = List<Extremes>()
  for block in panels.chunks(lane_count) {
    reached = run(Setup.of(block), weather)
    for k in 0..block.size {
      found.push(Extremes {
        swelling: reached.widest[k],
        shrinkage: -reached.narrowest[k],
        narrowing: reached.narrowing[k],
        days_unpressed: reached.days_unpressed[k],
        days_sound: reached.days_sound[k],
      })
    }
  }

  found
}
