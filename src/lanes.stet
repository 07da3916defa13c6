// The exact simulation in vectors. Each lane steps one panel through every hour of the log, so a
// block's state stays in registers.
part lanes_proof

import cpu/simd512
import ./extremes { Extremes }
import ./panel { Gain, Hour, Panel, Rate, TwoStrains, Water, gain_bits, rate_bits }
import ./plain
import ./sorption { Moisture }
import ./weather { Days, Weather, day_hours, hourly, spell_is_in_place }

const lane_count = 32

// One instruction multiplies the 16-bit halves of two numbers and adds both products to a third,
// and is far quicker than a multiplication of 32 bits. The whole part of a Water is its upper half.
// That instruction wraps, so the sums here do too, and the two lemmas show that they never need to.
inline fn upper(pair: i32) -> i32 { pair >> 16 }
inline fn lower(pair: i32) -> i32 { i32(i16.wrap(pair)) }

// The largest Rate only fits in 16 bits once it's negated and cut in two.
fn in_halves(rate: Rate) -> i32 { (-(rate / 2) << 16) + (65_536 - (rate - rate / 2)) }

inline fn soak(water: i32, air: Moisture, halves: i32) -> i32 {
  excess = upper(water -% (air << rate_bits))
  water +% (excess * lower(halves) +% excess * upper(halves))
}

pub proof fn soak_is_exact(water: Water, air: Moisture, rate: Rate) {
  claim soak(water, air, in_halves(rate)) == water + (air - water / 65_536) * rate
}

// The gain is in the upper half, and the lower half is 0.
inline fn add_share(total: i32, water: i32, gain: i32) -> i32 {
  total +% (lower(water) * lower(gain) +% upper(water) * upper(gain))
}

pub proof fn add_share_is_exact(total: i32, water: Water, gain: Gain) {
  require -4 * 16_384 * 30_000 <= total <= 3 * 16_384 * 30_000
  claim add_share(total, water, gain << 16) == total + gain * (water / 65_536)
}

type Vector = [i32; lane_count]
const zeros: Vector = [0; lane_count]

// What the lanes need to know of their panels, turned so that each field is a vector.
data Setup {
  rates: [Vector; 4] = [zeros; 4],
  gains: [Vector; 4] = [zeros; 4],
  water: [Vector; 4] = [zeros; 4],
  baseline: Vector = zeros,  // brings the total of the shares to 0 at the start
  presses_above: Vector = zeros,
  crushes_above: [TwoStrains; lane_count] = [0; lane_count],
  fails_above: Vector = zeros,
}

fn Setup.of(panels: [Panel]) -> Setup {
  require panels.size <= lane_count
  claim every k in 0..panels.size { result.has(k, panels[k]) }

  var setup = Setup {}
  for k, panel in panels {
    invariant every done in 0..k { setup.has(done, panels[done]) }

    for share in 0..4 {
      setup.rates[share][k] = in_halves(panel.rates[share])
      setup.gains[share][k] = panel.gains[share] << 16
      setup.water[share][k] = (panel.start << rate_bits) + (1 << (rate_bits - 1))
      setup.baseline[k] -= panel.gains[share] * panel.start
    }

    setup.presses_above[k] = panel.swell_room
    setup.crushes_above[k] = extremes.crushes_above(panel)
    setup.fails_above[k] = extremes.fails_above(panel)
  }

  setup
}

// Any i32 fits in this after its shift, so the differences below have no guards.
type Swollen = i32 where -(1 << 20) <= it < 1 << 20

data Reached {
  widest: [Swollen; lane_count],
  narrowest: [Swollen; lane_count],
  narrowing: Vector,
  days_unpressed: Vector,
  days_sound: Vector,
}

inline fn Reached.extremes(self, k: Size) -> Extremes {
  Extremes {
    swelling: @widest[k],
    shrinkage: -@narrowest[k],
    narrowing: @narrowing[k],
    days_unpressed: @days_unpressed[k],
    days_sound: @days_sound[k],
  }
}

// Returns the total of each lane's shares after the hour.
inline fn soak_all(setup: Setup, air: Moisture, edit water: [Vector; 4]) -> Vector {
  claim every k in 0..lane_count { is_soaked(setup, air, old water, water, result, k) }

  var total = setup.baseline
  for share in 0..4 {
    for k in 0..lane_count {
      water[share][k] = soak(water[share][k], air, setup.rates[share][k])
      total[k] = add_share(total[k], water[share][k], setup.gains[share][k])
    }
  }

  total
}

// The state is in locals, because the fields of a record would be stored every hour.
simd fn run(setup: Setup, weather: Weather, panels: ProofOnly<List<Panel>>) -> Reached {
  proved require panels.size <= lane_count
  proved require every k in 0..panels.size { setup.has(k, panels[k]) }
  claim every k in 0..panels.size {
    result.extremes(k) == extremes.after(panels[k], weather.air(), weather.days)
  }

  simd512.enable()
  var water = setup.water, widest = [Swollen(0); lane_count], narrowest = [Swollen(0); lane_count]
  var fall = zeros  // the furthest that it has come down from its widest until then
  var narrowing = zeros, days_unpressed = zeros, days_sound = zeros, days_done: Days = 0
  spec log = weather.air()
  for i, spell in weather.spells {
    invariant days_done * day_hours == hourly(weather.spells[..i]).size
    invariant every k in 0..panels.size {
      holds_water(water, k, plain.after(panels[k], log, days_done * day_hours))
        and has_records(panels[k], log, days_done * day_hours, widest[k], narrowest[k], fall[k])
        and has_counts(
          extremes.after(panels[k], log, days_done),
          narrowing[k],
          days_unpressed[k],
          days_sound[k],
        )
    }

    proof spell_is_in_place(weather.spells, i)
    hours = spell.hours()
    for day in 0..spell.days() {
      invariant (days_done - day) * day_hours == hourly(weather.spells[..i]).size

      for hour, air in hours {
        spec now = days_done * day_hours + hour

        invariant every k in 0..panels.size {
          holds_water(water, k, plain.after(panels[k], log, now))
            and has_records(panels[k], log, now, widest[k], narrowest[k], fall[k])
        }

        spec before = water
        total = soak_all(setup, air, edit water)
        prove every k in 0..panels.size {
          holds_water(water, k, plain.after(panels[k], log, now + 1))
            and total[k] >> gain_bits
              == plain.swelling(panels[k], plain.after(panels[k], log, now + 1).water)
        } by {
          soaks_plainly(setup, panels[k], log, now, before, water, total, k)
        }

        for k in 0..lane_count {
          swollen = total[k] >> gain_bits
          widest[k] = max(widest[k], swollen)
          narrowest[k] = min(narrowest[k], swollen)
          fall[k] = max(fall[k], widest[k] - swollen)
        }
      }

      days_done += 1
      for k in 0..lane_count {
        // What's crushed is the part of the widest swelling that had no room.
        narrowing[k] = max(-narrowest[k], fall[k] - setup.crushes_above[k])
        days_unpressed[k] = if widest[k] <= setup.presses_above[k] {
          days_done
        } else {
          days_unpressed[k]
        }

        days_sound[k] = if narrowing[k] <= setup.fails_above[k] { days_done } else { days_sound[k] }
      }
    }
  }

  Reached { widest, narrowest, narrowing, days_unpressed, days_sound }
}

// Each panel gets the plain simulation's figures and first days, whichever others are beside it.
pub fn simulate(panels: [Panel], weather: Weather) -> List<Extremes> {
  claim result.size == panels.size
  claim every i in 0..panels.size {
    result[i] == extremes.after(panels[i], weather.air(), weather.days)
  }

  claim every i in 0..panels.size {
    result[i].outcome(panels[i], weather.days)
      == extremes.to_the_day(plain.after(panels[i], weather.air(), weather.air().size).outcome)
  } by {
    extremes.give_the_plain_outcome(panels[i], weather.air(), weather.days)
  }

  var found = List<Extremes>()
  for block in panels.chunks(lane_count) {
    invariant every i in 0..found.size {
      found[i] == extremes.after(panels[i], weather.air(), weather.days)
    }

    reached = run(Setup.of(block), weather, proof_only(block))
    for k in 0..block.size { found.push(reached.extremes(k)) }
  }

  found
}
