// Why each lane is where the plain simulation is, hour by hour.
part of lanes

spec fn Setup.has(self, k: Size, panel: Panel) -> Bool {
  k < lane_count
    and (every share in 0..4 {
      @rates[share][k] == in_halves(panel.rates[share])
        and @gains[share][k] == panel.gains[share] << 16
        and @water[share][k] == plain.at_rest(panel).water[share]
    })
    and @baseline[k]
      == -(
        panel.gains[0] * panel.start
          + panel.gains[1] * panel.start
          + panel.gains[2] * panel.start
          + panel.gains[3] * panel.start
      )
    and @presses_above[k] == panel.swell_room
    and @crushes_above[k] == extremes.crushes_above(panel)
    and @fails_above[k] == extremes.fails_above(panel)
}

spec fn holds_water(water: [Vector; 4], k: Size, state: plain.State) -> Bool {
  k < lane_count
    and water[0][k] == state.water[0]
    and water[1][k] == state.water[1]
    and water[2][k] == state.water[2]
    and water[3][k] == state.water[3]
}

spec fn is_soaked(
  setup: Setup,
  air: Moisture,
  before: [Vector; 4],
  water: [Vector; 4],
  total: Vector,
  k: Size,
) -> Bool {
  require k < lane_count

  two = add_share(
    add_share(setup.baseline[k], water[0][k], setup.gains[0][k]),
    water[1][k],
    setup.gains[1][k],
  )
  total[k]
      == add_share(add_share(two, water[2][k], setup.gains[2][k]), water[3][k], setup.gains[3][k])
    and every share in 0..4 {
      water[share][k] == soak(before[share][k], air, setup.rates[share][k])
    }
}

proof fn soaks_plainly(
  setup: Setup,
  panel: Panel,
  air: [Moisture],
  hour: Hour,
  before: [Vector; 4],
  water: [Vector; 4],
  total: Vector,
  k: Size,
) {
  require hour < air.size,
    setup.has(k, panel),
    holds_water(before, k, plain.after(panel, air, hour))
  require is_soaked(setup, air[hour], before, water, total, k)

  spec next = plain.after(panel, air, hour + 1)
  claim holds_water(water, k, next)
  claim total[k] >> gain_bits == plain.swelling(panel, next.water)

  spec state = plain.after(panel, air, hour)
  soak_is_exact(state.water[0], air[hour], panel.rates[0])
  soak_is_exact(state.water[1], air[hour], panel.rates[1])
  soak_is_exact(state.water[2], air[hour], panel.rates[2])
  soak_is_exact(state.water[3], air[hour], panel.rates[3])
}

spec fn has_records(
  panel: Panel,
  air: [Moisture],
  hours: Int,
  widest: Int,
  narrowest: Int,
  fall: Int,
) -> Bool {
  outcome = plain.after(panel, air, hours).outcome
  widest == outcome.most_swelling
    and narrowest == -outcome.most_shrinkage
    and fall == extremes.fall_after(panel, air, hours)
}

spec fn has_counts(exact: Extremes, narrowing: Int, days_unpressed: Int, days_sound: Int) -> Bool {
  narrowing == exact.narrowing
    and days_unpressed == exact.days_unpressed
    and days_sound == exact.days_sound
}
