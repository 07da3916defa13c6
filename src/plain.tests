import ./diffusion
import ./samples { quick }

test "a fixed panel may reach its limit, and is over it a unit later" {
  expect simulate(quick, [9000, 7000, 6999, 5000, 10_000])
    == Outcome { most_shrinkage: 15_000, most_tension: 15_000, first_over_limit: 2 }
}

test "a damp spell crushes a fixed panel, which then splits in air that it bore before" {
  expect simulate(quick, [8000, 13_000, 10_000, 8000]) == Outcome {
    most_swelling: 9000,
    most_shrinkage: 6000,
    crushed: 5000,
    most_compression: 4000,
    most_tension: 11_000,
    first_pressed: 1,
    first_over_limit: 3,
  }
}

test "a floating panel binds and gaps, and is never stretched" {
  floating = Panel { ..quick, joint: :floating, swell_room: 3000, shrink_room: 6000 }
  expect simulate(floating, [11_000, 8000, 11_500, 4000]) == Outcome {
    most_swelling: 4500,
    most_shrinkage: 18_000,
    most_compression: 1500,
    widest_gap: 12_000,
    first_pressed: 2,
    first_gap: 3,
  }
}

test "a share closes all but 1/e of its distance in its lag, and the rest in the end" {
  share = diffusion.Share { weight: 0.25, lag_hours: 500.0 }
  slow = Panel { ..quick, rates: [panel.hourly_rate(share); 4], gains: [panel.gain(share, 0.3); 4] }
  expect slow.gains == quick.gains
  expect (simulate(slow, List.filled(500, Moisture(5000))).most_shrinkage - 9482).abs() < 20
  expect simulate(slow, List.filled(8760, Moisture(5000))).most_shrinkage == 15_000
}

test "nothing happens in an empty log, or in the air that the panel was measured in" (
  any_panel: Panel,
  hours: u8,
) {
  expect simulate(any_panel, List.filled(hours, any_panel.start)) == Outcome {}
}
