import ./panel { Strain }
import ./samples

fn plainly(panels: [Panel], air: [Moisture]) -> List<Outcome> {
  panels.map(each_panel => plain.simulate(each_panel, air))
}

test "every lane matches the plain simulation" (panels: List<Panel>, air: List<Moisture>) {
  expect simulate(panels, air) == plainly(panels, air)
}

test "likely panels match it too, in full blocks and part blocks" (seed: u64, count: u8) {
  panels = samples.panels(seed, count % 40)
  air = samples.air(seed, 120, 4000, 16_000)
  expect simulate(panels, air) == plainly(panels, air)
}

test "a whole year matches, and has every kind of trouble in it" {
  panels = samples.panels(1, 33)
  air = samples.air(2, 8760, 4000, 16_000)
  outcomes = simulate(panels, air)
  expect outcomes == plainly(panels, air)
  expect outcomes.any(outcome => outcome.first_over_limit is not none and outcome.crushed > 0)
  expect outcomes.any(outcome => outcome.first_gap is not none)
  expect outcomes.any(outcome => outcome.first_pressed is none)
}

test "the largest numbers and exact ties match" {
  limit = Strain(each(0, 239_999, 240_000, 959_999, 960_000, 1_000_000))
  extreme = Panel {
    start: each(0, 30_000),
    rates: [each(1, 65_536); 4],
    gains: [each(4096, 16_384); 4],
    joint: each(:fixed, :floating),
    swell_room: limit,
    shrink_room: each(0, limit),
    crush_limit: each(0, limit),
    strain_limit: max(limit, 1),
  }

  air: List<Moisture> = [30_000, 0, 0, 30_000, 0]
  expect simulate([extreme], air) == plainly([extreme], air)
}
