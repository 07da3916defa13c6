import ./panel { Outcome, Strain }
import ./samples

fn plainly(panels: [Panel], air: [Moisture]) -> List<Outcome> {
  hours = samples.filled_out(air)
  panels.map(each_panel => extremes.to_the_day(plain.simulate(each_panel, hours)))
}

fn in_lanes(panels: [Panel], air: [Moisture]) -> List<Outcome> {
  days = samples.whole_days(air)
  found = simulate(panels, days)
  List.filled_by(panels.size, i => found[i].outcome(panels[i], days.days))
}

test "every lane matches the plain simulation" (panels: List<Panel>, air: List<Moisture>) {
  expect in_lanes(panels, air) == plainly(panels, air)
}

test "likely panels match it too, in full blocks and part blocks" (seed: u64, count: u8) {
  panels = samples.panels(seed, count % 40)
  air = samples.air(seed, 120, 4000, 16_000)
  expect in_lanes(panels, air) == plainly(panels, air)
}

test "a whole year matches, and has every kind of trouble in it" {
  panels = samples.panels(1, 33)
  air = samples.air(2, 8760, 4000, 16_000)
  outcomes = in_lanes(panels, air)
  expect outcomes == plainly(panels, air)
  expect outcomes.any(outcome => outcome.first_over_limit is not none and outcome.crushed > 0)
  expect outcomes.any(outcome => outcome.first_gap is not none)
  expect outcomes.any(outcome => outcome.first_pressed is none)
}

test "the largest numbers and exact ties match" {
  limit = Strain(each(0, 239_999, 240_000, 959_999, 960_000, 1_000_000))
  extreme = Panel {
    start: each(0, 30_000),
    rates: [each(1, 65_536); 4],
    gains: [each(4096, 16_384); 4],
    joint: each(:fixed, :floating),
    swell_room: limit,
    shrink_room: each(0, limit),
    crush_limit: each(0, limit),
    strain_limit: max(limit, 1),
  }

  // Each of these lasts for an hour, and then for a day.
  hours = each(1, 24)
  air = [30_000, 0, 0, 30_000, 0].flat_map(level => List.filled(hours, Moisture(level)))
  expect in_lanes([extreme], air) == plainly([extreme], air)
}
