// Panels and weather for the tests. Generated numbers seldom come near a threshold, and these do.
import random
import ./panel { Gain, Panel, Rate, Strain }
import ./sorption { Moisture }

// It follows the air at once, and swells by 3 millionths for each unit of moisture.
pub const quick = Panel {
  start: 10_000,
  rates: [65_536; 4],
  gains: [1536; 4],
  joint: :fixed,
  swell_room: 0,
  shrink_room: 0,
  crush_limit: 4000,
  strain_limit: 9000,
}

fn some_room(edit rng: random.Rng) -> Strain {
  if rng.below(3) == 0 { 0 } else { Strain(rng.below(20_000)) }
}

pub fn panels(seed: u64, count: Size) -> List<Panel> {
  var rng = random.new(seed), made = List<Panel>()
  for _ in 0..count {
    var rates = [Rate(1); 4], gains = [Gain(0); 4]
    for share in 0..4 {
      rates[share] = Rate(1 + rng.below(65_536 >> rng.below(10)))
      gains[share] = Gain(rng.below(3000))
    }

    made.push(Panel {
      start: Moisture(9000 + rng.below(2000)),
      rates,
      gains,
      joint: if rng.below(2) == 0 { :fixed } else { :floating },
      swell_room: some_room(edit rng),
      shrink_room: some_room(edit rng),
      crush_limit: Strain(2000 + rng.below(4000)),
      strain_limit: Strain(5000 + rng.below(8000)),
    })
  }

  made
}

// Spells of up to two days, each of one moisture from `driest` to `dampest`, and often at an end.
pub fn air(seed: u64, hours: Size, driest: Moisture, dampest: Moisture) -> List<Moisture> {
  var rng = random.new(seed), made = List<Moisture>()
  while made.size < hours {
    choices = [driest, dampest, Moisture(driest + rng.below(dampest - driest + 1))]
    made.grow_by(1 + rng.below(48), choices[rng.below(3)])
  }

  made.truncate(hours)
  made
}
