import ./plain
import ./samples
import ./sorption { Moisture }

fn risks_in(panel: Panel, air: [Moisture]) -> List<Risk> { of(panel, plain.simulate(panel, air)) }

const floating = Panel { ..samples.quick, joint: :floating, swell_room: 3000, shrink_room: 3000 }

expect risks_in(samples.quick, [7600, 11_333]) == []
expect risks_in(samples.quick, [7599]) == [:near_limit]
expect risks_in(samples.quick, [7000]) == [:near_limit]
expect risks_in(samples.quick, [7000, 6999]) == [:splits(1)]
expect risks_in(samples.quick, [11_334]) == [:crushed]
expect risks_in(floating, [9000, 11_000]) == []
expect risks_in(floating, [8999, 11_001]) == [:binds(1), :gaps(0)]
expect risks_in(floating, [13_000, 9500]) == [:binds(0), :gaps(1), :crushed]
