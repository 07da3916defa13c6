// What's true of the plain simulation for every panel and every log.
import ./panel { Outcome, Panel, max_hours }
import ./parts { Length, Width }
import ./plain { after }
import ./sorption { Moisture }

// The hour that's reported is the one in which the tension first goes over the limit.
pub proof fn first_hour_over_limit(panel: Panel, air: [Moisture], hours: Size) {
  require hours <= air.size <= max_hours
  claim match after(panel, air, hours).outcome.first_over_limit {
    none => after(panel, air, hours).outcome.most_tension <= panel.strain_limit
    some(hour) => hour < hours
      and after(panel, air, hour).outcome.most_tension <= panel.strain_limit
      and after(panel, air, hour + 1).outcome.most_tension > panel.strain_limit
  }

  if hours > 0 { first_hour_over_limit(panel, air, hours - 1) }
}

// Nothing presses, crushes or stretches the panel, and no gap opens.
spec fn moves_freely(outcome: Outcome) -> Bool {
  outcome
    == Outcome { most_swelling: outcome.most_swelling, most_shrinkage: outcome.most_shrinkage }
}

pub proof fn room_to_move_means_no_stress(panel: Panel, air: [Moisture], hours: Size) {
  require hours <= air.size <= max_hours
  require after(panel, air, hours).outcome.most_swelling <= panel.swell_room
  require after(panel, air, hours).outcome.most_shrinkage <= panel.shrink_room
  claim moves_freely(after(panel, air, hours).outcome)

  if hours > 0 { room_to_move_means_no_stress(panel, air, hours - 1) }
}

pub proof fn floating_is_never_stretched(panel: Panel, air: [Moisture], hours: Size) {
  require panel.joint is :floating
  claim after(panel, air, hours).outcome.most_tension == 0

  if hours > 0 { floating_is_never_stretched(panel, air, hours - 1) }
}

spec fn is_same_board(a: Panel, b: Panel) -> Bool {
  a.start == b.start and a.rates == b.rates and a.gains == b.gains
}

proof fn movement_ignores_the_joint(a: Panel, b: Panel, air: [Moisture], hours: Size) {
  require is_same_board(a, b)
  claim after(a, air, hours).water == after(b, air, hours).water
  claim after(a, air, hours).outcome.most_swelling == after(b, air, hours).outcome.most_swelling
  claim after(a, air, hours).outcome.most_shrinkage == after(b, air, hours).outcome.most_shrinkage

  if hours > 0 { movement_ignores_the_joint(a, b, air, hours - 1) }
}

// A restorer who cuts at least the reported lengths, and lists the panel again, finds it free.
pub proof fn reported_clearance_is_enough(
  panel: Panel,
  refitted: Panel,
  air: [Moisture],
  width: Width,
  to_swell: Length,
  to_shrink: Length,
) {
  require air.size <= max_hours, is_same_board(panel, refitted)
  require parts.length_of(after(panel, air, air.size).outcome.most_swelling, width)
    <= to_swell
    <= width
  require parts.length_of(after(panel, air, air.size).outcome.most_shrinkage, width)
    <= to_shrink
    <= width
  require refitted.swell_room == parts.strain_of(to_swell, width)
  require refitted.shrink_room == parts.strain_of(to_shrink, width)
  claim moves_freely(after(refitted, air, air.size).outcome)

  movement_ignores_the_joint(panel, refitted, air, air.size)
  room_to_move_means_no_stress(refitted, air, air.size)
}
