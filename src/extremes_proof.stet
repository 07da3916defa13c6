// The extremes of the plain simulation, and why its whole outcome follows from them.
part of extremes

// The furthest that the panel has come down from its widest until then.
pub spec fn fall_after(panel: Panel, air: [Moisture], hours: Int) -> Int {
  claim 0 <= result <= 2_000_000

  if hours <= 0 { return 0 }
  now = plain.after(panel, air, hours)
  fall = now.outcome.most_swelling - plain.swelling(panel, now.water)
  max(fall_after(panel, air, hours - 1), fall)
}

// What's crushed is the part of the widest swelling that had no room.
pub spec fn narrowing_after(panel: Panel, air: [Moisture], hours: Int) -> Int {
  shrinkage = plain.after(panel, air, hours).outcome.most_shrinkage
  max(shrinkage, fall_after(panel, air, hours) - crushes_above(panel))
}

pub spec fn after(panel: Panel, air: [Moisture], days: Days) -> Extremes {
  claim result.days_unpressed <= days and result.days_sound <= days

  if days == 0 {
    return Extremes { swelling: 0, shrinkage: 0, narrowing: 0, days_unpressed: 0, days_sound: 0 }
  }

  before = after(panel, air, days - 1)
  outcome = plain.after(panel, air, days * day_hours).outcome
  narrowing = narrowing_after(panel, air, days * day_hours)
  Extremes {
    swelling: outcome.most_swelling,
    shrinkage: outcome.most_shrinkage,
    narrowing: TwoStrains(narrowing),
    days_unpressed: if outcome.most_swelling <= panel.swell_room {
      days
    } else {
      before.days_unpressed
    },
    days_sound: if narrowing <= fails_above(panel) { days } else { before.days_sound },
  }
}

spec fn first_failure(outcome: Outcome) -> Hour? { outcome.first_over_limit else outcome.first_gap }

pub proof fn figures_follow(panel: Panel, air: [Moisture], hours: Size) {
  require hours <= air.size <= max_hours

  spec outcome = plain.after(panel, air, hours).outcome
  spec squeezed = max(outcome.most_swelling - panel.swell_room, 0)
  spec narrowing = narrowing_after(panel, air, hours)
  spec too_narrow = max(narrowing - panel.shrink_room, 0)
  claim outcome.crushed == max(squeezed - panel.crush_limit, 0)
  claim outcome.most_compression == min(squeezed, panel.crush_limit)
  claim outcome.most_tension == if panel.joint is :fixed { too_narrow } else { 0 }
  claim outcome.widest_gap == if panel.joint is :floating { too_narrow } else { 0 }
  claim (outcome.first_pressed is none) == (squeezed == 0)
  claim (first_failure(outcome) is none) == (narrowing <= fails_above(panel))
  claim if panel.joint is :fixed {
    outcome.first_gap is none
  } else {
    outcome.first_over_limit is none
  }

  if hours > 0 { figures_follow(panel, air, hours - 1) }
}

// A first time that's known stays as it is, and one that's new is in the hours between.
spec fn is_kept(earlier: Hour?, later: Hour?, from: Int, to: Int) -> Bool {
  if earlier is some(hour) { return later == hour }
  if later is some(hour) { from <= hour < to } else { true }
}

pub proof fn first_times_are_kept(panel: Panel, air: [Moisture], from: Size, to: Size) {
  require from <= to <= air.size <= max_hours

  spec earlier = plain.after(panel, air, from).outcome
  spec later = plain.after(panel, air, to).outcome
  claim is_kept(earlier.first_pressed, later.first_pressed, from, to)
  claim is_kept(earlier.first_gap, later.first_gap, from, to)
  claim is_kept(earlier.first_over_limit, later.first_over_limit, from, to)

  if from < to { first_times_are_kept(panel, air, from, to - 1) }
}

spec fn counts_up_to(first: Hour?, count: Int, days: Int) -> Bool {
  if first is some(hour) { count == hour / day_hours and count < days } else { count == days }
}

proof fn days_follow(panel: Panel, air: [Moisture], days: Days) {
  require days * day_hours <= air.size <= max_hours

  spec outcome = plain.after(panel, air, days * day_hours).outcome
  claim counts_up_to(outcome.first_pressed, after(panel, air, days).days_unpressed, days)
  claim counts_up_to(first_failure(outcome), after(panel, air, days).days_sound, days)

  if days > 0 {
    days_follow(panel, air, days - 1)
    figures_follow(panel, air, days * day_hours)
    first_times_are_kept(panel, air, (days - 1) * day_hours, days * day_hours)
  }
}

pub proof fn give_the_plain_outcome(panel: Panel, air: [Moisture], days: Days) {
  require air.size == days * day_hours
  claim after(panel, air, days).outcome(panel, days)
    == to_the_day(plain.after(panel, air, air.size).outcome)

  figures_follow(panel, air, air.size)
  days_follow(panel, air, days)
}
