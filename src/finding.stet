// What the report says of a panel, which is its outcome rounded to days, percents and tenths of a
// millimeter. Every rounding is up, so a figure is 0 only if nothing happened.
import ./batch { Row }
import ./packed { Packed }
import ./panel { Hour, Outcome, TwoStrains, max_hours }
import ./parts { Width }
import ./plain
import ./risks
import ./sorption { Moisture }

pub type Tenths = i32 where 0 <= it <= 200_000  // of a millimeter
pub type Day = i32 where 0 <= it < max_hours / 24

// The harm that comes to a panel, if any.
pub data Harm {
  tension: i32 = 0,  // in percent of the strain limit
  gap: Tenths = 0,
  crushed: Tenths = 0,
  binds_on: Day? = none,
  gaps_on: Day? = none,
  splits_on: Day? = none,  // when it passes its strain limit
}

pub data Finding { to_swell: Tenths, to_shrink: Tenths, harm: Harm }

pub inline fn tenths(strain: TwoStrains, width: Width) -> Tenths {
  Tenths(parts.length_of(strain, width) / 100)
}

inline fn day_of(hour: Hour?) -> Day? { Day((try hour) / 24) }

pub inline fn of(row: Row, outcome: Outcome) -> Finding {
  Finding {
    to_swell: tenths(outcome.most_swelling, row.width),
    to_shrink: tenths(outcome.most_shrinkage, row.width),
    harm: Harm {
      tension: (outcome.most_tension * 100).ceil_div(row.strain_limit),
      gap: tenths(outcome.widest_gap, row.width),
      crushed: tenths(outcome.crushed, row.width),
      // A fixed panel isn't meant to move, so pressing on its frame does no harm until it's
      // crushed.
      binds_on: if row.joint is :floating { day_of(outcome.first_pressed) } else { none },
      gaps_on: day_of(outcome.first_gap),
      splits_on: day_of(outcome.first_over_limit),
    },
  }
}

// What the plain simulation finds of a panel, in this air.
pub spec fn plainly(row: Row, air: [Moisture]) -> Finding {
  opaque
  of(row, plain.after(row.panel(), air, air.size).outcome)
}

pub inline fn Harm.is_near_limit(self) -> Bool { @tension > risks.safe_percent }

// A range has to rule this out. It may leave a joint that binds or gaps.
pub inline fn Harm.is_damage(self) -> Bool { @is_near_limit() or @crushed > 0 }

pub inline fn Harm.is_risk(self) -> Bool {
  @is_near_limit() | (@gap > 0) | (@crushed > 0) | (@binds_on is not none)
}

// A batch's findings, as they're kept until they're printed.
pub type Findings {
  numbers: Packed<8>,
  pub readonly size: Size,
  pub readonly listed: ProofOnly<List<Finding>>,
}
  claim @listed.size == @size and every i in 0..@size { is_packed(@numbers, i, @listed[i]) }

spec fn is_packed(numbers: Packed<8>, i: Int, found: Finding) -> Bool {
  numbers.has(i, 0, found.to_swell)
    and numbers.has(i, 1, found.to_shrink)
    and numbers.has(i, 2, found.harm.tension)
    and numbers.has(i, 3, found.harm.gap)
    and numbers.has(i, 4, found.harm.crushed)
    and numbers.has(i, 5, number_of(found.harm.binds_on))
    and numbers.has(i, 6, number_of(found.harm.gaps_on))
    and numbers.has(i, 7, number_of(found.harm.splits_on))
}

// A day is packed as one more than itself, and none as 0.
inline fn number_of(day: Day?) -> Size {
  if day is some(number) { number + 1 } else { 0 }
}

inline fn day_in(number: Int) -> Day? {
  if number > 0 { Day(number - 1) } else { none }
}

pub simd fn Findings.of(list: [Finding]) -> Findings {
  require list.size > 0
  claim result.listed == list

  numbers = packed.of(list.size, i => {
    Finding { to_swell, to_shrink, harm } = list[i]
    [
      Size(to_swell),
      to_shrink,
      Size(harm.tension),
      harm.gap,
      harm.crushed,
      number_of(harm.binds_on),
      number_of(harm.gaps_on),
      number_of(harm.splits_on),
    ]
  })

  Findings { numbers, size: list.size, listed: proof_only(list) }
}

pub inline fn Findings.get(self, i: Size) -> Finding {
  claim if i < @size { result == @listed[i] }

  Finding {
    to_swell: Tenths(@numbers.get(i, 0)),
    to_shrink: Tenths(@numbers.get(i, 1)),
    harm: Harm {
      tension: i32(@numbers.get(i, 2)),
      gap: Tenths(@numbers.get(i, 3)),
      crushed: Tenths(@numbers.get(i, 4)),
      binds_on: day_in(@numbers.get(i, 5)),
      gaps_on: day_in(@numbers.get(i, 6)),
      splits_on: day_in(@numbers.get(i, 7)),
    },
  }
}
