// Turns an estimate into the whole numbers that it allows, and shows that the records' own floats
// only ever round in the safe direction. Only proofs use this.
import ./estimates { larger }
import ./panel { TwoStrains }

// The largest whole number that's at most `by` above an estimate.
pub spec fn up(estimate: F32, by: F64) -> Int {
  opaque

  claim -20_000_000 <= result <= 20_000_000

  (F64(estimate) + by).floor().to_int_clamped(-20_000_000, 20_000_000)
}

pub spec fn down(estimate: F32, by: F64) -> Int { -up(-estimate, by) }

pub proof fn up_is_near(estimate: F32, by: F64) {
  require estimate.abs() <= 1e7, 0.0 <= by <= 1e4
  claim F64(estimate) + by - 1.000_001 <= F64(up(estimate, by)) <= F64(estimate) + by + 1e-6

  unfold up(estimate, by)
}

pub proof fn is_under(number: Int, estimate: F32, by: F64) {
  require estimate.abs() <= 1e7, 0.0 <= by <= 1e4, -100_000_000 <= number <= 100_000_000
  require F64(number) <= F64(estimate) + by - 1e-5
  claim number <= up(estimate, by)
}

proof fn floors_rise(lower: F64, higher: F64) {
  require -1.9e7 <= lower <= higher <= 1.9e7
  claim lower.floor().to_int_clamped(-20_000_000, 20_000_000)
    <= higher.floor().to_int_clamped(-20_000_000, 20_000_000)
}

pub proof fn up_rises(lower: F32, higher: F32, by: F64) {
  require -1e7 <= lower <= higher <= 1e7, 0.0 <= by <= 1e4
  claim up(lower, by) <= up(higher, by), down(lower, by) <= down(higher, by)

  floors_rise(F64(lower) + by, F64(higher) + by)
  floors_rise(F64(-higher) + by, F64(-lower) + by)
}

pub spec data Margin { doubt: F32, sway: F64 }
  where 0.0 <= sway <= 961_000.0, 0.6 + 7.2e-6 * sway <= F64(doubt) <= 4000.0

// Each hour's estimate is this near, which leaves some of the doubt for the records' roundings.
pub spec fn Margin.near(self) -> F64 { F64(@doubt) - 0.01 - 2.4e-6 * @sway }

// The record of narrowing is this near.
pub spec fn Margin.nearly(self) -> F64 { F64(@doubt) - 0.005 - 1.2e-6 * @sway }

pub spec fn Margin.has_estimate(self, estimate: F32) -> Bool {
  F64(estimate).abs() <= 2.01 * @sway + 1.0
}

// A record starts far below 0, and never passes two estimates and the doubt.
pub spec fn Margin.has_record(self, record: F32) -> Bool {
  -4e6 <= record and F64(record) <= 4.03 * @sway + 4003.0
}

pub proof fn estimate_is_small(margin: Margin, estimate: F32) {
  require margin.has_estimate(estimate)
  claim -4e6 <= estimate <= 4e6
}

pub proof fn nearly_is_further(margin: Margin, record: F32) {
  require margin.has_record(record)
  claim up(record, margin.near()) <= up(record, margin.nearly())
  claim down(record, margin.nearly()) <= down(record, margin.near())

  up_is_near(record, margin.near())
  up_is_near(-record, margin.near())
  is_under(up(record, margin.near()), record, margin.nearly())
  is_under(up(-record, margin.near()), -record, margin.nearly())
}

pub proof fn worst_end_is_safe(margin: Margin, record: F32, number: TwoStrains, most: TwoStrains) {
  require margin.has_record(record), number <= most, number <= max(up(record, margin.nearly()), 0)
  claim number <= (record + margin.doubt).to_int_clamped(0, most)

  up_is_near(record, margin.nearly())
  if number > 0 { prove F64(number) <= F64(record + margin.doubt) }
}

pub proof fn best_end_is_safe(margin: Margin, record: F32, number: TwoStrains, most: TwoStrains) {
  require margin.has_record(record), down(record, margin.nearly()) <= number
  claim (record - margin.doubt).ceil().to_int_clamped(0, most) <= number

  up_is_near(-record, margin.nearly())
  prove F64(record - margin.doubt) <= F64(number) by { cases record - margin.doubt >= 0.0 }
}

pub proof fn worst_test_is_safe(margin: Margin, record: F32, limit: TwoStrains) {
  require margin.has_record(record), record < F32(limit) + 1.0 - margin.doubt
  claim up(record, margin.nearly()) <= limit

  up_is_near(record, margin.nearly())
  prove F64(record) + margin.nearly() <= F64(limit) + 0.999 by {
    cases F64(limit) <= 4.04 * margin.sway + 8010.0
    cases F32(limit) + 1.0 - margin.doubt >= 0.0
  }
}

pub proof fn best_test_is_safe(margin: Margin, record: F32, limit: TwoStrains) {
  require margin.has_record(record), down(record, margin.nearly()) <= limit
  claim record < F32(limit) + margin.doubt

  up_is_near(-record, margin.nearly())
  prove F64(record) + 0.001 <= F64(F32(limit) + margin.doubt) by {
    cases F64(limit) <= 4.04 * margin.sway + 8010.0
  }
}

// What the records take the narrowing to be, if it's crushed above `crushes`.
pub spec fn narrowing(widest: F32, crushes: F32, low: F32) -> F32 {
  larger(widest - crushes, 0.0) - low
}

pub proof fn worst_narrowing_is_safe(margin: Margin, widest: F32, low: F32, limit: TwoStrains) {
  require margin.has_estimate(widest), margin.has_estimate(low)

  spec found = narrowing(widest, F32(limit) - margin.doubt, low)
  claim margin.has_record(found)
  claim max(up(widest, margin.near()) - limit, 0) - down(low, margin.near())
    <= up(found, margin.nearly())
  claim if low <= widest {
    up(0.0, 2.0 * margin.near()) - limit <= up(found, margin.nearly())
  }

  spec crushes = F32(limit) - margin.doubt
  spec crushed = larger(widest - crushes, 0.0)
  prove 0.0 <= crushed and F64(crushed) <= 2.011 * margin.sway + 4001.5 by {
    cases widest - crushes > 0.0
    cases crushes >= 0.0
  }

  prove F64(found) >= F64(crushed) - F64(low) - 2.5e-7 * margin.sway - 5e-4 by {
    cases found >= 0.0
  }

  prove margin.has_record(found) by { cases found >= 0.0 }
  prove F64(crushed)
      >= F64(widest) + F64(margin.doubt) - F64(limit) - 5e-7 * margin.sway - 1e-3 by {
    cases F64(limit) <= 2.02 * margin.sway + 4010.0
    cases widest - crushes > 0.0
    cases crushes >= 0.0
  }

  worst_narrowing_adds_up(margin, widest, low, limit, crushed, found)
}

proof fn worst_narrowing_adds_up(
  margin: Margin,
  widest: F32,
  low: F32,
  limit: TwoStrains,
  crushed: F32,
  found: F32,
) {
  require widest.abs() <= 2e6, low.abs() <= 2e6, 0.0 <= crushed <= 2e6, found.abs() <= 5e6
  require F64(found) >= F64(crushed) - F64(low) - 2.5e-7 * margin.sway - 5e-4
  require F64(crushed) >= F64(widest) + F64(margin.doubt) - F64(limit) - 5e-7 * margin.sway - 1e-3
  claim max(up(widest, margin.near()) - limit, 0) - down(low, margin.near())
    <= up(found, margin.nearly())
  claim if low <= widest {
    up(0.0, 2.0 * margin.near()) - limit <= up(found, margin.nearly())
  }

  up_is_near(widest, margin.near())
  up_is_near(-low, margin.near())
  up_is_near(0.0, 2.0 * margin.near())
  is_under(up(-low, margin.near()), found, margin.nearly())
  is_under(up(widest, margin.near()) - limit + up(-low, margin.near()), found, margin.nearly())
  if low <= widest {
    is_under(up(0.0, 2.0 * margin.near()) - limit, found, margin.nearly())
  }
}

pub proof fn best_narrowing_is_safe(margin: Margin, widest: F32, low: F32, limit: TwoStrains) {
  require widest == -4e6 or margin.has_estimate(widest), margin.has_estimate(low)

  spec found = narrowing(widest, F32(limit) + margin.doubt, low)
  claim margin.has_record(found)
  claim down(found, margin.nearly())
    <= max(down(widest, margin.near()) - limit, 0) - up(low, margin.near())

  spec crushes = F32(limit) + margin.doubt
  spec crushed = larger(widest - crushes, 0.0)
  prove 0.0 <= crushed and F64(crushed) <= 2.011 * margin.sway + 4001.5 by {
    cases widest - crushes > 0.0
  }

  prove F64(found) <= F64(crushed) - F64(low) + 2.5e-7 * margin.sway + 5e-4 by {
    cases found >= 0.0
  }

  prove margin.has_record(found) by { cases found >= 0.0 }
  up_is_near(-widest, margin.near())
  up_is_near(low, margin.near())
  if widest - crushes > 0.0 {
    prove F64(crushed) <= F64(widest) - F64(margin.doubt) - F64(limit) + 5e-7 * margin.sway + 1e-3
    is_under(up(-widest, margin.near()) + limit + up(low, margin.near()), -found, margin.nearly())
  } else {
    is_under(up(low, margin.near()), -found, margin.nearly())
  }
}
