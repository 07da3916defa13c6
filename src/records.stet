// Turns each day's highest and lowest estimate into the best and the worst that can have happened.
part of estimates

pub data Bracket { best: Extremes, worst: Extremes }

pub fn Bracket.holds(self, exact: Extremes) -> Bool {
  @best.swelling <= exact.swelling <= @worst.swelling
    and @best.shrinkage <= exact.shrinkage <= @worst.shrinkage
    and @best.narrowing <= exact.narrowing <= @worst.narrowing
    and @best.days_unpressed >= exact.days_unpressed >= @worst.days_unpressed
    and @best.days_sound >= exact.days_sound >= @worst.days_sound
}

// Each threshold, moved by the doubt in the panel's favor and against it.
data Limits {
  scale: Vector,
  offset: Vector,
  crushes: [Vector; 2] = [zeros; 2],
  presses: [Vector; 2] = [zeros; 2],
  fails_at: [Vector; 2] = [zeros; 2],
}

const best = 0
const worst = 1

inline fn Limits.of(block: Block, setup: Setup, gauges: ProofOnly<List<Gauge>>) -> Limits {
  proved require every k in 0..gauges.size { block.has(k, gauges[k]) and setup.has(k, gauges[k]) }
  claim every k in 0..gauges.size { result.has(k, gauges[k]) }

  var limits = Limits { scale: setup.scale, offset: setup.offset }
  for k in 0..lane_count {
    doubt = setup.doubt[k]
    limits.crushes[best][k] = block.crushes_above[k] + doubt
    limits.crushes[worst][k] = block.crushes_above[k] - doubt
    limits.presses[best][k] = block.presses_above[k] + doubt
    limits.fails_at[best][k] = block.fails_above[k] + doubt

    // The exact lengths are whole numbers, so one that's below a threshold plus 1 is within it.
    limits.presses[worst][k] = block.presses_above[k] + 1.0 - doubt
    limits.fails_at[worst][k] = block.fails_above[k] + 1.0 - doubt
  }

  limits
}

inline fn Limits.estimate(self, sums: Vector, k: Int) -> F32 {
  sums[k].mul_add(@scale[k], @offset[k])
}

// Further than any panel moves.
const far: F32 = 4e6

data Records {
  widest: Vector = [-far; lane_count],
  narrowest: Vector = [far; lane_count],
  narrowing: [Vector; 2] = [[-far; lane_count]; 2],
  days_unpressed: [[Days; lane_count]; 2] = [[0; lane_count]; 2],
  days_sound: [[Days; lane_count]; 2] = [[0; lane_count]; 2],
  days: Days = 0,
}

inline fn add_swing(
  limits: Limits,
  swung: Swing,
  edit widest: Vector,
  edit narrowest: Vector,
  edit narrowing: [Vector; 2],
) {
  claim every k in 0..lane_count {
    identical(widest[k], larger((old widest)[k], limits.estimate(swung.highest, k)))
      and identical(narrowest[k], smaller((old narrowest)[k], limits.estimate(swung.lowest, k)))
      and identical(
        narrowing[best][k],
        larger(
          (old narrowing)[best][k],
          margin.narrowing(
            (old widest)[k],
            limits.crushes[best][k],
            limits.estimate(swung.lowest, k),
          ),
        ),
      )
      and identical(
        narrowing[worst][k],
        larger(
          (old narrowing)[worst][k],
          margin.narrowing(widest[k], limits.crushes[worst][k], limits.estimate(swung.lowest, k)),
        ),
      )
  }

  for k in 0..lane_count {
    (high, low) = (limits.estimate(swung.highest, k), limits.estimate(swung.lowest, k))

    // At best the day's crushing came after its narrowest hour, and at worst before it.
    least_crushed = larger(widest[k] - limits.crushes[best][k], 0.0)
    (widest[k], narrowest[k]) = (larger(widest[k], high), smaller(narrowest[k], low))
    most_crushed = larger(widest[k] - limits.crushes[worst][k], 0.0)
    narrowing[best][k] = larger(narrowing[best][k], least_crushed - low)
    narrowing[worst][k] = larger(narrowing[worst][k], most_crushed - low)
  }
}

inline fn count_day(days: Days, records: Vector, limits: Vector, edit counts: [Days; lane_count]) {
  claim every k in 0..lane_count {
    counts[k] == counted((old counts)[k], records[k] < limits[k], days)
  }

  for k in 0..lane_count {
    counts[k] = if records[k] < limits[k] { days } else { counts[k] }
  }
}

simd fn Records.add(
  edit self,
  limits: Limits,
  swings: [Swing],
  count: Size,
  at: ProofOnly<Progress>,
) {
  require count <= swings.size
  proved require at.is_valid(),
    at.has_limits(limits),
    at.has_records(self),
    at.are_next(swings, count)
  claim at.after(swings, count).has_records(self)

  simd512.enable()
  var widest = @widest, narrowest = @narrowest, narrowing = @narrowing
  var unpressed = @days_unpressed, sound = @days_sound
  for i, swung in swings[..count] {
    spec before = Records {
      widest,
      narrowest,
      narrowing,
      days_unpressed: unpressed,
      days_sound: sound,
      days: @days,
    }

    invariant at.after(swings, i).has_records(before)

    spec now = at.after(swings, i)
    spec was = before
    @days += 1
    days: Days = @days
    add_swing(limits, swung, edit widest, edit narrowest, edit narrowing)
    for end in 0..2 {
      count_day(days, widest, limits.presses[end], edit unpressed[end])
      count_day(days, narrowing[end], limits.fails_at[end], edit sound[end])
    }

    prove every k in 0..at.gauges.size {
      record_of(widest, narrowest, narrowing, unpressed, sound, k)
        .follows(at.gauges[k], at.log, days, swung.span(k, at.gauges[k]))
    } by {
      unfold at.gauges[k].estimate(swung.highest[k])
      unfold at.gauges[k].estimate(swung.lowest[k])
      prove identical(
        record_of(widest, narrowest, narrowing, unpressed, sound, k),
        was.lane(k)
          .add(at.gauges[k].panel, at.gauges[k].doubt(), swung.span(k, at.gauges[k]), days),
      )
      records_follow(
        was.lane(k),
        at.gauges[k],
        at.log,
        now.days,
        now.previous.span(k, at.gauges[k]),
        swung.span(k, at.gauges[k]),
      )
    }
  }

  (@widest, @narrowest, @narrowing) = (widest, narrowest, narrowing)
  (@days_unpressed, @days_sound) = (unpressed, sound)
}

// The exact extremes are whole numbers, start at 0 and fit their types, so a bracket can be rounded
// inward and cut to that range.
inline fn Records.add_brackets(self, doubt: Vector, count: Size, edit found: List<Bracket>) {
  require count <= lane_count
  claim found.size == old found.size + count, found[..old found.size] == old found
  claim every k in 0..count { found[old found.size + k] == @lane(k).bracket(doubt[k]) }

  var swelling = [[Strain(0); lane_count]; 2], shrinkage = [[Strain(0); lane_count]; 2]
  var narrowing = [[TwoStrains(0); lane_count]; 2]
  for k in 0..lane_count {
    swelling[best][k] = Strain((@widest[k] - doubt[k]).ceil().to_int_clamped(0, 1_000_000))
    swelling[worst][k] = Strain((@widest[k] + doubt[k]).to_int_clamped(0, 1_000_000))
    shrinkage[best][k] = Strain((-@narrowest[k] - doubt[k]).ceil().to_int_clamped(0, 1_000_000))
    shrinkage[worst][k] = Strain((-@narrowest[k] + doubt[k]).to_int_clamped(0, 1_000_000))
    narrowing[best][k] =
      TwoStrains((@narrowing[best][k] - doubt[k]).ceil().to_int_clamped(0, 2_000_000))
    narrowing[worst][k] = TwoStrains((@narrowing[worst][k] + doubt[k]).to_int_clamped(0, 2_000_000))
  }

  for k in 0..count {
    found.push(Bracket {
      best: Extremes {
        swelling: swelling[best][k],
        shrinkage: shrinkage[best][k],
        narrowing: narrowing[best][k],
        days_unpressed: @days_unpressed[best][k],
        days_sound: @days_sound[best][k],
      },
      worst: Extremes {
        swelling: swelling[worst][k],
        shrinkage: shrinkage[worst][k],
        narrowing: narrowing[worst][k],
        days_unpressed: @days_unpressed[worst][k],
        days_sound: @days_sound[worst][k],
      },
    })
  }
}
