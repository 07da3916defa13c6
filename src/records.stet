// Turns each day's highest and lowest estimate into the best and the worst that can have happened.
part of estimates

pub data Bracket { best: Extremes, worst: Extremes }

pub fn Bracket.holds(self, exact: Extremes) -> Bool {
  @best.swelling <= exact.swelling <= @worst.swelling
    and @best.shrinkage <= exact.shrinkage <= @worst.shrinkage
    and @best.narrowing <= exact.narrowing <= @worst.narrowing
    and @best.days_unpressed >= exact.days_unpressed >= @worst.days_unpressed
    and @best.days_sound >= exact.days_sound >= @worst.days_sound
}

// Each threshold, moved by the doubt in the panel's favor and against it.
data Limits {
  scale: Row,
  offset: Row,
  crushes: [Row; 2] = [zeros; 2],
  presses: [Row; 2] = [zeros; 2],
  fails_at: [Row; 2] = [zeros; 2],
}

const best = 0
const worst = 1

inline fn Limits.of(block: Block, setup: Setup) -> Limits {
  var limits = Limits { scale: setup.scale, offset: setup.offset }
  for k in 0..lane_count {
    doubt = setup.doubt[k]
    limits.crushes[best][k] = block.crushes_above[k] + doubt
    limits.crushes[worst][k] = block.crushes_above[k] - doubt
    limits.presses[best][k] = block.presses_above[k] + doubt
    limits.fails_at[best][k] = block.fails_above[k] + doubt

    // The exact lengths are whole numbers, so one that's below a threshold plus 1 is within it.
    limits.presses[worst][k] = block.presses_above[k] + 1.0 - doubt
    limits.fails_at[worst][k] = block.fails_above[k] + 1.0 - doubt
  }

  limits
}

// Further than any panel moves.
const far: F32 = 4e6

data Records {
  widest: Row = [-far; lane_count],
  narrowest: Row = [far; lane_count],
  narrowing: [Row; 2] = [[-far; lane_count]; 2],
  days_unpressed: [[Days; lane_count]; 2] = [[0; lane_count]; 2],
  days_sound: [[Days; lane_count]; 2] = [[0; lane_count]; 2],
  days: Days = 0,
}

simd fn Records.add(edit self, limits: Limits, swings: [Swing]) {
  simd512.enable()
  var widest = @widest, narrowest = @narrowest, narrowing = @narrowing
  var unpressed = @days_unpressed, sound = @days_sound
  for swing in swings {
    @days += 1
    days: Days = @days
    for k in 0..lane_count {
      high = swing.highest[k].mul_add(limits.scale[k], limits.offset[k])
      low = swing.lowest[k].mul_add(limits.scale[k], limits.offset[k])

      // At best the day's crushing came after its narrowest hour, and at worst before it.
      least_crushed = larger(widest[k] - limits.crushes[best][k], 0.0)
      (widest[k], narrowest[k]) = (larger(widest[k], high), smaller(narrowest[k], low))
      most_crushed = larger(widest[k] - limits.crushes[worst][k], 0.0)
      narrowing[best][k] = larger(narrowing[best][k], least_crushed - low)
      narrowing[worst][k] = larger(narrowing[worst][k], most_crushed - low)
    }

    for end in 0..2 {
      for k in 0..lane_count {
        unpressed[end][k] = if widest[k] < limits.presses[end][k] {
          days
        } else {
          unpressed[end][k]
        }

        sound[end][k] = if narrowing[end][k] < limits.fails_at[end][k] {
          days
        } else {
          sound[end][k]
        }
      }
    }
  }

  (@widest, @narrowest, @narrowing) = (widest, narrowest, narrowing)
  (@days_unpressed, @days_sound) = (unpressed, sound)
}

// The exact extremes are whole numbers, start at 0 and fit their types, so a bracket can be rounded
// inward and cut to that range.
inline fn Records.add_brackets(self, doubt: Row, count: Size, edit found: List<Bracket>) {
  require count <= lane_count

  var swelling = [[Strain(0); lane_count]; 2], shrinkage = [[Strain(0); lane_count]; 2]
  var narrowing = [[TwoStrains(0); lane_count]; 2]
  for k in 0..lane_count {
    swelling[best][k] = Strain((@widest[k] - doubt[k]).ceil().to_int_clamped(0, 1_000_000))
    swelling[worst][k] = Strain((@widest[k] + doubt[k]).to_int_clamped(0, 1_000_000))
    shrinkage[best][k] = Strain((-@narrowest[k] - doubt[k]).ceil().to_int_clamped(0, 1_000_000))
    shrinkage[worst][k] = Strain((doubt[k] - @narrowest[k]).to_int_clamped(0, 1_000_000))
    narrowing[best][k] =
      TwoStrains((@narrowing[best][k] - doubt[k]).ceil().to_int_clamped(0, 2_000_000))
    narrowing[worst][k] = TwoStrains((@narrowing[worst][k] + doubt[k]).to_int_clamped(0, 2_000_000))
  }

  for k in 0..count {
    found.push(Bracket {
      best: Extremes {
        swelling: swelling[best][k],
        shrinkage: shrinkage[best][k],
        narrowing: narrowing[best][k],
        days_unpressed: @days_unpressed[best][k],
        days_sound: @days_sound[best][k],
      },
      worst: Extremes {
        swelling: swelling[worst][k],
        shrinkage: shrinkage[worst][k],
        narrowing: narrowing[worst][k],
        days_unpressed: @days_unpressed[worst][k],
        days_sound: @days_sound[worst][k],
      },
    })
  }
}
