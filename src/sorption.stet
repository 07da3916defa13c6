// How much water wood holds once it has settled in air of a given humidity.

// Relative humidity, in tenths of a percent.
pub type Humidity = i32 where 0 <= it <= 1000
pub const one_percent = 10

// The same in whole percents, as a range gives it.
pub type Percent = i32 where 0 <= it <= 100

pub fn humidity_of(percent: Percent) -> Humidity {
  // Both the code and its claims convert by this function, so it's held to a figure of its own.
  claim result == percent * 10

  percent * one_percent
}

// The weight of water in the wood, in thousandths of a percent of its dry weight.
pub type Moisture = i32 where 0 <= it <= 30_000

// The Hailwood-Horrobin curve, with the Wood Handbook's constants for 21 degrees Celsius.
fn hailwood_horrobin(humidity: Int) -> Moisture {
  kh = 0.8193 * F64(humidity) / 1000.0
  single = 5.937 * kh
  double = 2.638 * kh * single
  percent = 1800.0 / 382.2 * (kh / (1.0 - kh) + (single + 2.0 * double) / (1.0 + single + double))
  Moisture((percent * 1000.0).round().to_int() else panic("the curve is finite up to 100%"))
}

type Curve = List<Moisture> where it.size == 1001 and it.is_sorted()

const curve: Curve = List.filled_by(1001, hailwood_horrobin)

pub fn settled_moisture(humidity: Humidity) -> Moisture { curve[humidity] }

pub fn settled_at(percent: Percent) -> Moisture {
  claim result == curve[percent * 10]

  settled_moisture(humidity_of(percent))
}

pub proof fn damper_air_wets_more(drier: Humidity, damper: Humidity) {
  require drier <= damper
  claim settled_moisture(drier) <= settled_moisture(damper)
}
