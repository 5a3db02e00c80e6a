// Straight lines between two measured values. Nothing here answers for a place beyond them.

// Far more than any speed, torque or fuel rate, and small enough to bound the rounding.
pub type Value = F64 where -1e6 <= it <= 1e6

// A place between two values, from 0 at the first to 1 at the second.
pub type Fraction = F64 where 0.0 <= it <= 1.0

pub fn blend(from: Value, to: Value, fraction: Fraction) -> Value {
  claim from <= result <= to or to <= result <= from
  claim (result - (from + (to - from) * fraction)).abs() <= 1e-8

  // This form is exact at both ends. The clamp only takes back rounding, as the last claim shows.
  (from * (1.0 - fraction) + to * fraction).clamp(min(from, to), max(from, to))
}

// The inverse of `blend`.
pub fn fraction_of(value: Value, low: Value, high: Value) -> Fraction {
  require low <= value <= high, low < high

  claim (low + (high - low) * result - value).abs() <= 1e-8

  (value - low) / (high - low)
}

expect blend(10.0, 20.0, 0.25) == 12.5 and blend(20.0, 10.0, 0.25) == 17.5
expect blend(0.7, 0.1, 1.0) == 0.1 and blend(0.1, 0.1, 0.3) == 0.1
expect fraction_of(12.5, 10.0, 20.0) == 0.25
