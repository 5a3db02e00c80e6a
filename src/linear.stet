// Straight lines between two measured values. Nothing here answers for a place beyond them.

part proofs/linear

// Far more than any speed, torque or fuel rate, and small enough to bound the rounding.
pub type Value = F64 where -1e6 <= it <= 1e6

// A place between two values, from 0 at the first to 1 at the second.
pub type Fraction = F64 where 0.0 <= it <= 1.0

pub fn blend(from: Value, to: Value, fraction: Fraction) -> Value {
  claim from <= result <= to or to <= result <= from
  claim (result - (from + (to - from) * fraction)).abs() <= 1e-8
  claim if fraction == 0.0 { result == from }
  claim if fraction == 1.0 { result == to }

  // The formula gives the same, but the prover allows for rounding even in a product with 1.
  if fraction <= 0.0 { return from }
  if fraction >= 1.0 { return to }

  // This form is exact at both ends. The clamp only takes back rounding, as the second claim shows.
  (from * (1.0 - fraction) + to * fraction).clamp(min(from, to), max(from, to))
}

// The inverse of `blend`.
pub fn fraction_of(value: Value, low: Value, high: Value) -> Fraction {
  require low <= value <= high, low < high

  claim (low + (high - low) * result - value).abs() <= 1e-8
  claim if value == low { result == 0.0 }
  claim if value == high { result == 1.0 }

  (value - low) / (high - low)
}

expect blend(10.0, 20.0, 0.25) == 12.5 and blend(20.0, 10.0, 0.25) == 17.5
expect blend(0.7, 0.1, 1.0) == 0.1 and blend(0.1, 0.1, 0.3) == 0.1
expect fraction_of(12.5, 10.0, 20.0) == 0.25

// Moves from `inside`, where `holds` is true, toward `outside`, and returns a place where it's
// still true, within about a billionth of that distance from one where it isn't.
pub fn find_edge(inside: Value, outside: Value, holds: pure fn(Value) -> Bool) -> Value {
  claim inside <= result <= outside or outside <= result <= inside
  claim identical(result, inside) or holds(result)
  claim if not holds(outside) {
    any beyond: Value {
      is_just_beyond(beyond, result, inside, outside) and not holds(beyond)
    }
  }

  var good = inside, bad = outside
  spec var share_left = 1.0
  for halvings in 0..30 {
    invariant inside <= good <= bad <= outside or outside <= bad <= good <= inside
    invariant identical(good, inside) or holds(good)
    invariant if not holds(outside) { not holds(bad) }
    invariant 0.0 <= share_left <= 1.0
    invariant is_halved(share_left, halvings)
    invariant (bad - good).abs() <= share_left * (outside - inside).abs() + 5e-8

    middle = blend(good, bad, 0.5)
    proof halving(good, bad, middle, (outside - inside).abs(), share_left)
    if holds(middle) { good = middle } else { bad = middle }
    proof share_halves(share_left, halvings)
    spec share_left /= 2.0
  }

  prove share_left <= 1e-9 by { thirty_halvings(share_left) }
  prove is_just_beyond(bad, good, inside, outside)
  good
}

pub spec fn is_just_beyond(beyond: Value, edge: Value, inside: Value, outside: Value) -> Bool {
  (inside <= edge <= beyond <= outside or outside <= beyond <= edge <= inside)
    and (beyond - edge).abs() <= 1e-9 * (outside - inside).abs() + 1e-7
}

expect 0.299_999_999 < find_edge(0.0, 1.0, x => x <= 0.3) <= 0.3
expect 0.3 <= find_edge(1.0, 0.0, x => x >= 0.3) < 0.300_000_001
