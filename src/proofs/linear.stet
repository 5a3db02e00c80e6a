// Why thirty halvings bring a search within a billionth of an edge.
part of linear

proof fn halving(good: Value, bad: Value, middle: Value, whole: F64, share: F64) {
  require 0.0 <= whole <= 3e6, 0.0 <= share <= 1.0
  require (middle - (good + (bad - good) * 0.5)).abs() <= 1e-8
  require (bad - good).abs() <= share * whole + 5e-8

  claim (bad - middle).abs() <= share / 2.0 * whole + 5e-8
  claim (middle - good).abs() <= share / 2.0 * whole + 5e-8
}

// The millionths leave room for rounding.
spec fn is_halved(share: F64, times: Int) -> Bool {
  opaque
  0 <= times <= 30 and share <= (1.0 + F64(times) * 1e-6) / F64(1 << times)
}

proof fn share_halves(share: F64, times: Int) {
  require 0.0 <= share <= 1.0, 0 <= times < 30, is_halved(share, times)

  claim is_halved(share / 2.0, times + 1)
}

proof fn thirty_halvings(share: F64) {
  require is_halved(share, 30)

  claim share <= 1e-9
}
