// Takes the spikes and the jitter out of a logger's figures, which are a second apart.

// Each value becomes the median of itself and its two neighbors. The first and the last stay.
pub fn without_spikes(values: [F64]) -> List<F64> {
  List.filled_by(values.size, at => {
    if is_an_end(values, at) {
      values[at]
    } else {
      median(values[at - 1], values[at], values[at + 1])
    }
  })
}

fn median(a: F64, b: F64, c: F64) -> F64 { max(min(a, b), min(max(a, b), c)) }

// Each speed becomes the mean of the five centered on it. The ends and the stopped rows stay, and
// no mean reaches past one, so the stops are just where they were.
pub fn without_jitter(speeds: [F64]) -> List<F64> {
  List.filled_by(speeds.size, at => {
    if stays(speeds, at) { return speeds[at] }
    reach = if stays(speeds, at - 1) or stays(speeds, at + 1) { 1 } else { 2 }
    speeds[at - reach..=at + reach].sum() / F64(2 * reach + 1)
  })
}

fn stays(speeds: [F64], at: Size) -> Bool { is_an_end(speeds, at) or speeds[at] == 0.0 }
fn is_an_end(values: [F64], at: Size) -> Bool { at == 0 or at == values.size - 1 }
