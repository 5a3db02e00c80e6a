// Finds where a recording was parked.

// `kept` has the rows that are left, in order. `seconds` is the length of all the parked stops.
pub data Parking { kept: List<Size>, stops: Size, seconds: Size }

spec fn is_stopped(speeds: [F64], first: Int, last: Int) -> Bool {
  0 <= first <= last < speeds.size and every row in first..last + 1 { speeds[row] == 0.0 }
}

// For claims: the second that ends at `row` is part of a stop that's longer than the limit.
pub spec fn is_parked(speeds: [F64], row: Int, parked_after_seconds: Int) -> Bool {
  any first in 0..row {
    any last in row..speeds.size {
      last - first > parked_after_seconds and is_stopped(speeds, first, last)
    }
  }
}

// A stop is a run of rows at 0 km/h, which are a second apart. If it lasts longer than
// `parked_after_seconds`, only its first row is kept.
pub fn find(speeds: [F64], parked_after_seconds: Int) -> Parking {
  claim every row in 0..speeds.size {
    result.kept.has(row) == not is_parked(speeds, row, parked_after_seconds)
  }

  claim every row in result.kept { row < speeds.size }
  claim every at in 1..result.kept.size { result.kept[at - 1] < result.kept[at] }
  claim result.kept.size + result.seconds == speeds.size

  // Closing up never skips any driving, or joins two speeds that weren't neighbors.
  claim every row in 0..speeds.size {
    if not result.kept.has(row) { row > 0 and speeds[row - 1] == 0.0 and speeds[row] == 0.0 }
  }

  var kept = List<Size>(), stops = 0, first = 0
  while first < speeds.size {
    invariant 0 <= first <= speeds.size and kept.size <= first
    invariant if 0 < first < speeds.size { speeds[first - 1] != 0.0 or speeds[first] != 0.0 }
    invariant every row in kept { row < first }
    invariant every at in 1..kept.size { kept[at - 1] < kept[at] }
    invariant every row in 0..first {
      kept.has(row) == not is_parked(speeds, row, parked_after_seconds)
    }

    last = end_of_stop(speeds, first)
    if last - first > parked_after_seconds {
      kept.push(first)
      stops += 1
    } else {
      for row in first..last + 1 { kept.push(row) }
    }

    first = last + 1
  }

  Parking { seconds: speeds.size - kept.size, kept, stops }
}

// A row that's moving is its own end.
fn end_of_stop(speeds: [F64], first: Size) -> Size {
  require first < speeds.size

  claim first <= result < speeds.size
  claim result == first or is_stopped(speeds, first, result)
  claim result + 1 == speeds.size or speeds[result] != 0.0 or speeds[result + 1] != 0.0

  var last = first
  while last + 1 < speeds.size and speeds[last] == 0.0 and speeds[last + 1] == 0.0 { last += 1 }
  last
}
