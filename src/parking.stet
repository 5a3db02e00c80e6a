// Finds where a recording was parked.

// `kept` has the rows that are left, in order. `seconds` is the length of all the parked stops.
pub data Parking { kept: List<Size>, stops: Size, seconds: Size }

// A stop is a run of rows at 0 km/h, which are a second apart. If it lasts longer than
// `parked_after_seconds`, only its first row is kept.
pub fn find(speeds: [F64], parked_after_seconds: Int) -> Parking {
  var kept = List<Size>(), stops = 0, first = 0
  while first < speeds.size {
    last = end_of_stop(speeds, first)
    if last - first > parked_after_seconds {
      kept.push(first)
      stops += 1
    } else {
      for row in first..last + 1 { kept.push(row) }
    }

    first = last + 1
  }

  Parking { seconds: speeds.size - kept.size, kept, stops }
}

// A row that's moving is its own end.
fn end_of_stop(speeds: [F64], first: Size) -> Size {
  var last = first
  while last + 1 < speeds.size and speeds[last] == 0.0 and speeds[last + 1] == 0.0 { last += 1 }
  last
}
