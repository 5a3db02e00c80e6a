import ./samples { DrawnFixes }

const header = "time_s,speed_kmh,height_m\n"

test "rows are joined by straight lines, and a speed under 3 km/h becomes 0" {
  expect read_track(header + "7,0,10\n11,8,-10\n12,2.99,5\n13,3,5\n", 600, 180) == Track {
    start_time: 7,
    speeds: [0.0, 0.0, 4.0, 6.0, 8.0, 0.0, 3.0],
    heights: [10.0, 5.0, 0.0, -5.0, -10.0, 5.0, 5.0],
  }
}

test "a line through exactly 3 km/h is moving there" {
  gap = each(2..100)
  expect read_track(header + "0,0,0\n{gap},{3 * gap},0\n", 600, 180).speeds[1] >= 3.0
  expect read_track(header + "0,{3 * gap},0\n{gap},0,0\n", 600, 180).speeds[gap - 1] >= 3.0
}

test "rows that are barely under 3 km/h are stopped, and so is the line between them" {
  text = header + "0,2.9999999999999996,0\n3,2.9999999999999996,0\n"
  expect read_track(text, 1, 2).speeds == [0.0, 0.0, 0.0, 0.0]
}

test "a gap over the limit is allowed just when it's parked" {
  (gap, before, after) = (each(4..=7), each(0.0, 2.99, 3.0), each(0.0, 2.99, 3.0))
  text = header + "10,{before},0\n{10 + gap},{after},0\n"
  if gap == 4 or (gap == 7 and before != 3.0 and after != 3.0) {
    expect read_track(text, 4, 6).speeds.size == gap + 1
  } else {
    expect read_track(text, 4, 6) fails BadInput { message }
      and message.starts_with("time_s: a gap of {gap} seconds ")
  }
}

test "a faulty recording is refused, with the reason" {
  (text, message) = each(
    ("0,0,0\n", "a trace needs at least two rows"),
    ("5,0,0\n5,0,0\n", "time_s: must be later than in the row before, on line 3"),
    ("0,0,0\n31622401,0,0\n", "time_s: must be within a year of the first row, on line 3"),
    ("0,-1,0\n", "speed_kmh: must be 0 to 1000, on line 2"),
    ("0,0,-1000\n1,0,-1000.1\n", "height_m: must be -1000 to 10000, on line 3"),
    ("0,0,10000\n1,0,10000.1\n", "height_m: must be -1000 to 10000, on line 3"),
  )

  expect read_track(header + text, 600, 180) fails BadInput { message: found } and found == message
}

// Less its drift and its spike, this road rises 1 m in 40.28.
test "a recording is smoothed, graded, closed up and rounded" {
  expect parse(header + "5,0,0\n8,0,7\n9,36,7\n10,37,7\n11,90,70\n12,37,8\n13,36,8\n", 600, 2)
    == Cleaned {
      samples: [
        Sample { time_s: 5, speed_kmh: 0.0, grade_percent: 2.48 },
        Sample { time_s: 9, speed_kmh: 24.33, grade_percent: 2.48 },
        Sample { time_s: 10, speed_kmh: 29.4, grade_percent: 2.48 },
        Sample { time_s: 11, speed_kmh: 36.6, grade_percent: 2.48 },
        Sample { time_s: 12, speed_kmh: 36.67, grade_percent: 2.48 },
        Sample { time_s: 13, speed_kmh: 36.0, grade_percent: 2.48 },
      ],
      parked_stops: 1,
      parked_seconds: 3,
    }
}

test "a tie is rounded away from zero, on whichever side its float falls" {
  expect [1.005, -1.005, 3.125, 8.345, 1.004_999].map(figure => two_places(figure))
    == [1.01, -1.01, 3.13, 8.35, 1.0]
  expect two_places(-0.004).bits() == 0
}

test "a grade of just 100% is allowed, and any more isn't, even if it would round to 100" {
  (sign, meters_a_second) = (each(1.0, -1.0), F64(each(1..=30)))
  (kmh, rise) = ((meters_a_second * 3.6).to_fixed(1), sign * meters_a_second * 30.0)
  start = header + "50,{kmh},0\n"
  expect parse(start + "80,{kmh},{rise}\n", 600, 180).samples
    .all(row => { row.grade_percent == sign * 100.0 })
  expect parse(start + "80,{kmh},{rise * 1.000_01}\n", 600, 180) fails BadInput {
    message: "at 50 s, the heights give a grade beyond ±100%",
  }
}

test "a recording that never moves idles, unless it's parked" {
  expect parse(header + "0,0,0\n180,2,9\n", 600, 180).samples.size == 181
  expect parse(header + "0,0,0\n181,2,9\n", 600, 180) fails BadInput { message }
    and message.contains("parked")
}

// A slow model of the cleaning, which shares no code with it. Its speeds are exact, in a unit that
// a gap of 1 to 6 seconds, and then a mean of 3 or 5, both divide.
const units_per_kmh = 10 * 60 * 15

fn joined(fixes: DrawnFixes, value: fn(samples.DrawnFix) -> Int) -> List<Int> {
  var found: List<Int> = [value(fixes[0])]
  for at in 1..fixes.size {
    (from, to, gap) = (value(fixes[at - 1]), value(fixes[at]), fixes[at].seconds)
    for elapsed in 1..=gap { found.push(from + (to - from) * elapsed / gap) }
  }

  found
}

fn medians(values: [Int]) -> List<Int> {
  var found = copy values
  for at in 1..values.size - 1 { found[at] = values[at - 1..at + 2].sorted()[1] }
  found
}

fn model_speeds(fixes: DrawnFixes) -> List<Int> {
  raw = joined(fixes, fix => fix.pace.tenths() * units_per_kmh / 10)
  speeds = medians(raw.map(speed => if speed < 3 * units_per_kmh { 0 } else { speed }))
  var held = speeds.map(speed => speed == 0), found = copy speeds
  held[0] = true
  held[speeds.size - 1] = true
  for at in 1..speeds.size - 1 {
    if not held[at] { found[at] = speeds[at - 1..at + 2].sum() / 3 }
    if not held[at - 1..at + 2].has(true) { found[at] = speeds[at - 2..at + 3].sum() / 5 }
  }

  found
}

// Each second adds the part of its rise that lies within the row's stretch.
fn model_grades(fixes: DrawnFixes, speeds: [Int]) -> List<F64> {
  heights = medians(joined(fixes, fix => fix.height * 60)).map(height => F64(height) / 600.0)
  places = List.filled_by(speeds.size, row => {
    F64(speeds[..row].sum() + speeds[1..row + 1].sum()) / 7.2 / F64(units_per_kmh)
  })

  places.map(place => {
    var rise = 0.0, run = 0.0
    for at in 1..places.size {
      inside = min(places[at], place + 100.0) - max(places[at - 1], place - 100.0)
      if inside <= 0.0 { continue }
      rise += (heights[at] - heights[at - 1]) * inside / (places[at] - places[at - 1])
      run += inside
    }

    if run == 0.0 { 0.0 } else { 100.0 * rise / run }
  })
}

fn model_is_dropped(speeds: [Int], row: Size, parked_after: Int) -> Bool {
  first = (speeds[..row].find_last_where(speed => speed != 0) else -1) + 1
  after = row + (speeds[row..].find_where(speed => speed != 0) else speeds.size - row)
  speeds[row] == 0 and row > first and after - 1 - first > parked_after
}

type ParkedAfter = Int where 1 <= it <= 8

test "cleaning agrees with a slow model" (
  fixes: DrawnFixes,
  parked_after: ParkedAfter,
  start: u32,
) {
  text = samples.recording_csv(start, fixes)
  speeds = model_speeds(fixes)
  grades = model_grades(fixes, speeds)
  kept = List
    .filled_by(speeds.size, row => row)
    .filter(row => not model_is_dropped(speeds, row, parked_after))

  if grades.any(grade => grade.abs() > 100.000_000_001) {
    expect parse(text, 6, parked_after) fails BadInput { message } and message.contains("grade")
    return
  }

  if kept.size == 1 {
    expect parse(text, 6, parked_after) fails BadInput { message } and message.contains("parked")
    return
  }

  found = parse(text, 6, parked_after)
  expect found.samples.map(sample => sample.time_s - start) == kept
  expect found.parked_seconds == speeds.size - kept.size
  expect found.parked_stops == kept.count(row => row + 1 < speeds.size and not kept.has(row + 1))
  for at, sample in found.samples {
    rounded = (speeds[kept[at]] * 100 + units_per_kmh / 2) / units_per_kmh
    expect sample.speed_kmh == F64(rounded) / 100.0
    expect (sample.grade_percent - grades[kept[at]]).abs() <= 0.005_000_001
    expect sample.grade_percent == sample.grade_percent.round_to(2)
  }
}

test "no second of a gap that's over the limit is ever driven" (
  fixes: DrawnFixes,
  parked_after: ParkedAfter,
) {
  found = parse(samples.recording_csv(0, fixes), 4, parked_after) catch _ { return }
  var time = 0
  for fix in fixes[1..] {
    if fix.seconds > 4 {
      expect not found.samples.any(sample => time < sample.time_s <= time + fix.seconds)
    }

    time += fix.seconds
  }
}
