const header = "time_s,speed_kmh,height_m\n"

test "rows are joined by straight lines, and a speed under 3 km/h becomes 0" {
  expect read_track(header + "7,0,10\n11,8,-10\n12,2.99,5\n13,3,5\n", 600, 180) == Track {
    start_time: 7,
    speeds: [0.0, 0.0, 4.0, 6.0, 8.0, 0.0, 3.0],
    heights: [10.0, 5.0, 0.0, -5.0, -10.0, 5.0, 5.0],
  }
}

test "a line through exactly 3 km/h is moving there" {
  gap = each(2..100)
  expect read_track(header + "0,0,0\n{gap},{3 * gap},0\n", 600, 180).speeds[1] >= 3.0
  expect read_track(header + "0,{3 * gap},0\n{gap},0,0\n", 600, 180).speeds[gap - 1] >= 3.0
}

test "rows that are barely under 3 km/h aren't, and nor is the line between them" {
  text = header + "0,2.9999999999999996,0\n3,2.9999999999999996,0\n"
  expect read_track(text, 1, 2).speeds == [0.0, 0.0, 0.0, 0.0]
}

test "a gap over the limit is allowed just when it's parked" {
  (gap, before, after) = (each(4..=7), each(0.0, 2.99, 3.0), each(0.0, 2.99, 3.0))
  text = header + "10,{before},0\n{10 + gap},{after},0\n"
  if gap == 4 or (gap == 7 and before != 3.0 and after != 3.0) {
    expect read_track(text, 4, 6).speeds.size == gap + 1
  } else {
    expect read_track(text, 4, 6) fails BadInput { message }
      and message.starts_with("time_s: a gap of {gap} seconds ")
  }
}

test "a faulty recording is refused, with the reason" {
  (text, message) = each(
    ("0,0,0\n", "a trace needs at least two rows"),
    ("5,0,0\n5,0,0\n", "time_s: must be later than in the row before, on line 3"),
    ("0,0,0\n31622401,0,0\n", "time_s: must be within a year of the first row, on line 3"),
    ("0,-1,0\n", "speed_kmh: must be 0 to 1000, on line 2"),
    ("0,0,-1000\n1,0,-1000.1\n", "height_m: must be -1000 to 10000, on line 3"),
    ("0,0,10000\n1,0,10000.1\n", "height_m: must be -1000 to 10000, on line 3"),
  )

  expect read_track(header + text, 600, 180) fails BadInput { message: found } and found == message
}

// Less its drift and its spike, this road rises 1 m in 40.28.
test "a recording is smoothed, graded, closed up and rounded" {
  expect parse(header + "5,0,0\n8,0,7\n9,36,7\n10,37,7\n11,90,70\n12,37,8\n13,36,8\n", 600, 2)
    == Cleaned {
      samples: [
        Sample { time_s: 5, speed_kmh: 0.0, grade_percent: 2.48 },
        Sample { time_s: 9, speed_kmh: 24.33, grade_percent: 2.48 },
        Sample { time_s: 10, speed_kmh: 29.4, grade_percent: 2.48 },
        Sample { time_s: 11, speed_kmh: 36.6, grade_percent: 2.48 },
        Sample { time_s: 12, speed_kmh: 36.67, grade_percent: 2.48 },
        Sample { time_s: 13, speed_kmh: 36.0, grade_percent: 2.48 },
      ],
      parked_stops: 1,
      parked_seconds: 3,
    }
}

test "a tie is rounded away from zero, on whichever side its float falls" {
  expect [1.005, -1.005, 3.125, 8.345, 1.004_999].map(figure => two_places(figure))
    == [1.01, -1.01, 3.13, 8.35, 1.0]
  expect two_places(-0.004).bits() == 0
}

test "a grade of just 100% is allowed, and any more isn't, even if it would round to 100" {
  (sign, meters_a_second) = (each(1.0, -1.0), F64(each(1..=30)))
  (kmh, rise) = ((meters_a_second * 3.6).to_fixed(1), sign * meters_a_second * 30.0)
  start = header + "50,{kmh},0\n"
  expect parse(start + "80,{kmh},{rise}\n", 600, 180).samples
    .all(row => { row.grade_percent == sign * 100.0 })
  expect parse(start + "80,{kmh},{rise * 1.000_01}\n", 600, 180) fails BadInput {
    message: "at 50 s, the heights give a grade beyond ±100%",
  }
}

test "a recording that never moves idles, unless it's parked" {
  expect parse(header + "0,0,0\n180,2,9\n", 600, 180).samples.size == 181
  expect parse(header + "0,0,0\n181,2,9\n", 600, 180) fails BadInput { message }
    and message.contains("parked")
}
