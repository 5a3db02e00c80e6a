import ./rows { BadInput }

const header = "time_s,speed_kmh,height_m\n"

test "rows are joined by straight lines, and a speed under 3 km/h becomes 0" {
  expect read_track(header + "7,0,10\n11,8,-10\n12,2.99,5\n13,3,5\n", 600, 180) == Track {
    start_time: 7,
    speeds: [0.0, 0.0, 4.0, 6.0, 8.0, 0.0, 3.0],
    heights: [10.0, 5.0, 0.0, -5.0, -10.0, 5.0, 5.0],
  }
}

test "a line through exactly 3 km/h is moving there" {
  gap = each(2..100)
  expect read_track(header + "0,0,0\n{gap},{3 * gap},0\n", 600, 180).speeds[1] >= 3.0
  expect read_track(header + "0,{3 * gap},0\n{gap},0,0\n", 600, 180).speeds[gap - 1] >= 3.0
}

test "rows that are barely under 3 km/h aren't, and nor is the line between them" {
  text = header + "0,2.9999999999999996,0\n3,2.9999999999999996,0\n"
  expect read_track(text, 1, 2).speeds == [0.0, 0.0, 0.0, 0.0]
}

test "a gap over the limit is allowed just when it's parked" {
  (gap, before, after) = (each(4..=7), each(0.0, 2.99, 3.0), each(0.0, 2.99, 3.0))
  text = header + "10,{before},0\n{10 + gap},{after},0\n"
  if gap == 4 or (gap == 7 and before != 3.0 and after != 3.0) {
    expect read_track(text, 4, 6).speeds.size == gap + 1
  } else {
    expect read_track(text, 4, 6) fails BadInput { message }
      and message.starts_with("time_s: a gap of {gap} seconds ")
  }
}

test "a faulty recording is refused, with the reason" {
  (text, message) = each(
    ("0,0,0\n", "a trace needs at least two rows"),
    ("5,0,0\n5,0,0\n", "time_s: must be later than in the row before, on line 3"),
    ("0,0,0\n31622401,0,0\n", "time_s: must be within a year of the first row, on line 3"),
    ("0,-1,0\n", "speed_kmh: must be 0 to 1000, on line 2"),
    ("0,0,-1000\n1,0,-1000.1\n", "height_m: must be -1000 to 10000, on line 3"),
    ("0,0,10000\n1,0,10000.1\n", "height_m: must be -1000 to 10000, on line 3"),
  )

  expect read_track(header + text, 600, 180) fails BadInput { message: found } and found == message
}
