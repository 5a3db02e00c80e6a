const header = "time_s,speed_kmh,grade_percent\n"

test "each second ends at its row's speed, on the grade halfway between its rows" {
  expect parse(header + "7,36,0\n8,72,10\n9,0,-20\n", 1) == Trace {
    times: :counted_from(7),
    start_speed: 10.0,
    seconds: [Second { speed: 20.0, grade: 0.05 }, Second { speed: 0.0, grade: -0.05 }],
  }
}

test "a gap is filled by a straight line" {
  found = parse(header + "1700000000,0,0\n1700000004,72,8\n", 4)
  expect found.seconds.map(second => second.speed) == [5.0, 10.0, 15.0, 20.0]
  expect found.seconds.map(second => second.grade) == [0.01, 0.03, 0.05, 0.07]
  expect found.meters() == 40.0
  expect found.time_after(3) == 1_700_000_004
}

test "rows that are closed up are a second apart, and keep their times" {
  found = close_up([
    Sample { time_s: 7, speed_kmh: 36.0, grade_percent: 0.0 },
    Sample { time_s: 8, speed_kmh: 0.0, grade_percent: 10.0 },
    Sample { time_s: 500, speed_kmh: 72.0, grade_percent: -20.0 },
  ])

  expect found.start_speed == 10.0
  expect found.seconds == [Second { speed: 0.0, grade: 0.05 }, Second { speed: 20.0, grade: -0.05 }]
  expect found.time_after(0) == 8 and found.time_after(1) == 500
}

test "a spreadsheet's export is read, whatever other columns it has" {
  text = "\u{feff}driver, grade_percent, speed_kmh, time_s\r\nAnn, 0, 36, 0\r\nAnn, 0, 36, 2\r\n"
  expect parse(text, 2).meters() == 20.0
}

test "a faulty trace is refused, with the reason" {
  (text, message) = each(
    ("", "a trace needs at least two rows"),
    ("0,0,0\n", "a trace needs at least two rows"),
    ("5,0,0\n5,0,0\n", "time_s: must be later than in the row before, on line 3"),
    ("5,0,0\n4,0,0\n", "time_s: must be later than in the row before, on line 3"),
    ("0,0,0\n31622401,0,0\n", "time_s: must be within a year of the first row, on line 3"),
    ("0,-1,0\n", "speed_kmh: must be 0 to 1000, on line 2"),
    ("0,0,101\n", "grade_percent: must be -100 to 100, on line 2"),
  )

  expect parse(header + text, Int.max_value()) fails BadInput { message: found }
    and found == message
}

test "the first gap over the limit is named, however long it is" {
  (text, gap, line) = each(
    ("0,0,0\n600,0,0\n1201,0,0\n9000,0,0\n", 601, 4),
    ("0,0,0\n\n\n700,50,0\n", 700, 5),
    ("0,0,0\n31622401,0,0\n", 31_622_401, 3),
    ("0,0,0\n{Int.max_value()},0,0\n", Int.max_value(), 3),
  )

  expect parse(header + text, 600) fails BadInput { message: found }
    and found.starts_with("time_s: a gap of {gap} seconds ")
    and found.ends_with(", on line {line}")
}
