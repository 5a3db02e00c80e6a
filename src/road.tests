fn expect_grades(speeds: [F64], heights: [F64], percents: [F64]) {
  road = Road(speeds, heights)
  expect percents.size == speeds.size
  for row, percent in percents { expect road.grade_percent(row).is_near(percent, 1e-9) }
}

// The rows are 80 m apart, and the road rises 8 m between 160 and 240 m.
test "a grade is the rise over 200 m, or over less at the road's ends" {
  expect_grades(
    List.filled(5, 288.0),
    [50.0, 50.0, 50.0, 58.0, 58.0],
    [0.0, 200.0 / 180.0, 4.0, 800.0 / 180.0, 2.0],
  )
}

test "drift at a stop is left out, but the seconds into and out of it count" {
  expect_grades([72.0, 0.0, 0.0, 0.0, 72.0], [9.0, 8.0, 40.0, 30.0, 27.0], List.filled(5, -20.0))
}

test "a road with no length is level" {
  expect_grades([0.0, 0.0, 0.0], [0.0, 5.0, 90.0], [0.0, 0.0, 0.0])
}

test "a road can be over 1000 km long and, less its drift, as high" {
  speeds = List.filled_by(36_000, at => if at % 3 == 2 { 360.0 } else { 0.0 })
  heights = List.filled_by(36_000, at => [100.0, 0.0, 50.0][at % 3])
  expect Road(speeds, heights).grade_percent(35_990).is_near(100.0, 1e-9)
}
