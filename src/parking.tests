test "a stop of just the limit idles, and a longer one keeps only its first row" {
  speeds = [5.0, 0.0, 0.0, 0.0, 5.0, 0.0, 0.0, 0.0, 0.0, 5.0]
  expect find(speeds, 2) == Parking { kept: [0, 1, 2, 3, 4, 5, 9], stops: 1, seconds: 3 }
  expect find(speeds, 1) == Parking { kept: [0, 1, 4, 5, 9], stops: 2, seconds: 5 }
  expect find(speeds, 3) == Parking { kept: [0, 1, 2, 3, 4, 5, 6, 7, 8, 9], stops: 0, seconds: 0 }
}

test "a stop at either end of the file is parked too" {
  expect find([0.0, 0.0, 0.0, 5.0, 0.0, 0.0, 0.0], 1)
    == Parking { kept: [0, 3, 4], stops: 2, seconds: 4 }
  expect find([0.0, 0.0, 0.0], 1) == Parking { kept: [0], stops: 1, seconds: 2 }
}
