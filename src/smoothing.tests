test "a spike goes, up or down, but a step and the ends stay" {
  expect without_spikes([90.0, 5.0, 70.0, 6.0, 7.0, 7.0]) == [90.0, 70.0, 6.0, 7.0, 7.0, 7.0]
  expect without_spikes([30.0, 30.0, 0.0, 32.0, 0.0]) == [30.0, 30.0, 30.0, 0.0, 0.0]
  expect without_spikes([-1.0, -1.0, 9.0, 9.0]) == [-1.0, -1.0, 9.0, 9.0]
  expect without_spikes([1.0, 2.0]) == [1.0, 2.0]
}

test "the median is the middle value, in any order" {
  values = [each(1.0, 2.0, 3.0), each(1.0, 2.0, 3.0), each(1.0, 2.0, 3.0)]
  expect without_spikes(values)[1] == values.sorted_by(value => value)[1]
}

test "a speed is the mean of five, or of three next to an end" {
  expect without_jitter([10.0, 20.0, 60.0, 10.0, 50.0, 30.0])
    == [10.0, 30.0, 30.0, 34.0, 30.0, 30.0]
  expect without_jitter([10.0, 20.0]) == [10.0, 20.0]
}

test "a stop stays, and no speed is mixed with one beyond it" {
  expect without_jitter([9.0, 6.0, 3.0, 12.0, 0.0, 30.0, 0.0, 0.0])
    == [9.0, 6.0, 6.0, 5.0, 0.0, 10.0, 0.0, 0.0]
}
