fn dial_of(from: Value, to: Value, step: dial.Step) -> Dial {
  Dial.between(from, to, step) else panic("the range holds a step")
}

test "a short dial is listed in full" {
  expect across(dial_of(0, 2, 0.5), 5) == [0, 0.5, 1, 1.5, 2]
}

test "a long dial is crossed by ratio, from end to end" {
  expect across(dial_of(0, 1000, 1), 3) == [0, 1, 10, 100, 1000]
  expect across(dial_of(0.000001, 1_000_000_000, 0.000001), 100).size <= 105
  expect across(dial_of(999_999_999.999, 1_000_000_000, 0.000001), 100).size <= 250
}

test "neighbors are at least a step apart, and stop at the dial's ends" {
  expect around(dial_of(1, 100, 1), 2, 1.01, 2) == [2, 3, 4, 1]
  expect around(dial_of(1, 100, 1), 40, 2.0, 3) == [40, 80, 100, 20, 10, 5]
}
