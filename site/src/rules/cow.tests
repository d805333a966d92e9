fn antje() -> Cow {
  Cow { name: "Antje", daily_yield: 360, last_milked: -2 * hour }
}

test "an udder fills steadily for twelve hours, and half as fast after that" {
  expect antje().expected_yield(-2 * hour) == 0
  expect antje().expected_yield(6 * hour) == 120
  expect antje().expected_yield(10 * hour) == 180
  expect antje().expected_yield(14 * hour) == 210
}

test "milk that a failed milking left behind is still expected" {
  expect Cow {
    ..antje(),
    left_behind: Leftover { amount: 55, last_emptied: -9 * hour },
  }.expected_yield(0) == 85
}

test "a cow is overdue from twelve hours on" {
  expect not antje().is_overdue(10 * hour - 1)
  expect antje().is_overdue(10 * hour)
}
