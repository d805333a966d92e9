fn antje() -> Cow {
  Cow { name: "Antje", daily_yield: 360, last_milked: -2 * hour }
}

test "an udder fills steadily for twelve hours, and half as fast after that" {
  expect antje().expected_yield(-2 * hour) == 0
  expect antje().expected_yield(6 * hour) == 120
  expect antje().expected_yield(10 * hour) == 180
  expect antje().expected_yield(14 * hour) == 210
}

test "milk that a failed milking left behind is still expected" {
  expect Cow {
    ..antje(),
    left_behind: Leftover { amount: 55, last_emptied: -9 * hour },
  }.expected_yield(0) == 85
}

type Yield = Deciliters where 1 <= it <= 600
type Span = Seconds where 0 <= it <= 30 * hour

// A leftover is rounded down to a whole deciliter, which is all that the two may differ by.
test "two cows with as much milk in them go on alike" (daily_yield: Yield, now: Span, more: Span) {
  undisturbed = Cow { name: "Antje", daily_yield, last_milked: 0 }
  left_behind = Leftover { amount: undisturbed.expected_yield(now), last_emptied: -hour }
  disturbed = Cow { ..undisturbed, last_milked: now, left_behind }
  expect (disturbed.expected_yield(now + more) - undisturbed.expected_yield(now + more)).abs() <= 1
}

test "a cow is overdue from twelve hours on" {
  expect not antje().is_overdue(10 * hour - 1)
  expect antje().is_overdue(10 * hour)
}
