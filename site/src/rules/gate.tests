fn giving(liters_a_day: Int) -> Cow {
  Cow { name: "Antje", daily_yield: liters_a_day * liter, last_milked: 0 }
}

test "even a full cow sits out the shortest wait" {
  expect Gate {}.decide(giving(48), 6 * hour - 1) == :too_soon
  expect Gate {}.decide(giving(48), 6 * hour) == :ready
}

test "after the shortest wait, a cow needs enough milk" {
  expect Gate {}.decide(giving(24), 9 * hour - 1) == :too_little
  expect Gate {}.decide(giving(24), 9 * hour) == :ready
  expect Gate { least_liters: 7 }.decide(giving(24), 7 * hour) == :ready
}

test "a cow with little milk is admitted after the longest wait" {
  expect Gate {}.decide(giving(10), 11 * hour - 1) == :too_little
  expect Gate {}.decide(giving(10), 11 * hour) == :long_wait
}

test "a failed milking lets a cow straight back, even with nothing left" (gate: Gate) {
  left_behind = cow.Leftover { amount: 0, last_emptied: 0 }
  expect gate.decide(Cow { ..giving(24), left_behind }, 0) == :unfinished
}

test "a milking that's dated in the future doesn't open the gate" (gate: Gate) {
  expect gate.decide(giving(48), -20 * hour) == :too_soon
}
