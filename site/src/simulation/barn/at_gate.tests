import ../barn_helpers { cow_wearing, first_morning }

// Antje 38 kicked the cups off at 04:37. She comes back at 06:01, to a line of eight.
test "a cow whose milking failed is let back in while a cleaning holds up the line" {
  var barn = first_morning()
  barn.toggle_cleaning(0, start_time + 30 * minute)
  barn.run_until(6 * hour + 5 * minute)
  expect barn.news.filter(news => news.cow == cow_wearing(38)).map(news => news.happening)
    == [:admitted, :setback(:failed), :admitted]
}

// The page says that a cow is waiting at the gate whenever she has got there.
test "a cow stands at the gate only if she was fetched to a full line" {
  var barn = first_morning(), seen = 0
  for robot in 0..robot_count { barn.break_robot(robot) }
  while not barn.is_over() {
    if barn.now % hour == 0 { barn.fetch_round() }
    barn.tick()
    for cow, animal in barn.animals {
      if animal.route.to is not :gate or not animal.route.has_arrived(barn.now) { continue }
      expect barn.line.is_full() and barn.farmer.is_fetching(cow)
      seen += 1
    }
  }

  expect seen > 0
}
