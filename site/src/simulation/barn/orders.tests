import ../barn_helpers { first_morning }

test "at any tick of a cleaning, stopping it frees the robot for the first cow in line" {
  robot: RobotId = each(0, 1)
  var barn = first_morning(), stops = 0
  for id in 0..robot_count { barn.toggle_cleaning(id, barn.now) }
  while barn.dairy.robots[robot].job != :washing(:cleaning) { barn.tick() }
  while barn.dairy.robots[robot].job == :washing(:cleaning) {
    var stopped = copy barn
    stopped.stop_cleaning(robot)
    expect stopped.dairy.robots[1 - robot] == barn.dairy.robots[1 - robot]
    expect stopped.dairy.robots[robot].job is :idle
    stopped.tick()
    expect stopped.dairy.is_in_robot(barn.line.waiters[0].cow)
    expect stopped.dairy.robots[robot].job is :milking(_)
    expect not stopped.dairy.robots[robot].has_been_cleaned()
    stops += 1
    barn.tick()
  }

  expect stops == 150
}
