// Each robot's turn in a tick, in which it lets one cow out and the next one in.
part of barn

fn Barn.run_robots(edit self) {
  for robot in 0..robot_count {
    // Each robot has one turn in a tick, and is left alone during the other's.
    invariant every id in robot..robot_count { @dairy.robots[id] == (old @dairy).robots[id] }
    invariant every id in 0..robot {
      goes_by_clock((old @dairy).robots[id], @dairy.robots[id], @now)
    }

    // A cow who has left the line is in a robot that has had its turn, so she stays there.
    invariant every waiter in old @line.waiters {
      can_be_pushed(waiter)
        or @line.waiters.has(waiter)
        or any earlier in 0..robot { @dairy.robots[earlier].job.session()?.cow == waiter.cow }
    }

    @run_robot(robot)
  }
}

fn Barn.run_robot(edit self, robot: RobotId) {
  // A robot takes its cows only from the line.
  claim every cow in 0..herd_size {
    if @is_past_gate(cow) { (old self).is_past_gate(cow) }
  }

  session = @dairy.robots[robot].job.session()
  @dairy.run_robot(robot, @now)
  if session is some(ended) and not @dairy.is_in_robot(ended.cow) { @let_out(ended.cow) }
  prove every id in 0..robot_count {
    goes_by_clock((old @dairy).robots[id], @dairy.robots[id], @now)
  }

  if @dairy.robots[robot].job is :idle { @let_in(robot) }
}

fn Barn.let_in(edit self, robot: RobotId) {
  claim every id in 0..robot_count {
    @dairy.robots[id].history.starts_with((old @dairy).robots[id].history)
  }

  cow = @line.take_first() else return
  session = @animals[cow].next_session(cow, @dairy.cows[cow].expected_yield(@now))
  @dairy.start_milking(robot, session, @now)
  @animals[cow].route.go_to(:robot(robot), @now)
  @close_up_line()
}

fn Barn.let_out(edit self, cow: CowId) {
  if @dairy.cows[cow].is_unfinished() { return @suffer_setback(cow, :failed) }
  @animals[cow].plan_visit(:milked, @now)
  @wander(cow)
}
