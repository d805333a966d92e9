import ./dairy_helpers { new_dairy, session_of }
import ./units { hour }

test "a full milking goes to the tank once, and the cow then has to wait" {
  var dairy = new_dairy()
  dairy.start_milking(0, session_of(7), 0)
  dairy.run_robot(0, 449)
  expect dairy.tank.total == 0
  dairy.run_robot(0, 450)
  dairy.run_robot(0, 451)
  expect dairy.tank.total == 120
  expect dairy.gate.decide(dairy.cows[7], 451) == :too_soon
}

test "a flag at any moment of a milking discards all of it" {
  var dairy = new_dairy()
  dairy.set_flag(7, :antibiotics)
  dairy.start_milking(0, session_of(7), 0)
  dairy.start_milking(1, session_of(8), 0)
  dairy.set_flag(7, none)
  dairy.set_flag(8, :mastitis)
  for robot in 0..2 { dairy.run_robot(robot, 450) }
  expect dairy.tank.total == 0 and dairy.tank.discarded == 240
  expect dairy.robots.all(robot => robot.job == :washing(:rinse))
}

test "a cow that kicks the cups off is readmitted at once, until she's milked out" {
  var dairy = new_dairy()
  dairy.start_milking(0, session_of(7, kicks_after: 250), 0)
  dairy.run_robot(0, 250)
  expect dairy.tank.total == 40 and dairy.cows[7].expected_yield(250) == 80
  expect dairy.gate.decide(dairy.cows[7], 250) == :unfinished

  dairy.start_milking(1, session_of(7), 300)
  dairy.run_robot(1, 750)
  expect dairy.gate.decide(dairy.cows[7], 750) == :too_soon
}

test "a kick stops the milk and fails the milking, however late the robot notices" {
  noticed = each(259, 450, hour)
  var dairy = new_dairy()
  dairy.start_milking(0, session_of(7, kicks_after: 250), 0)
  if each(true, false) { dairy.run_robot(0, noticed) } else { dairy.break_robot(0, noticed) }
  expect dairy.tank.total == 40 and dairy.cows[7].expected_yield(noticed) == 80
  expect dairy.gate.decide(dairy.cows[7], noticed) == :unfinished
}

test "a breakdown fails the milking in that robot alone" {
  var dairy = new_dairy()
  dairy.start_milking(0, session_of(7), 0)
  dairy.start_milking(1, session_of(8), 0)
  dairy.break_robot(1, 300)
  dairy.break_robot(1, 310)
  expect dairy.tank.total == 60 and dairy.is_in_robot(7)
  expect dairy.gate.decide(dairy.cows[8], 310) == :unfinished
}

test "failed milkings don't stop a cow from becoming overdue" {
  var dairy = new_dairy()
  for robot in 0..2 {
    dairy.start_milking(robot, session_of(7), robot * hour)
    dairy.break_robot(robot, robot * hour + 10)
  }

  expect not dairy.cows[7].is_overdue(2 * hour - 1) and dairy.cows[7].is_overdue(2 * hour)
}

test "flagging, repairing and planning a cleaning neither move milk nor end a cow's wait" {
  var dairy = new_dairy()
  dairy.start_milking(0, session_of(7), 0)
  dairy.run_robot(0, 450)
  dairy.break_robot(0, 460)
  before = copy dairy

  dairy.set_flag(7, :mastitis)
  dairy.set_flag(7, none)
  dairy.repair_robot(0, 470)
  dairy.toggle_cleaning(0, 480)
  expect dairy.tank == before.tank and dairy.cows == before.cows
  expect dairy.gate.decide(dairy.cows[7], 480) == :too_soon
}

// With only three cows, random steps often meet on the same one.
type Few = Int where 0 <= it < 3

type Step =
  | milk(RobotId, Few)
  | flag(Few, Flag?)
  | smash(RobotId)
  | mend(RobotId)
  | clean(RobotId)
  | stop(RobotId)
  | pass(u8)

// Follows the milk through the pipes from outside, without looking at a session's flag.
test "no flagged milk reaches the tank, even by way of a dirty pipe" (steps: List<Step>) {
  var dairy = new_dairy(), now = 0, expected = 0
  var is_dirty = [false, false], washed_for = [0, 0], in_jar = [0, 0], milked_for = [0, 0]
  for step in steps {
    match step {
      :milk(robot, cow) if dairy.robots[robot].job is :idle and not dairy.is_in_robot(cow) => {
        expect not is_dirty[robot]
        dairy.start_milking(robot, session_of(cow), now)
      }
      :flag(cow, flag) => dairy.set_flag(cow, flag)
      :smash(robot) => dairy.break_robot(robot, now)
      :mend(robot) => dairy.repair_robot(robot, now)
      :clean(robot) => dairy.toggle_cleaning(robot, now)
      :stop(robot) => if dairy.robots[robot].job == :washing(:cleaning) {
        dairy.stop_cleaning(robot, now)
        expect dairy.robots[robot].job == (if is_dirty[robot] { :washing(:rinse) } else { :idle })
      }
      :milk(_, _) | :pass(_) => {}
    }

    ticks = if step is :pass(count) { Int(count) } else { 1 }
    for _ in 0..ticks {
      now += 10
      for robot in 0..2 {
        job = copy dairy.robots[robot].job
        washed_for[robot] = if job is :washing(_) { washed_for[robot] + 10 } else { 0 }
        if washed_for[robot] >= 300 { is_dirty[robot] = false }
        if job is :milking(session) {
          milked_for[robot] += 10
          if milked_for[robot] > 150 { in_jar[robot] += 4 }
          if dairy.cows[session.cow].flag is not none { is_dirty[robot] = true }
        }

        dairy.run_robot(robot, now)
        if dairy.robots[robot].job is :milking(_) { continue }
        if not is_dirty[robot] { expected += in_jar[robot] }
        (in_jar[robot], milked_for[robot]) = (0, 0)
      }

      expect dairy.tank.total == expected
    }
  }
}

// At 30 liters a day, she's full at 15 liters, and then makes 2.5 more in four hours.
test "a breakdown that draws no milk doesn't make a full cow fill faster" {
  var dairy = new_dairy()
  dairy.start_milking(0, Session { ..session_of(7), full_amount: 150 }, 2 * hour)
  dairy.break_robot(0, 2 * hour)
  expect dairy.cows[7].expected_yield(6 * hour) == 175
}
