import ./dairy_helpers { session_of }
import ./job { repair_time }

// This milking takes 450 seconds in all.
fn milking_robot(flag: Flag? = none) -> Robot {
  var robot = Robot(0)
  robot.start_milking(Session { ..session_of(7), flag }, 0)
  robot
}

test "milk flows evenly once the cups are on" {
  session = session_of(7)
  expect [0, 150, 300, 450, 900].map(time => session.amount_after(time)) == [0, 0, 60, 120, 120]
}

test "a robot is free straight after an unflagged cow" {
  var robot = milking_robot()
  expect not robot.is_done(449) and robot.is_done(450)
  robot.finish_job(450)
  expect robot.job == :idle
}

test "a flagged cow costs a rinse of five minutes" {
  var robot = milking_robot(flag: :mastitis)
  robot.finish_job(450)
  expect robot.job == :washing(:rinse) and robot.ends_at() == 750
  robot.finish_job(750)
  expect robot.job == :idle
}

test "a rinse that a breakdown cuts short starts over after the repair" {
  var robot = milking_robot(flag: :mastitis)
  robot.finish_job(450)
  robot.break_down(749)
  robot.start_repair(800)
  robot.finish_job(800 + repair_time)
  expect robot.job == :washing(:rinse) and robot.ends_at() == 2300
}

test "asking for a repair twice doesn't make it longer" {
  var robot = Robot(0)
  robot.start_repair(0)
  expect robot.job == :idle
  robot.break_down(0)
  robot.start_repair(100)
  robot.start_repair(200)
  expect robot.ends_at() == 1300
}

test "a cleaning waits for the cow that's being milked, and stands in for her rinse" {
  var robot = milking_robot(flag: :colostrum)
  robot.toggle_cleaning(100)
  robot.follow_schedule(100)
  expect robot.job is :milking(_)
  robot.finish_job(450)
  expect robot.job == :washing(:cleaning) and robot.ends_at() == 1950
  robot.finish_job(1950)
  expect robot.job == :idle
}

test "a rinse doesn't stand in for a cleaning" {
  var robot = milking_robot(flag: :colostrum)
  robot.finish_job(450)
  robot.toggle_cleaning(500)
  robot.follow_schedule(500)
  robot.finish_job(750)
  expect robot.job == :washing(:cleaning)
}

test "a canceled cleaning doesn't run, and the others start on time" {
  var robot = Robot(0)
  for time in [900, 100, 100] { robot.toggle_cleaning(time) }
  robot.follow_schedule(899)
  expect robot.job == :idle
  robot.follow_schedule(900)
  expect robot.job == :washing(:cleaning)
  robot.finish_job(2400)
  expect robot.planned_cleanings.is_empty()
}

test "cleanings that fall due during a breakdown are done once, after the repair" {
  var robot = Robot(0)
  for time in [0, 1800] { robot.toggle_cleaning(time) }
  robot.follow_schedule(0)
  robot.break_down(600)
  robot.start_repair(1000)
  robot.finish_job(2200)
  expect robot.job == :washing(:cleaning)
  robot.finish_job(3700)
  expect robot.job == :idle
}

test "a full cleaning covers those that are due by its last moment, and no later one" {
  var robot = Robot(0)
  for time in [0, 700, 1500, 1501] { robot.toggle_cleaning(time) }
  robot.follow_schedule(0)
  expect not robot.is_cleaning_next(700) and not robot.is_cleaning_next(1500)
  robot.finish_job(1500)
  expect robot.job == :idle and robot.planned_cleanings == [1501]
}

test "a cleaning that a breakdown cuts short covers nothing, and starts over" {
  var robot = Robot(0)
  for time in [0, 700] { robot.toggle_cleaning(time) }
  robot.follow_schedule(0)
  robot.break_down(1499)
  expect robot.planned_cleanings == [0, 700] and robot.is_cleaning_next(1499)
  robot.start_repair(1500)
  robot.finish_job(2700)
  expect robot.job == :washing(:cleaning) and robot.ends_at() == 4200
}

test "stopping a cleaning cancels those that are due by that moment, and no later one" {
  var robot = Robot(0)
  for time in [701, 0, 700, 300] { robot.toggle_cleaning(time) }
  robot.follow_schedule(0)
  robot.stop_cleaning(700)
  robot.follow_schedule(700)
  expect robot.job == :idle and robot.planned_cleanings == [701]
  expect robot.history.last() == Spell { job: :washing(:cleaning), from: 0, to: 700 }
}

fn start_cleaning(edit robot: Robot, now: Time) {
  robot.toggle_cleaning(now)
  robot.follow_schedule(now)
}

test "stopped cleanings don't add up, and don't undo a full one" {
  var robot = Robot(0)
  for start in [0, 1499] {
    start_cleaning(edit robot, start)
    robot.stop_cleaning(start + 1499)
  }

  expect not robot.has_been_cleaned()
  start_cleaning(edit robot, 3000)
  robot.finish_job(4500)
  start_cleaning(edit robot, 4500)
  robot.stop_cleaning(4500)
  expect robot.job == :idle and robot.has_been_cleaned()
}

test "only a cleaning that's under way can be stopped" {
  var robot = milking_robot(flag: :mastitis)
  robot.finish_job(450)
  robot.toggle_cleaning(500)
  rinsing = copy robot
  robot.finish_job(750)
  robot.break_down(760)
  broken = copy robot
  robot.start_repair(770)
  var milking = milking_robot()
  milking.toggle_cleaning(0)

  for before in [Robot(0), milking, rinsing, broken, robot] {
    var after = copy before
    after.stop_cleaning(780)
    expect after == before
  }
}

test "a stopped cleaning stands in for a flagged cow's rinse only after five minutes" {
  (lasted, next) = each((0, Job.washing(:rinse)), (299, Job.washing(:rinse)), (300, Job.idle))
  var robot = milking_robot(flag: :antibiotics)
  robot.toggle_cleaning(100)
  robot.finish_job(450)
  expect robot.would_rinse_if_stopped(450 + lasted) == (lasted < 300)
  robot.stop_cleaning(450 + lasted)
  expect robot.job == next and robot.since == 450 + lasted and robot.planned_cleanings.is_empty()
}

test "washes on either side of a breakdown don't add up to a rinse" {
  (before_breakdown, next) = each((299, Job.washing(:rinse)), (300, Job.idle))
  var robot = milking_robot(flag: :antibiotics)
  robot.toggle_cleaning(100)
  robot.finish_job(450)
  robot.break_down(450 + before_breakdown)
  robot.start_repair(800)
  robot.finish_job(2000)
  expect robot.job == :washing(:cleaning)
  robot.stop_cleaning(2299)
  expect robot.job == next
}
