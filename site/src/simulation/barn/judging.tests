import ../barn_helpers { cow_wearing, first_morning }

fn milking_at(ended: Int, cow: Int = 7) -> Milking {
  Milking { cow, robot: 0, ended, amount: 100, flag: none, is_complete: true }
}

test "a walk is judged by the first milking of that cow after it was asked for" {
  walk = Walk { cow: 7, asked_at: hour, milked_if_left: 5 * hour, stage: :delivered }
  log = [milking_at(hour), milking_at(2 * hour, cow: 8), milking_at(3 * hour), milking_at(4 * hour)]
  expect verdict_of(walk, log[..2]) == :not_milked_yet
  expect verdict_of(walk, log) == :sooner_by(2 * hour)
  expect verdict_of(Walk { ..walk, milked_if_left: none }, log) == :sooner_by_over(8 * hour)
  expect verdict_of(Walk { ..walk, stage: :set_off_by_herself }, log) == :set_off_by_herself
  expect verdict_of(Walk { ..walk, stage: :refused }, log) == :refused
}

expect Verdict.sooner_by(2 * hour).was_worth_it()
expect not Verdict.sooner_by(2 * hour - 1).was_worth_it()

test "what a walk says would have happened is what does happen without it" {
  var left_alone = first_morning(), fetched = first_morning()
  cow = fetched.cows_to_fetch()[each(0..3)].cow
  fetched.fetch(cow)
  left_alone.run_until(end_time)
  milking = left_alone.dairy.tank.log.first_where(it => it.cow == cow and it.ended > start_time)
  expect milking is not none
  expect fetched.farmer.walks()[0].milked_if_left == milking?.ended
}

test "a walk is judged as if the broken robots were repaired at once, but they stay broken" {
  var repaired = first_morning()
  for robot in 0..2 { repaired.break_robot(robot) }
  var fetched = copy repaired
  cow = fetched.cows_to_fetch()[0].cow
  fetched.fetch(cow)
  expect fetched.dairy.robots.all(robot => robot.job is :broken)

  for robot in 0..2 { repaired.repair_robot(robot) }
  repaired.run_until(end_time)
  milking = repaired.dairy.tank.log.first_where(it => it.cow == cow and it.ended > start_time)
  expect milking is not none
  expect fetched.farmer.walks()[0].milked_if_left == milking?.ended
}

test "a walk isn't worth it if the robot breaks before she gives a drop" {
  var barn = first_morning()
  neeltje = cow_wearing(51)
  barn.fetch(neeltje)
  while not barn.dairy.is_in_robot(neeltje) { barn.tick() }
  for robot in 0..2 { barn.break_robot(robot) }
  expect barn.dairy.cows[neeltje].is_overdue(barn.now)
  expect not verdict_of(barn.farmer.walks()[0], barn.dairy.tank.log).was_worth_it()
}

// Left alone, Els 79 kicks the cups off at 05:54, and doesn't come back until 07:30.
test "a kick in the copy of the morning doesn't count as her milking" {
  var barn = first_morning()
  barn.fetch(cow_wearing(79))
  expect barn.farmer.walks()[0].milked_if_left is some(time) and time > 7 * hour
}

test "the copy gives the time at which she's really milked out" (seed: u8, any_cow: CowId) {
  set_time_limit(120s)
  at_start = Barn(seed)
  var left_alone = copy at_start
  left_alone.run_until(end_time)
  log = left_alone.dairy.tank.log.filter(it => it.ended > start_time)
  kickers = log.filter(it => not it.is_complete).map(it => it.cow)
  for cow in kickers + [any_cow] {
    if not at_start.can_fetch(cow) { continue }
    var fetched = copy at_start
    fetched.fetch(cow)
    foreseen = fetched.farmer.walks()[0].milked_if_left
    if log.first_where(it => it.cow == cow and it.is_complete) is some(milking) {
      expect foreseen == milking.ended
    } else if foreseen is some(time) {
      expect time > end_time
    }
  }
}
