import ./animal { Outcome }
import ./barn_helpers { cow_wearing, first_morning, stages }

fn expect_everyone_in_place(barn: Barn) {
  for place, waiter in barn.line.waiters {
    expect barn.animals[waiter.cow].route.to == :line(place)
  }

  expect barn.animals.count(animal => animal.route.to is :line(_)) == barn.line.waiters.size
  for cow, animal in barn.animals {
    expect (animal.route.to is :robot(_)) == barn.dairy.is_in_robot(cow)
  }
}

test "a morning that's left alone looks like a real one" {
  var barn = Barn(each(1..4))
  barn.run_until(24 * hour)
  expect barn.now == end_time

  // A robot manages 6 to 8 cows an hour, and a cow gives 10 to 14 liters at a time.
  log = barn.dairy.tank.log
  expect 96 <= log.size <= 128
  expect 100 <= log.sum(milking => milking.amount) / log.size <= 140
  expect barn.news.any(news => news.happening is :setback(:pushed_out(_)))
  expect barn.news.any(news => news.happening is :setback(:refused(_)))
}

test "a morning is the same however it's cut into steps" {
  var whole = Barn(1), pieces = Barn(1)
  whole.run_until(7 * hour)
  for time in start_time..=7 * hour by 3 { pieces.run_until(time) }
  expect whole.dairy.tank.log == pieces.dairy.tank.log and whole.news == pieces.news
}

// The claims about a tick leave out run_until, so this is what ties it to them.
test "running the clock does nothing but tick" {
  var run = Barn(each(1..4))
  var ticked = copy run
  run.run_until(end_time)
  while ticked.now < end_time { ticked.tick() }
  expect run.dairy == ticked.dairy and run.line == ticked.line and run.news == ticked.news
}

test "a cow whose milking failed comes back by herself, well before she usually would" {
  var barn = Barn(each(1..9))
  while barn.dairy.robots[0].job is not :milking(_) { barn.tick() }
  cow = barn.dairy.robots[0].job.session()?.cow else panic("the robot is empty")
  failed_at = barn.now
  barn.break_robot(0)
  while barn.now < failed_at + barn.animals[cow].usual_gap * 2 / 3 { barn.tick() }
  visit = barn.news.first_where(news => news.cow == cow and news.time > failed_at)
  expect visit?.happening == :admitted
}

test "no cow is mislaid while the robots keep breaking down" {
  var barn = Barn(2)
  while not barn.is_over() {
    barn.tick()
    if barn.now % (47 * minute) == 0 { barn.break_robot(barn.now / hour % 2) }
    if barn.now % (13 * minute) == 0 { barn.repair_robot(barn.now / minute % 2) }
    expect_everyone_in_place(barn)
  }

  expect barn.news.count(news => news.happening is :setback(:failed)) >= 5
}

fn expect_one_admission_each(barn: Barn) {
  for cow in 0..herd_size {
    admissions = barn.news.count(news => news.cow == cow and news.happening is :admitted)
    pushes = barn.news.count(news => news.cow == cow and news.happening is :setback(:pushed_out(_)))
    milkings = barn.dairy.tank.log.count(milking => milking.cow == cow)
    is_inside = barn.animals[cow].route.to is :line(_) | :robot(_)
    expect admissions == pushes + milkings + (if is_inside { 1 } else { 0 })
    if pushes > 0 { expect barn.dairy.cows[cow].temper == :timid }
  }
}

test "each milking follows one admission by the gate" {
  var barn = Barn(3)
  barn.run_until(end_time)
  expect_one_admission_each(barn)
}

test "a cow that's asked for twice is fetched once, and the farmer goes home" {
  var barn = first_morning()
  cow = barn.cows_to_fetch()[0].cow
  for _ in 0..2 { barn.fetch(cow) }
  expect barn.cows_to_fetch().all(entry => entry.cow != cow)
  barn.run_until(start_time + 40 * minute)
  expect stages(barn) == [:delivered] and barn.farmer.is_home(barn.now)
  expect barn.dairy.tank.log.count(milking => milking.cow == cow and milking.ended > start_time)
    == 1
  expect 4 * minute < barn.farmer.time_on_foot < 20 * minute
}

test "a walk can be called off until the farmer reaches her" {
  var barn = first_morning()
  cow = barn.cows_to_fetch()[0].cow
  barn.fetch(cow)
  barn.tick()
  barn.call_off(cow)
  expect stages(barn).is_empty()
  barn.fetch(cow)
  while stages(barn) == [:finding] { barn.tick() }
  barn.call_off(cow)
  expect stages(barn) == [:bringing]
}

test "calling off one walk leaves the others, which are made in order" {
  var barn = first_morning()
  cows = barn.cows_to_fetch()[..3].map(entry => entry.cow)
  for cow in cows { barn.fetch(cow) }
  barn.call_off(cows[1])
  expect barn.farmer.walks().map(walk => walk.cow) == [cows[0], cows[2]]
  while stages(barn) == [:finding, :finding] { barn.tick() }
  expect stages(barn) == [:bringing, :finding]
}

test "the gate refuses a fetched cow if it was tightened while she walked" {
  var barn = first_morning()
  barn.set_gate(Gate { shortest_wait_hours: 4, least_liters: 4 })
  cow = barn.dairy.cows.find_where(it => 4 * hour < start_time - it.last_milked < 5 * hour)
    else panic("no such cow")
  barn.fetch(cow)
  barn.set_gate(Gate {})
  barn.run_until(start_time + 30 * minute)
  expect stages(barn) == [:refused] and barn.dairy.cows[cow].last_milked < tanker_time
}

test "fetching the whole herd to broken robots fills the line, and it clears after the repair" {
  var barn = first_morning()
  for robot in 0..2 { barn.break_robot(robot) }
  while not barn.is_over() {
    if barn.now <= 7 * hour and barn.now % hour == 0 {
      for cow in 0..herd_size { barn.fetch(cow) }
    }

    if barn.now == 9 * hour {
      expect barn.line.is_full() and stages(barn).has(:bringing)
      for robot in 0..2 { barn.repair_robot(robot) }
    }

    barn.tick()
    expect_everyone_in_place(barn)
  }

  expect stages(barn).has(:set_off_by_herself) and barn.farmer.is_home(barn.now)
}

// Works out the fetch list as README.md describes it, counting each cow's pushes from the news.
fn plain_fetch_list(barn: Barn) -> List<Int> {
  var ranked = List<(Bool, Int, Int)>()
  for id, cow in barn.dairy.cows {
    if barn.animals[id].route.to is :gate | :line(_) | :robot(_) { continue }
    if barn.farmer.walks().any(it => it.cow == id and it.stage is :finding | :bringing) { continue }
    if not barn.dairy.gate.admits(cow, barn.now) { continue }

    pushes = barn.news.count(
      it => it.cow == id and it.happening is :setback(:pushed_out(_)) and it.time > cow.last_milked
    )
    carried_for = barn.now - (cow.left_behind?.last_emptied else cow.last_milked)
    urgency = cow.expected_yield(barn.now) * carried_for * (100 + 25 * pushes)
    if cow.left_behind is not none or carried_for >= 12 * hour or pushes > 0 {
      ranked.push((cow.left_behind is none, -urgency, id))
    }
  }

  ranked.sorted().map(it => it.2)
}

// With one robot and a loose gate, the line is long, and some cows are pushed out again and again.
test "the fetch list agrees with a plain one all through a crowded morning" {
  var barn = Barn(each(1..4))
  barn.set_gate(Gate { shortest_wait_hours: 4, least_liters: 4 })
  barn.break_robot(0)
  while not barn.is_over() {
    barn.run_until(barn.now + 5 * minute)
    expect barn.cows_to_fetch().map(entry => Int(entry.cow)) == plain_fetch_list(barn)
  }

  expect barn.animals.any(animal => animal.pushes_since_milking > 1)
}

// Works out each long wait from the news of her latest admission.
fn plain_long_waits(barn: Barn) -> List<Wait> {
  var found = List<(Time, CowId)>()
  for cow, animal in barn.animals {
    if animal.route.to is not :line(_) { continue }
    admission = barn.news.last_where(it => it.cow == cow and it.happening is :admitted)
      else panic("she wasn't admitted")
    if admission.time + hour <= barn.now { found.push((admission.time, cow)) }
  }

  found.sorted().map(((time, cow)) => Wait { cow, span: barn.now - time })
}

test "the long waits agree with the news all through a crowded morning" {
  var barn = Barn(each(1..4)), most = 0
  barn.set_gate(Gate { shortest_wait_hours: 4, least_liters: 4 })
  barn.break_robot(0)
  while not barn.is_over() {
    barn.tick()
    expect barn.line.long_waits(barn.now) == plain_long_waits(barn)
    most = max(most, plain_long_waits(barn).size)
  }

  expect most > 0
}

test "no cow waits long in the first morning if it's left alone" {
  var barn = first_morning()
  while not barn.is_over() {
    barn.tick()
    expect barn.line.long_waits(barn.now).is_empty()
  }
}

// Works out when she's due from the news and her record, as README.md describes it.
fn plain_due_time(barn: Barn, cow: CowId) -> Time {
  gap = barn.animals[cow].usual_gap
  emptied = barn.dairy.cows[cow].last_emptied()
  setback = barn.news.last_where(it => it.cow == cow and it.happening is not :admitted)
    else return emptied + gap
  if setback.time < emptied { return emptied + gap }
  setback.time
    + (if setback.happening is :setback(:failed | :pushed_out(_)) { gap / 3 } else { gap / 10 })
}

fn expect_plain_due_times(barn: Barn) {
  for cow, animal in barn.animals { expect animal.due_at() == plain_due_time(barn, cow) }
}

test "the due times agree with the news all through a crowded morning" {
  var barn = Barn(each(1..4)), seen = Set<Outcome>()
  while barn.dairy.robots[0].job is not :milking(_) { barn.tick() }
  barn.break_robot(0)
  while not barn.is_over() {
    expect_plain_due_times(barn)
    for animal in barn.animals { _ = seen.add(animal.last_visit.outcome) }
    barn.run_until(barn.now + 5 * minute)
  }

  expect seen.has(:milked) and seen.has(:setback(:failed)) and seen.has(:setback(:crowded_out))
  expect seen.any(it => it is :setback(:refused(_)))
  expect seen.any(it => it is :setback(:pushed_out(_)))
}

type Command =
  | fetch_listed(u8)
  | fetch_round
  | call_off_latest
  | flag_in(RobotId, Flag?)
  | smash(RobotId)
  | mend(RobotId)
  | clean(RobotId)
  | stop(RobotId)
  | adjust(Gate)

// Each command is followed by that many ticks.
type Play = List<(Command, u8)> where it.size <= 30

fn obey(edit barn: Barn, command: Command) {
  match command {
    :fetch_listed(place) => if barn.cows_to_fetch().get(place % 6) is some(entry) {
      barn.fetch(entry.cow)
    }
    :fetch_round => barn.fetch_round()
    :call_off_latest => if barn.farmer.walks().last()?.cow is some(cow) { barn.call_off(cow) }
    :flag_in(robot, flag) => if barn.dairy.robots[robot].job.session()?.cow is some(cow) {
      barn.set_flag(cow, flag)
    }
    :smash(robot) => barn.break_robot(robot)
    :mend(robot) => barn.repair_robot(robot)
    :clean(robot) => barn.toggle_cleaning(robot, barn.now)
    :stop(robot) => barn.stop_cleaning(robot)
    :adjust(gate) => barn.set_gate(gate)
  }
}

// An overdue cow is past the gate, free to go through it or shut out, and only one of those.
fn expect_overdue_cows_accounted_for(barn: Barn) {
  shut_out = barn.cows_shut_out().map(wait => wait.cow)
  expect shut_out == shut_out.sorted_by(id => (barn.dairy.cows[id].last_milked, id))
  expect shut_out.all(id => barn.dairy.cows[id].is_overdue(barn.now))
  for id, cow in barn.dairy.cows {
    if not cow.is_overdue(barn.now) { continue }
    is_inside = barn.line.waiters.any(waiter => waiter.cow == id) or barn.dairy.is_in_robot(id)
    expect shut_out.has(id) != (is_inside or barn.dairy.gate.admits(cow, barn.now))
  }
}

test "whenever the gate is changed, each overdue cow is accounted for" (seed: u8, gate: Gate) {
  set_time_limit(120s)
  var barn = Barn(seed)
  while not barn.is_over() {
    var changed = copy barn
    changed.set_gate(gate)
    expect_overdue_cows_accounted_for(changed)
    barn.run_until(barn.now + 30 * minute)
  }
}

test "whatever the farmer does, no cow is mislaid and the list is right" (seed: u8, play: Play) {
  set_time_limit(120s)
  var barn = Barn(seed)
  for (command, ticks) in play {
    obey(edit barn, command)
    expect_everyone_in_place(barn)
    barn.run_until(barn.now + Int(ticks) * tick_length)
    expect_everyone_in_place(barn)
    expect_overdue_cows_accounted_for(barn)
    expect_plain_due_times(barn)
    expect barn.line.long_waits(barn.now) == plain_long_waits(barn)
    expect barn.cows_to_fetch().map(entry => Int(entry.cow)) == plain_fetch_list(barn)
  }

  expect_one_admission_each(barn)
}

// Antje 38 kicked the cups off at 04:37. She comes back at 06:01, to a line of eight.
test "a cow whose milking failed is let back in while a cleaning holds up the line" {
  var barn = first_morning()
  barn.toggle_cleaning(0, start_time + 30 * minute)
  barn.run_until(6 * hour + 5 * minute)
  expect barn.news.filter(news => news.cow == cow_wearing(38)).map(news => news.happening)
    == [:admitted, :setback(:failed), :admitted]
}

fn time_to_fetch(take barn: Barn, cow: CowId) -> Int {
  asked_at = barn.now
  barn.fetch(cow)
  while barn.farmer.is_fetching(cow) { barn.tick() }
  barn.now - asked_at
}

test "a walk that's called off at the door doesn't hold up the next one" {
  var barn = first_morning()
  barn.fetch(cow_wearing(73))
  barn.tick()
  barn.call_off(cow_wearing(73))
  barn.tick()
  expect time_to_fetch(barn, cow_wearing(51)) == time_to_fetch(first_morning(), cow_wearing(51))
}

// Nowhere is further than along a lane to the cross alley, up or down that, and along another lane.
// At each end, a stall adds at most its depth of 52, twice.
fn longest_way(from: floor.Point, to: floor.Point) -> F64 {
  (from.x - 842.0).abs() + (from.y - to.y).abs() + (to.x - 842.0).abs() + 4.0 * 52.0
}

test "whatever is asked or called off, the farmer makes no detour and no jump" (play: Play) {
  set_time_limit(120s)
  var barn = first_morning()
  for (command, ticks) in play {
    obey(edit barn, command)
    for _ in 0..ticks % 32 {
      before = barn.farmer.route.pose_at(F64(barn.now)).point
      barn.tick()
      route = barn.farmer.route
      here = route.pose_at(F64(barn.now)).point
      expect (here - before).length() <= 30.001
      expect F64(route.arrives - barn.now) <= (longest_way(here, route.to.point()) / 3.0).ceil()
    }
  }
}

test "at any tick of a cleaning, stopping it frees the robot for the first cow in line" {
  robot: RobotId = each(0, 1)
  var barn = first_morning(), stops = 0
  for id in 0..robot_count { barn.toggle_cleaning(id, barn.now) }
  while barn.dairy.robots[robot].job != :washing(:cleaning) { barn.tick() }
  while barn.dairy.robots[robot].job == :washing(:cleaning) {
    var stopped = copy barn
    stopped.stop_cleaning(robot)
    expect stopped.dairy.robots[1 - robot] == barn.dairy.robots[1 - robot]
    expect stopped.dairy.robots[robot].job is :idle
    stopped.tick()
    expect stopped.dairy.is_in_robot(barn.line.waiters[0].cow)
    expect stopped.dairy.robots[robot].job is :milking(_)
    expect not stopped.dairy.robots[robot].has_been_cleaned()
    stops += 1
    barn.tick()
  }

  expect stops == 150
}

// The page says that a cow is waiting at the gate whenever she has got there.
test "a cow stands at the gate only if she was fetched to a full line" {
  var barn = first_morning(), seen = 0
  for robot in 0..robot_count { barn.break_robot(robot) }
  while not barn.is_over() {
    if barn.now % hour == 0 { barn.fetch_round() }
    barn.tick()
    for cow, animal in barn.animals {
      if animal.route.to is not :gate or not animal.route.has_arrived(barn.now) { continue }
      expect barn.line.is_full() and barn.farmer.is_fetching(cow)
      seen += 1
    }
  }

  expect seen > 0
}
