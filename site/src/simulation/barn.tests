// Tests of the whole simulation, most of them against plain models of its lists and due times.
import ./animal { Outcome }
import ./barn_helpers { Play, expect_everyone_in_place, first_morning, obey }

test "a morning that's left alone looks like a real one" {
  var barn = Barn(each(1..4))
  barn.run_until(24 * hour)
  expect barn.now == end_time

  // A robot manages 6 to 8 cows an hour, and a cow gives 10 to 14 liters at a time.
  log = barn.dairy.tank.log
  expect 96 <= log.size <= 128
  expect 100 <= log.sum(milking => milking.amount) / log.size <= 140
  expect barn.news.any(news => news.happening is :setback(:pushed_out(_)))
  expect barn.news.any(news => news.happening is :setback(:refused(_)))
}

test "a morning is the same however it's cut into steps" {
  var whole = Barn(1), pieces = Barn(1)
  whole.run_until(7 * hour)
  for time in start_time..=7 * hour by 3 { pieces.run_until(time) }
  expect whole.dairy.tank.log == pieces.dairy.tank.log and whole.news == pieces.news
}

// The claims about a tick leave out run_until, so this is what ties it to them.
test "running the clock does nothing but tick" {
  var run = Barn(each(1..4))
  var ticked = copy run
  run.run_until(end_time)
  while ticked.now < end_time { ticked.tick() }
  expect run.dairy == ticked.dairy and run.line == ticked.line and run.news == ticked.news
}

test "a cow whose milking failed comes back by herself, well before she usually would" {
  var barn = Barn(each(1..9))
  while barn.dairy.robots[0].job is not :milking(_) { barn.tick() }
  cow = barn.dairy.robots[0].job.session()?.cow else panic("the robot is empty")
  failed_at = barn.now
  barn.break_robot(0)
  while barn.now < failed_at + barn.animals[cow].usual_gap * 2 / 3 { barn.tick() }
  visit = barn.news.first_where(news => news.cow == cow and news.time > failed_at)
  expect visit?.happening == :admitted
}

test "no cow is mislaid while the robots keep breaking down" {
  var barn = Barn(2)
  while not barn.is_over() {
    barn.tick()
    if barn.now % (47 * minute) == 0 { barn.break_robot(barn.now / hour % 2) }
    if barn.now % (13 * minute) == 0 { barn.repair_robot(barn.now / minute % 2) }
    expect_everyone_in_place(barn)
  }

  expect barn.news.count(news => news.happening is :setback(:failed)) >= 5
}

fn expect_one_admission_each(barn: Barn) {
  for cow in 0..herd_size {
    admissions = barn.news.count(news => news.cow == cow and news.happening is :admitted)
    pushes = barn.news.count(news => news.cow == cow and news.happening is :setback(:pushed_out(_)))
    milkings = barn.dairy.tank.log.count(milking => milking.cow == cow)
    is_inside = barn.animals[cow].route.to is :line(_) | :robot(_)
    expect admissions == pushes + milkings + (if is_inside { 1 } else { 0 })
    if pushes > 0 { expect barn.dairy.cows[cow].temper == :timid }
  }
}

test "each milking follows one admission by the gate" {
  var barn = Barn(3)
  barn.run_until(end_time)
  expect_one_admission_each(barn)
}

// Works out the fetch list as README.md describes it, counting each cow's pushes from the news.
fn plain_fetch_list(barn: Barn) -> List<Int> {
  var ranked = List<(Bool, Int, Int)>()
  for id, cow in barn.dairy.cows {
    if barn.animals[id].route.to is :gate | :line(_) | :robot(_) { continue }
    if barn.farmer.walks().any(it => it.cow == id and it.stage is :finding | :bringing) { continue }
    if not barn.dairy.gate.admits(cow, barn.now) { continue }

    pushes = barn.news.count(
      it => it.cow == id and it.happening is :setback(:pushed_out(_)) and it.time > cow.last_milked
    )
    carried_for = barn.now - (cow.left_behind?.last_emptied else cow.last_milked)
    urgency = cow.expected_yield(barn.now) * carried_for * (100 + 25 * pushes)
    if cow.left_behind is not none or carried_for >= 12 * hour or pushes > 0 {
      ranked.push((cow.left_behind is none, -urgency, id))
    }
  }

  ranked.sorted().map(it => it.2)
}

// With one robot and a loose gate, the line is long, and some cows are pushed out again and again.
test "the fetch list agrees with a plain one all through a crowded morning" {
  var barn = Barn(each(1..4))
  barn.set_gate(Gate { shortest_wait_hours: 4, least_liters: 4 })
  barn.break_robot(0)
  while not barn.is_over() {
    barn.run_until(barn.now + 5 * minute)
    expect barn.cows_to_fetch().map(entry => Int(entry.cow)) == plain_fetch_list(barn)
  }

  expect barn.animals.any(animal => animal.pushes_since_milking > 1)
}

// Works out each long wait from the news of her latest admission.
fn plain_long_waits(barn: Barn) -> List<Wait> {
  var found = List<(Time, CowId)>()
  for cow, animal in barn.animals {
    if animal.route.to is not :line(_) { continue }
    admission = barn.news.last_where(it => it.cow == cow and it.happening is :admitted)
      else panic("she wasn't admitted")
    if admission.time + hour <= barn.now { found.push((admission.time, cow)) }
  }

  found.sorted().map(((time, cow)) => Wait { cow, span: barn.now - time })
}

test "the long waits agree with the news all through a crowded morning" {
  var barn = Barn(each(1..4)), most = 0
  barn.set_gate(Gate { shortest_wait_hours: 4, least_liters: 4 })
  barn.break_robot(0)
  while not barn.is_over() {
    barn.tick()
    expect barn.line.long_waits(barn.now) == plain_long_waits(barn)
    most = max(most, plain_long_waits(barn).size)
  }

  expect most > 0
}

test "no cow waits long in the first morning if it's left alone" {
  var barn = first_morning()
  while not barn.is_over() {
    barn.tick()
    expect barn.line.long_waits(barn.now).is_empty()
  }
}

// Works out when she's due from the news and her record, as README.md describes it.
fn plain_due_time(barn: Barn, cow: CowId) -> Time {
  gap = barn.animals[cow].usual_gap
  emptied = barn.dairy.cows[cow].last_emptied()
  setback = barn.news.last_where(it => it.cow == cow and it.happening is not :admitted)
    else return emptied + gap
  if setback.time < emptied { return emptied + gap }
  setback.time
    + (if setback.happening is :setback(:failed | :pushed_out(_)) { gap / 3 } else { gap / 10 })
}

fn expect_plain_due_times(barn: Barn) {
  for cow, animal in barn.animals { expect animal.due_at() == plain_due_time(barn, cow) }
}

test "the due times agree with the news all through a crowded morning" {
  var barn = Barn(each(1..4)), seen = Set<Outcome>()
  while barn.dairy.robots[0].job is not :milking(_) { barn.tick() }
  barn.break_robot(0)
  while not barn.is_over() {
    expect_plain_due_times(barn)
    for animal in barn.animals { _ = seen.add(animal.last_visit.outcome) }
    barn.run_until(barn.now + 5 * minute)
  }

  expect seen.has(:milked) and seen.has(:setback(:failed)) and seen.has(:setback(:crowded_out))
  expect seen.any(it => it is :setback(:refused(_)))
  expect seen.any(it => it is :setback(:pushed_out(_)))
}

// An overdue cow is past the gate, free to go through it or shut out, and only one of those.
fn expect_overdue_cows_accounted_for(barn: Barn) {
  shut_out = barn.cows_shut_out().map(wait => wait.cow)
  expect shut_out == shut_out.sorted_by(id => (barn.dairy.cows[id].last_milked, id))
  expect shut_out.all(id => barn.dairy.cows[id].is_overdue(barn.now))
  for id, cow in barn.dairy.cows {
    if not cow.is_overdue(barn.now) { continue }
    is_inside = barn.line.waiters.any(waiter => waiter.cow == id) or barn.dairy.is_in_robot(id)
    expect shut_out.has(id) != (is_inside or barn.dairy.gate.admits(cow, barn.now))
  }
}

test "whenever the gate is changed, each overdue cow is accounted for" (seed: u8, gate: Gate) {
  set_time_limit(120s)
  var barn = Barn(seed)
  while not barn.is_over() {
    var changed = copy barn
    changed.set_gate(gate)
    expect_overdue_cows_accounted_for(changed)
    barn.run_until(barn.now + 30 * minute)
  }
}

test "whatever the farmer does, no cow is mislaid and the list is right" (seed: u8, play: Play) {
  set_time_limit(120s)
  var barn = Barn(seed)
  for (command, ticks) in play {
    obey(edit barn, command)
    expect_everyone_in_place(barn)
    barn.run_until(barn.now + Int(ticks) * tick_length)
    expect_everyone_in_place(barn)
    expect_overdue_cows_accounted_for(barn)
    expect_plain_due_times(barn)
    expect barn.line.long_waits(barn.now) == plain_long_waits(barn)
    expect barn.cows_to_fetch().map(entry => Int(entry.cow)) == plain_fetch_list(barn)
  }

  expect_one_admission_each(barn)
}
