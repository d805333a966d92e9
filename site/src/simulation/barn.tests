fn expect_everyone_in_place(barn: Barn) {
  for place, waiter in barn.line.waiters { expect barn.animals[waiter.cow].walk.to == :line(place) }
  expect barn.animals.count(animal => animal.walk.to is :line(_)) == barn.line.waiters.size
  for cow, animal in barn.animals {
    expect (animal.walk.to is :robot(_)) == barn.dairy.is_in_robot(cow)
  }
}

test "a morning that's left alone looks like a real one" {
  var barn = Barn(each(1..4))
  barn.run_until(24 * hour)
  expect barn.now == end_time

  // A robot manages 6 to 8 cows an hour, and a cow gives 10 to 14 liters at a time.
  log = barn.dairy.tank.log
  expect 96 <= log.size <= 128
  expect 100 <= log.sum(milking => milking.amount) / log.size <= 140
  expect barn.news.any(news => news.happening is :pushed_out(_))
  expect barn.news.any(news => news.happening is :refused(_))
}

test "a morning is the same however it's cut into steps" {
  var whole = Barn(1), pieces = Barn(1)
  whole.run_until(7 * hour)
  for time in start_time..=7 * hour by 3 { pieces.run_until(time) }
  expect whole.dairy.tank.log == pieces.dairy.tank.log and whole.news == pieces.news
}

test "no cow is mislaid while the robots keep breaking down" {
  var barn = Barn(2)
  while not barn.is_over() {
    barn.tick()
    if barn.now % (47 * minute) == 0 { barn.break_robot(barn.now / hour % 2) }
    if barn.now % (13 * minute) == 0 { barn.repair_robot(barn.now / minute % 2) }
    expect_everyone_in_place(barn)
  }

  expect barn.news.count(news => news.happening is :failed) >= 5
}

test "each milking follows one admission by the gate" {
  var barn = Barn(3)
  barn.run_until(end_time)
  for cow in 0..herd_size {
    admissions = barn.news.count(news => news.cow == cow and news.happening is :admitted)
    pushes = barn.news.count(news => news.cow == cow and news.happening is :pushed_out(_))
    milkings = barn.dairy.tank.log.count(milking => milking.cow == cow)
    is_inside = barn.animals[cow].walk.to is :line(_) | :robot(_)
    expect admissions == pushes + milkings + (if is_inside { 1 } else { 0 })
    if pushes > 0 { expect barn.dairy.cows[cow].temper == :timid }
  }
}

fn stages(barn: Barn) -> List<farmer.Stage> { barn.farmer.trips.map(trip => trip.stage) }

test "a cow that's asked for twice is fetched once, and the farmer goes home" {
  var barn = Barn(6)
  cow = barn.cows_to_fetch()[0].cow
  for _ in 0..2 { barn.fetch(cow) }
  expect barn.cows_to_fetch().all(entry => entry.cow != cow)
  barn.run_until(start_time + 40 * minute)
  expect stages(barn) == [:delivered] and barn.farmer.is_home(barn.now)
  expect barn.dairy.tank.log.count(milking => milking.cow == cow and milking.ended > start_time)
    == 1
  expect 4 * minute < barn.farmer.time_on_foot < 20 * minute
}

test "a trip can be called off until the farmer reaches her" {
  var barn = Barn(6)
  cow = barn.cows_to_fetch()[0].cow
  barn.fetch(cow)
  barn.tick()
  barn.call_off(cow)
  expect stages(barn).is_empty()
  barn.fetch(cow)
  while stages(barn) == [:finding] { barn.tick() }
  barn.call_off(cow)
  expect stages(barn) == [:driving]
}

test "the gate refuses a fetched cow if it was tightened while she walked" {
  var barn = Barn(6)
  barn.set_gate(Gate { shortest_wait_hours: 4, least_liters: 4 })
  cow = barn.dairy.cows.find_where(it => 4 * hour < start_time - it.last_milked < 5 * hour)
    else panic("no such cow")
  barn.fetch(cow)
  barn.set_gate(Gate {})
  barn.run_until(start_time + 30 * minute)
  expect stages(barn) == [:refused] and barn.dairy.cows[cow].last_milked < tanker_time
}

test "fetching the whole herd to broken robots fills the line, and it clears after the repair" {
  var barn = Barn(6)
  for robot in 0..2 { barn.break_robot(robot) }
  while not barn.is_over() {
    if barn.now <= 7 * hour and barn.now % hour == 0 {
      for cow in 0..herd_size { barn.fetch(cow) }
    }

    if barn.now == 9 * hour {
      expect barn.line.is_full() and stages(barn).has(:driving)
      for robot in 0..2 { barn.repair_robot(robot) }
    }

    barn.tick()
    expect_everyone_in_place(barn)
  }

  expect stages(barn).has(:came_herself) and barn.farmer.is_home(barn.now)
}
