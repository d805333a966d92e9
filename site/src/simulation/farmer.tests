import ../rules/cow { herd_size }
import ../rules/gate { Gate }
import ../rules/units { hour, minute }
import ./barn { Barn, verdict_of }
import ./barn_helpers {
  Play, collar_of, cow_wearing, expect_everyone_in_place, first_morning, obey, stages, tick,
}
import ./floor { Point }
import ./times { start_time, tanker_time, tick_length }

fn fetch(edit barn: Barn, collars: [Int]) {
  for collar in collars { barn.fetch(cow_wearing(collar)) }
}

fn call_off(edit barn: Barn, collar: Int) { barn.call_off(cow_wearing(collar)) }

fn rounds(barn: Barn) -> Text {
  barn.farmer.rounds.map(it => it.walks.map(walk => "{collar_of(walk.cow)}").join(" ")).join(" | ")
}

// Plays on, and returns the cows that are brought meanwhile, in the order that they got up.
fn brought_until(edit barn: Barn, time: Time) -> List<Int> {
  var collars = List<Int>()
  while barn.now < time {
    tick(edit barn)
    for walk in barn.farmer.walks() {
      if walk.stage is :bringing and not collars.has(collar_of(walk.cow)) {
        collars.push(collar_of(walk.cow))
      }
    }
  }

  collars
}

fn is_about(seconds: Seconds, minutes: Int) -> Bool { (seconds - minutes * minute).abs() <= minute }

fn with_first_round() -> Barn {
  var barn = first_morning()
  barn.fetch_round()
  barn
}

test "a cow that's asked for twice is fetched once, and the farmer goes home" {
  var barn = first_morning()
  cow = barn.cows_to_fetch()[0].cow
  for _ in 0..2 { barn.fetch(cow) }
  expect barn.cows_to_fetch().all(entry => entry.cow != cow)
  barn.run_until(start_time + 40 * minute)
  expect stages(barn) == [:delivered] and barn.farmer.is_home(barn.now)
  expect barn.dairy.tank.log.count(milking => milking.cow == cow and milking.ended > start_time)
    == 1
  expect 4 * minute < barn.farmer.time_on_foot < 20 * minute
}

test "a walk can be called off until the farmer reaches her" {
  var barn = first_morning()
  cow = barn.cows_to_fetch()[0].cow
  barn.fetch(cow)
  tick(edit barn)
  barn.call_off(cow)
  expect stages(barn).is_empty()
  barn.fetch(cow)
  while stages(barn) == [:finding] { tick(edit barn) }
  barn.call_off(cow)
  expect stages(barn) == [:bringing]
}

test "calling off one walk leaves the others, which are made in order" {
  var barn = first_morning()
  cows = barn.cows_to_fetch()[..3].map(entry => entry.cow)
  for cow in cows { barn.fetch(cow) }
  barn.call_off(cows[1])
  expect barn.farmer.walks().map(walk => walk.cow) == [cows[0], cows[2]]
  while stages(barn) == [:finding, :finding] { tick(edit barn) }
  expect stages(barn) == [:bringing, :finding]
}

fn time_to_fetch(take barn: Barn, cow: CowId) -> Int {
  asked_at = barn.now
  barn.fetch(cow)
  while barn.farmer.is_fetching(cow) { tick(edit barn) }
  barn.now - asked_at
}

test "a walk that's called off at the door doesn't hold up the next one" {
  var barn = first_morning()
  barn.fetch(cow_wearing(73))
  tick(edit barn)
  barn.call_off(cow_wearing(73))
  tick(edit barn)
  expect time_to_fetch(barn, cow_wearing(51)) == time_to_fetch(first_morning(), cow_wearing(51))
}

test "the gate refuses a fetched cow if it was tightened while she walked" {
  var barn = first_morning()
  barn.set_gate(Gate { shortest_wait_hours: 4, least_liters: 4 })
  cow = barn.dairy.cows.find_where(it => 4 * hour < start_time - it.last_milked < 5 * hour)
    else panic("no such cow")
  barn.fetch(cow)
  barn.set_gate(Gate {})
  barn.run_until(start_time + 30 * minute)
  expect stages(barn) == [:refused] and barn.dairy.cows[cow].last_milked < tanker_time
}

test "four cows are got up lane by lane, in one round of 20 minutes" {
  var barn = with_first_round()
  expect rounds(barn) == "51 73 19 39"
  expect brought_until(edit barn, 6 * hour) == [19, 39, 73, 51]
  expect barn.farmer.is_home(barn.now) and is_about(barn.farmer.time_on_foot, 20)
}

test "a fifth cow starts a round, and the farmer doesn't go home before it" {
  var barn = with_first_round()
  fetch(edit barn, [108, 96])
  expect rounds(barn) == "51 73 19 39 | 108 96"
  while stages(barn).has(:finding) {
    tick(edit barn)
    expect barn.farmer.route.to != :farmhouse
  }

  barn.run_until(6 * hour)
  expect is_about(barn.farmer.time_on_foot, 30)
}

test "calling a cow off frees her place, and an empty round disappears" {
  var barn = with_first_round()
  call_off(edit barn, 51)
  fetch(edit barn, [108, 96])
  expect rounds(barn) == "73 19 39 108 | 96"
  call_off(edit barn, 96)
  expect rounds(barn) == "73 19 39 108"
  barn.run_until(6 * hour + 30 * minute)
  expect is_about(barn.farmer.time_on_foot, 24)
  expect barn.farmer.walks().all(walk => verdict_of(walk, barn.dairy.tank.log).was_worth_it())
}

test "only the newest round takes a cow, and one that disappears keeps its time on foot" {
  var barn = with_first_round()
  fetch(edit barn, [108])
  call_off(edit barn, 51)
  fetch(edit barn, [96])
  expect rounds(barn) == "73 19 39 | 108 96"
  barn.run_until(start_time + 2 * minute)
  for collar in [73, 19, 39] { call_off(edit barn, collar) }
  expect rounds(barn) == "108 96" and barn.farmer.time_on_foot == 2 * minute - tick_length
}

test "a round takes cows until one is got up, and none once it has ended" {
  var barn = first_morning()
  fetch(edit barn, [73])
  barn.run_until(start_time + 2 * minute)
  fetch(edit barn, [19])
  while not stages(barn).has(:bringing) { tick(edit barn) }
  fetch(edit barn, [39])
  expect rounds(barn) == "73 19 | 39" and stages(barn) == [:finding, :bringing, :finding]
  barn.run_until(6 * hour)
  fetch(edit barn, [108])
  expect rounds(barn) == "73 19 | 39 | 108"
}

test "if the last cow is called off, the others are still seen through before the next round" {
  var barn = with_first_round()
  barn.run_until(start_time + 15 * minute)
  expect stages(barn) == [:finding, :bringing, :delivered, :bringing]
  for collar in [51, 73, 19, 39] { call_off(edit barn, collar) }
  fetch(edit barn, [108])
  expect rounds(barn) == "73 19 39 | 108"
  tick(edit barn)
  expect barn.farmer.route.to == :gate
  while stages(barn)[3] == :finding { tick(edit barn) }
  expect stages(barn) == [:delivered, :delivered, :delivered, :bringing]
}

test "a tightened gate refuses one cow of a round, and admits the others" {
  var barn = with_first_round()
  barn.set_gate(Gate { least_liters: 16, longest_wait_hours: 16 })
  barn.run_until(start_time + 30 * minute)
  expect stages(barn) == [:delivered, :delivered, :refused, :delivered]
  expect barn.news.any(it => it.cow == cow_wearing(19) and is_about(it.time - start_time, 10))
}

// Plays until Marijke 13 is just about to set off by herself.
fn before_marijke_sets_off() -> Barn {
  var barn = first_morning()
  barn.run_until(barn.animals[cow_wearing(13)].next_visit - tick_length)
  barn
}

test "a cow who sets off by herself keeps her place, and is skipped" {
  var barn = before_marijke_sets_off()
  fetch(edit barn, [13, 73])
  while stages(barn)[0] == :finding { tick(edit barn) }
  fetch(edit barn, [39, 51, 108])
  expect rounds(barn) == "13 73 39 51 | 108" and stages(barn)[0] == :set_off_by_herself
  expect brought_until(edit barn, barn.now + hour).sorted() == [39, 51, 73, 108]
}

test "a round ends if its only cow sets off by herself" {
  var barn = before_marijke_sets_off()
  fetch(edit barn, [13])
  while stages(barn)[0] == :finding { tick(edit barn) }
  fetch(edit barn, [73])
  expect rounds(barn) == "13 | 73" and stages(barn) == [:set_off_by_herself, :finding]
}

fn with_nine_in_line() -> Barn {
  var barn = first_morning()
  for robot in 0..2 { barn.break_robot(robot) }
  barn.run_until(6 * hour + 30 * minute)
  expect barn.line.waiters.size == 9
  barn
}

test "a full line keeps a cow at the gate with the farmer, and holds up the next round" {
  var barn = with_nine_in_line()
  fetch(edit barn, [73, 19, 39, 108, 96])
  expect brought_until(edit barn, 9 * hour) == [19, 108, 39, 73]
  expect rounds(barn) == "73 19 39 108 | 96" and barn.line.is_full()
  expect stages(barn) == [:bringing, :delivered, :delivered, :delivered, :finding]
  for route in [barn.farmer.route, barn.animals[cow_wearing(73)].route] {
    expect route.to == :gate and route.has_arrived(barn.now)
  }
}

test "cows who wait at a full line go in lowest collar first, whoever came first" {
  var barn = with_nine_in_line()
  fetch(edit barn, [19, 108, 96])
  barn.run_until(7 * hour)
  fetch(edit barn, [73, 51, 39])
  expect brought_until(edit barn, 8 * hour) == [39, 73, 51]
  barn.repair_robot(0)
  barn.run_until(10 * hour)
  visits = barn.news.filter(it => it.time > 7 * hour and [39, 51, 73].has(collar_of(it.cow)))
  expect visits[..3].map(it => collar_of(it.cow)) == [39, 51, 73]
  expect visits[..3].all(it => it.happening is :admitted)
}

test "fetching the whole herd to broken robots fills the line, and it clears after the repair" {
  var barn = first_morning()
  for robot in 0..2 { barn.break_robot(robot) }
  while not barn.is_over() {
    if barn.now <= 7 * hour and barn.now % hour == 0 {
      for cow in 0..herd_size { barn.fetch(cow) }
    }

    if barn.now == 9 * hour {
      expect barn.line.is_full() and stages(barn).has(:bringing)
      for robot in 0..2 { barn.repair_robot(robot) }
    }

    tick(edit barn)
    expect_everyone_in_place(barn)
  }

  expect stages(barn).has(:set_off_by_herself) and barn.farmer.is_home(barn.now)
}

// Nowhere is further than along a lane to the cross alley, up or down that, and along another lane.
// At each end, a stall adds at most its depth of 52, twice.
fn longest_way(from: Point, to: Point) -> F64 {
  (from.x - 842.0).abs() + (from.y - to.y).abs() + (to.x - 842.0).abs() + 4.0 * 52.0
}

test "whatever is asked or called off, the farmer makes no detour and no jump" (play: Play) {
  set_time_limit(120s)
  var barn = first_morning()
  for (command, ticks) in play {
    obey(edit barn, command)
    for _ in 0..ticks % 32 {
      before = barn.farmer.route.pose_at(F64(barn.now)).point
      tick(edit barn)
      route = barn.farmer.route
      here = route.pose_at(F64(barn.now)).point
      expect (here - before).length() <= 30.001
      expect F64(route.arrives - barn.now) <= (longest_way(here, route.to.point()) / 3.0).ceil()
    }
  }
}
