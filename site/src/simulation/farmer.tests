import ../rules/gate { Gate }
import ../rules/units { hour, minute }
import ./barn { Barn, verdict_of }
import ./barn_helpers { collar_of, cow_wearing, first_morning, stages, tick }
import ./times { start_time, tick_length }

fn fetch(edit barn: Barn, collars: [Int]) {
  for collar in collars { barn.fetch(cow_wearing(collar)) }
}

fn call_off(edit barn: Barn, collar: Int) { barn.call_off(cow_wearing(collar)) }

fn rounds(barn: Barn) -> Text {
  barn.farmer.rounds.map(it => it.walks.map(walk => "{collar_of(walk.cow)}").join(" ")).join(" | ")
}

// Plays on, and returns the cows that are brought meanwhile, in the order that they got up.
fn brought_until(edit barn: Barn, time: Time) -> List<Int> {
  var collars = List<Int>()
  while barn.now < time {
    tick(edit barn)
    for walk in barn.farmer.walks() {
      if walk.stage is :bringing and not collars.has(collar_of(walk.cow)) {
        collars.push(collar_of(walk.cow))
      }
    }
  }

  collars
}

fn is_about(seconds: Seconds, minutes: Int) -> Bool { (seconds - minutes * minute).abs() <= minute }

fn with_first_round() -> Barn {
  var barn = first_morning()
  barn.fetch_round()
  barn
}

test "four cows are got up lane by lane, in one round of 20 minutes" {
  var barn = with_first_round()
  expect rounds(barn) == "51 73 19 39"
  expect brought_until(edit barn, 6 * hour) == [19, 39, 73, 51]
  expect barn.farmer.is_home(barn.now) and is_about(barn.farmer.time_on_foot, 20)
}

test "a fifth cow starts a round, and the farmer doesn't go home before it" {
  var barn = with_first_round()
  fetch(edit barn, [108, 96])
  expect rounds(barn) == "51 73 19 39 | 108 96"
  while stages(barn).has(:finding) {
    tick(edit barn)
    expect barn.farmer.route.to != :farmhouse
  }

  barn.run_until(6 * hour)
  expect is_about(barn.farmer.time_on_foot, 30)
}

test "calling a cow off frees her place, and an empty round disappears" {
  var barn = with_first_round()
  call_off(edit barn, 51)
  fetch(edit barn, [108, 96])
  expect rounds(barn) == "73 19 39 108 | 96"
  call_off(edit barn, 96)
  expect rounds(barn) == "73 19 39 108"
  barn.run_until(6 * hour + 30 * minute)
  expect is_about(barn.farmer.time_on_foot, 24)
  expect barn.farmer.walks().all(walk => verdict_of(walk, barn.dairy.tank.log).was_worth_it())
}

test "only the newest round takes a cow, and one that disappears keeps its time on foot" {
  var barn = with_first_round()
  fetch(edit barn, [108])
  call_off(edit barn, 51)
  fetch(edit barn, [96])
  expect rounds(barn) == "73 19 39 | 108 96"
  barn.run_until(start_time + 2 * minute)
  for collar in [73, 19, 39] { call_off(edit barn, collar) }
  expect rounds(barn) == "108 96" and barn.farmer.time_on_foot == 2 * minute - tick_length
}

test "a round takes cows until one is got up, and none once it has ended" {
  var barn = first_morning()
  fetch(edit barn, [73])
  barn.run_until(start_time + 2 * minute)
  fetch(edit barn, [19])
  while not stages(barn).has(:bringing) { tick(edit barn) }
  fetch(edit barn, [39])
  expect rounds(barn) == "73 19 | 39" and stages(barn) == [:finding, :bringing, :finding]
  barn.run_until(6 * hour)
  fetch(edit barn, [108])
  expect rounds(barn) == "73 19 | 39 | 108"
}

test "if the last cow is called off, the others are still seen through before the next round" {
  var barn = with_first_round()
  barn.run_until(start_time + 15 * minute)
  expect stages(barn) == [:finding, :bringing, :delivered, :bringing]
  for collar in [51, 73, 19, 39] { call_off(edit barn, collar) }
  fetch(edit barn, [108])
  expect rounds(barn) == "73 19 39 | 108"
  tick(edit barn)
  expect barn.farmer.route.to == :gate
  while stages(barn)[3] == :finding { tick(edit barn) }
  expect stages(barn) == [:delivered, :delivered, :delivered, :bringing]
}

test "a tightened gate refuses one cow of a round, and admits the others" {
  var barn = with_first_round()
  barn.set_gate(Gate { least_liters: 16, longest_wait_hours: 16 })
  barn.run_until(start_time + 30 * minute)
  expect stages(barn) == [:delivered, :delivered, :refused, :delivered]
  expect barn.news.any(it => it.cow == cow_wearing(19) and is_about(it.time - start_time, 10))
}

// Plays until Marijke 13 is just about to set off by herself.
fn before_marijke_sets_off() -> Barn {
  var barn = first_morning()
  barn.run_until(barn.animals[cow_wearing(13)].next_visit - tick_length)
  barn
}

test "a cow who sets off by herself keeps her place, and is skipped" {
  var barn = before_marijke_sets_off()
  fetch(edit barn, [13, 73])
  while stages(barn)[0] == :finding { tick(edit barn) }
  fetch(edit barn, [39, 51, 108])
  expect rounds(barn) == "13 73 39 51 | 108" and stages(barn)[0] == :set_off_by_herself
  expect brought_until(edit barn, barn.now + hour).sorted() == [39, 51, 73, 108]
}

test "a round ends if its only cow sets off by herself" {
  var barn = before_marijke_sets_off()
  fetch(edit barn, [13])
  while stages(barn)[0] == :finding { tick(edit barn) }
  fetch(edit barn, [73])
  expect rounds(barn) == "13 | 73" and stages(barn) == [:set_off_by_herself, :finding]
}

test "of two cows who lie across a lane from each other, the lower collar is got up first" {
  var animals = first_morning().animals
  (lower, higher) = (cow_wearing(41), cow_wearing(71))
  for cow in [lower, higher] { animals[cow].route = Route.standing(:cubicle(cow), 0) }
  cows: List<CowId> = each([lower, higher], [higher, lower])
  walks = cows.map(cow => Walk { cow, asked_at: 0, milked_if_left: none })
  expect Round { walks }.next_cow(animals) == lower

  // Once the other is walking to the feed fence, she counts as being there.
  animals[higher].route.go_to(:feed(35), 0)
  expect Round { walks }.next_cow(animals) == higher
}

fn with_nine_in_line() -> Barn {
  var barn = first_morning()
  for robot in 0..2 { barn.break_robot(robot) }
  barn.run_until(6 * hour + 30 * minute)
  expect barn.line.waiters.size == 9
  barn
}

test "a full line keeps a cow at the gate with the farmer, and holds up the next round" {
  var barn = with_nine_in_line()
  fetch(edit barn, [73, 19, 39, 108, 96])
  expect brought_until(edit barn, 9 * hour) == [19, 108, 39, 73]
  expect rounds(barn) == "73 19 39 108 | 96" and barn.line.is_full()
  expect stages(barn) == [:bringing, :delivered, :delivered, :delivered, :finding]
  for route in [barn.farmer.route, barn.animals[cow_wearing(73)].route] {
    expect route.to == :gate and route.has_arrived(barn.now)
  }
}

test "cows who wait at a full line go in lowest collar first, whoever came first" {
  var barn = with_nine_in_line()
  fetch(edit barn, [19, 108, 96])
  barn.run_until(7 * hour)
  fetch(edit barn, [73, 51, 39])
  expect brought_until(edit barn, 8 * hour) == [39, 73, 51]
  barn.repair_robot(0)
  barn.run_until(10 * hour)
  visits = barn.news.filter(it => it.time > 7 * hour and [39, 51, 73].has(collar_of(it.cow)))
  expect visits[..3].map(it => collar_of(it.cow)) == [39, 51, 73]
  expect visits[..3].all(it => it.happening is :admitted)
}
