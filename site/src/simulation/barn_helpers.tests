// What the tests share for playing a morning with no page.
import ../rules/cow { CowId, Flag }
import ../rules/dairy { RobotId }
import ../rules/gate { Gate }
import ../rules/units { minute }
import ./barn { Barn }
import ./herd { first_seed }
import ./round { Stage }
import ./times { start_time, tick_length }

// The herd that the page opens with, at 05:00.
pub fn first_morning() -> Barn { Barn(first_seed) }

// The first morning if it's left alone, for a test to work out what the page should show.
pub fn barn_after_half_hours(count: Int) -> Barn {
  var barn = first_morning()
  barn.run_until(start_time + count * 30 * minute)
  barn
}

// A test names a cow of a real herd by her collar, as the page does, so Neeltje 51 is 51.
pub fn cow_wearing(collar: Int) -> CowId { collar - 1 }

pub fn collar_of(cow: CowId) -> Int { cow + 1 }

// The barn's own tick is private.
pub fn tick(edit barn: Barn) { barn.run_until(barn.now + tick_length) }

pub fn stages(barn: Barn) -> List<Stage> { barn.farmer.walks().map(walk => walk.stage) }

pub fn expect_everyone_in_place(barn: Barn) {
  for place, waiter in barn.line.waiters {
    expect barn.animals[waiter.cow].route.to == :line(place)
  }

  expect barn.animals.count(animal => animal.route.to is :line(_)) == barn.line.waiters.size
  for cow, animal in barn.animals {
    expect (animal.route.to is :robot(_)) == barn.dairy.is_in_robot(cow)
  }
}

pub type Command =
  | fetch_listed(u8)
  | fetch_round
  | call_off_latest
  | flag_in(RobotId, Flag?)
  | smash(RobotId)
  | mend(RobotId)
  | clean(RobotId)
  | stop(RobotId)
  | adjust(Gate)

// Each command is followed by that many ticks.
pub type Play = List<(Command, u8)> where it.size <= 30

pub fn obey(edit barn: Barn, command: Command) {
  match command {
    :fetch_listed(place) => if barn.cows_to_fetch().get(place % 6) is some(entry) {
      barn.fetch(entry.cow)
    }
    :fetch_round => barn.fetch_round()
    :call_off_latest => if barn.farmer.walks().last()?.cow is some(cow) { barn.call_off(cow) }
    :flag_in(robot, flag) => if barn.dairy.robots[robot].job.session()?.cow is some(cow) {
      barn.set_flag(cow, flag)
    }
    :smash(robot) => barn.break_robot(robot)
    :mend(robot) => barn.repair_robot(robot)
    :clean(robot) => barn.toggle_cleaning(robot, barn.now)
    :stop(robot) => barn.stop_cleaning(robot)
    :adjust(gate) => barn.set_gate(gate)
  }
}
