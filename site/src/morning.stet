// The page's state: the morning that's being played, and the clock that drives it.
import widgets/dialog
import ./focus { Bookmark }
import ./rules/cow { CowId, Flag }
import ./rules/dairy { RobotId }
import ./rules/gate { Gate }
import ./rules/units { Time, minute }
import ./simulation/barn { Barn }
import ./simulation/herd { first_seed }
import ./simulation/times { start_time, tick_length }

pub table Speed | factor: Int {
  stroll        | 30
  trot          | 120
  gallop        | 600
}

pub var seed = first_seed
pub var barn = Barn(first_seed)
pub var is_running = false
pub var speed = Speed.stroll

// The card that's open, and where the focus goes when it's closed.
data Card { cow: CowId, opener: Bookmark }

var card: Card? = none
pub live selected = @card?.cow

var wants_report = true
pub live shows_report = @barn.is_over() and @wants_report

// The time that's drawn. It runs ahead of the barn's by less than a tick, so that cows move
// smoothly.
pub var drawn_time = F64(start_time)

// At first the page names only the top of the fetch list, since the farmer has time for just a few.
const short_list_size = 6

pub live to_fetch = @barn.cows_to_fetch()
pub live short_list = copy @to_fetch[..min(@to_fetch.size, short_list_size)]

live is_asking = ask_to_start_over.running or ask_to_clear_flag.running

task keep_time {
  run while @is_running and not @barn.is_over() and not @is_asking

  var last_frame = await Window.next_frame()
  loop {
    frame = await Window.next_frame()

    // A hidden tab gets no frames, so a long gap counts as a short one.
    @drawn_time += min(frame - last_frame, 250.0) / 1000.0 * F64(@speed.factor)
    last_frame = frame
    time = @drawn_time.floor().to_int() else panic("the clock isn't a number")
    if time >= @barn.now + tick_length { @barn.run_until(time) }
  }
}

pub fn start_over(new_seed: Int) {
  ask_to_clear_flag.stop()  // A yes is only good for the morning in which it was asked.
  @seed = new_seed
  @barn = Barn(new_seed)
  @drawn_time = F64(start_time)
  @is_running = false
  @card = none
  @wants_report = true
}

pub action ask_to_start_over() {
  skip if running

  if await dialog.confirm("Start this morning over?", accept: "Back to 05:00") { start_over(@seed) }
}

pub fn show_report(is_shown: Bool) { @wants_report = is_shown }

pub fn toggle_running() { @is_running = not @is_running }

pub fn set_speed(chosen: Speed) { @speed = chosen }

pub fn skip_ahead() {
  @barn.run_until(@barn.now + 30 * minute)
  @drawn_time = F64(@barn.now)
}

pub fn fetch(cow: CowId) { @barn.fetch(cow) }

pub fn fetch_round() { @barn.fetch_round() }

pub fn call_off(cow: CowId) { @barn.call_off(cow) }

pub fn break_robot(robot: RobotId) { @barn.break_robot(robot) }

pub fn repair_robot(robot: RobotId) { @barn.repair_robot(robot) }

pub fn toggle_cleaning(robot: RobotId, time: Time) { @barn.toggle_cleaning(robot, time) }

pub fn stop_cleaning(robot: RobotId) { @barn.stop_cleaning(robot) }

pub fn open_card(cow: CowId, opener_id: Str) { @card = Card { cow, opener: Bookmark(opener_id) } }

pub fn close_card() {
  if @card.take() is some(closed) { closed.opener.go_back() }
}

pub fn set_flag(cow: CowId, flag: Flag) { @barn.set_flag(cow, flag) }

pub action ask_to_clear_flag(cow: CowId) {
  skip if running

  if await agrees_to_clear_flag(cow) { @barn.set_flag(cow, none) }
}

fn agrees_to_clear_flag(id: CowId) -> Bool {
  claim if result { dialog.confirm returned true }

  cow = @barn.dairy.cows[id]
  flag = cow.flag else return false
  await dialog.confirm(
    "Clear {cow.name}'s {flag.label.lower_ascii()} flag?",
    detail: "Her milk will go to the tank from her next milking.",
    accept: "Clear the flag",
    decline: "Keep her flagged",
    is_destructive: true,
  )
}

pub fn set_gate(gate: Gate) { @barn.set_gate(gate) }
