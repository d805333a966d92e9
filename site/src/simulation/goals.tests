import ../rules/gate { Gate }
import ../rules/units { hour, minute }
import ./barn_helpers { first_morning }
import ./times { end_time }

test "a farmer who stays in bed meets only the first morning's goal for time on foot" {
  var barn = first_morning()
  barn.run_until(end_time)
  goals = Goals(barn)
  expect not goals.is_herd_milked() and not goals.are_robots_clean() and not goals.were_walks_wise()
  expect goals.were_walks_short()
}

// Spares the robots for fuller cows, fetches the lazy ones, and rounds up stragglers at the end.
fn go_out_every_quarter_hour() -> Goals {
  var barn = first_morning()
  barn.set_gate(Gate { least_liters: 12, longest_wait_hours: 10 })
  barn.toggle_cleaning(0, 6 * hour)
  barn.toggle_cleaning(1, 8 * hour)
  while not barn.is_over() {
    for entry in barn.cows_to_fetch() {
      if barn.animals[entry.cow].usual_gap > 15 * hour or barn.now > 11 * hour {
        barn.fetch(entry.cow)
      }
    }

    barn.run_until(barn.now + 15 * minute)
  }

  Goals(barn)
}

test "a farmer who goes out every quarter of an hour meets three goals, but walks too long" {
  goals = go_out_every_quarter_hour()
  expect goals.is_herd_milked() and goals.are_robots_clean() and goals.were_walks_wise()
  expect not goals.were_walks_short()
}

test "a round every two hours, and one for the stragglers, meets all four" {
  var barn = first_morning()
  barn.set_gate(Gate { least_liters: 12, longest_wait_hours: 10 })
  barn.toggle_cleaning(0, 6 * hour)
  barn.toggle_cleaning(1, 8 * hour)
  for time in 5 * hour..=11 * hour by 2 * hour {
    barn.run_until(time)
    barn.fetch_round()
  }

  for entry in barn.cows_to_fetch()[..4] { barn.fetch(entry.cow) }
  barn.run_until(end_time)
  goals = Goals(barn)
  expect goals.is_herd_milked() and goals.are_robots_clean()
  expect goals.were_walks_wise() and goals.were_walks_short()
}

test "a cleaning that's cut short doesn't count" {
  var barn = first_morning()
  barn.toggle_cleaning(0, barn.now)
  barn.run_until(barn.now + 20 * minute)
  barn.break_robot(0)
  barn.run_until(barn.now + hour)
  expect Goals(barn).robots_cleaned == 0
}

test "each goal is met at its limit, and missed just past it" {
  met = Goals { overdue: 5, robots_cleaned: 2, good_walks: 4, wasted_walks: 2, on_foot: 7259 }
  expect met.is_herd_milked() and met.are_robots_clean() and met.were_walks_wise()
  expect met.were_walks_short() and not Goals { ..met, on_foot: 7260 }.were_walks_short()
  expect not Goals { ..met, overdue: 6 }.is_herd_milked()
  expect not Goals { ..met, robots_cleaned: 1 }.are_robots_clean()
  expect not Goals { ..met, good_walks: 3 }.were_walks_wise()
}

test "a walk counts neither way until it has been judged" {
  var barn = first_morning()
  barn.fetch(barn.cows_to_fetch()[0].cow)
  goals = Goals(barn)
  expect barn.farmer.walks().size == 1 and goals.good_walks == 0 and goals.wasted_walks == 0
}
