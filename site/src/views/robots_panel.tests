import test_tabs { BrowserTab, css, open_tab, wait }
import ../helpers { barn_after_half_hours, skip_half_hours }

with test_tabs

fn time_spent(tab: BrowserTab, robot: Int, activity: Activity) -> List<Text> {
  tab.texts(css(".robot[data-number='{robot}'] li.job-{activity.name}"))
}

test "a broken robot stays broken until it's repaired, and its cow needs fetching" {
  barn = barn_after_half_hours(0)
  inside = barn.dairy.robots[1].job.session() else panic("the robot is empty")
  tab = open_tab("/")
  tab.double_click("Break robot 2")
  expect tab.has_text(
    css(".fetch-panel li", showing: barn.dairy.cows[inside.cow].name),
    "Failed partway",
  )
  skip_half_hours(tab, 2)
  expect tab.texts(css(".doing"))[1] == "Broken until you repair it"
  wait(1s)
  tab.click("Repair robot 2")
  expect tab.texts(css(".doing"))[1] == "In repair, 20 min left"
  skip_half_hours(tab, 1)
  expect time_spent(tab, 2, :broken) == ["Broken 1 h 00"]
  expect time_spent(tab, 2, :repairing) == ["In repair 20 min"]
  expect time_spent(tab, 1, :broken).is_empty()
  expect tab.attribute(css("rect.job-broken"), "x") == "18000"
  expect tab.attribute(css("rect.job-broken"), "width") == "3600"
}

test "a planned cleaning runs, a canceled one doesn't, and the past can't be planned" {
  tab = open_tab("/")
  tab.click("Clean robot 1 at 05:30")
  for _ in 0..2 { tab.click("Clean robot 2 at 05:30") }
  skip_half_hours(tab, 3)
  expect time_spent(tab, 1, :cleaning) == ["Cleaning 25 min"]
  expect time_spent(tab, 2, :cleaning).is_empty()
  expect tab.is_disabled("Clean robot 1 at 06:30") and not tab.is_disabled("Clean robot 1 at 07:00")
}

test "Clean now lets the cow finish first" {
  tab = open_tab("/")
  before = tab.texts(css(".doing"))[0]
  tab.click("Clean now, robot 1")
  expect before.starts_with("Milking")
    and tab.texts(css(".doing"))[0] == "{before} · cleaning is next"
  expect tab.is_disabled("Clean now, robot 1")
  skip_half_hours(tab, 2)
  expect time_spent(tab, 1, :cleaning) == ["Cleaning 25 min"]
}

test "the timeline has a rinse after every flagged cow" {
  tab = open_tab("/")
  skip_half_hours(tab, 6)
  flagged = barn_after_half_hours(6).dairy.tank.log.count(milking => milking.flag is not none)
  expect flagged > 1 and tab.count(css("rect.job-discarding + rect.job-rinsing")) == flagged
}

test "a cleaning that falls due during another one isn't announced, and doesn't run" {
  tab = open_tab("/")
  tab.set_frame_rate(4)
  tab.click("Clean robot 1 at 05:30")
  tab.click("600×")
  tab.click("Play")
  wait(2s)
  tab.click("Clean now, robot 1")
  wait(2s)
  tab.click("Pause")
  expect tab.texts(css(".doing"))[0] == "Cleaning, 7 min left"
  expect tab.is_disabled("Clean robot 1 at 05:30") and tab.is_disabled("Clean now, robot 1")
  skip_half_hours(tab, 1)
  expect time_spent(tab, 1, :cleaning) == ["Cleaning 25 min"]
}

// Reads the times of a robot's cleanings off its timeline.
fn cleanings_drawn(tab: BrowserTab, robot: Int) -> List<Text> {
  bars = ".robot[data-number='{robot}'] rect"
  var found = List<Text>()
  for place in 1..=tab.count(css(bars)) {
    bar = css("{bars}.job-cleaning:nth-child({place})")
    if tab.count(bar) == 0 { continue }
    [from, length] = ["x", "width"].filter_map(name => tab.attribute(bar, name)?.to_int())
      else panic("the bar has no place")
    found.push("{clock_text(from)} to {clock_text(from + length)}")
  }

  found
}

test "Clean now covers a cleaning that's planned for 05:30 only if it lasts until then" {
  set_time_limit(120s)
  (robot, expected) = each((2, "05:05 to 05:30"), (1, "05:04 to 05:29, 05:40 to 06:05"))
  tab = open_tab("/")
  tab.click("Clean robot {robot} at 05:30")
  tab.click("Clean now, robot {robot}")
  skip_half_hours(tab, 14)
  expect cleanings_drawn(tab, robot).join(", ") == expected
}
