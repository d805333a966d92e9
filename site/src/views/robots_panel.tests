import test_tabs { BrowserTab, css, open_tab, wait }
import ../helpers { flag_cow, play_to, skip_half_hours }
import ../simulation/barn_helpers { barn_after_half_hours, first_morning }

with test_tabs

fn time_spent(tab: BrowserTab, robot: Int, activity: Activity) -> List<Text> {
  tab.texts(css(".robot[data-number='{robot}'] li.job-{activity.name}"))
}

test "a broken robot stays broken until it's repaired, and its cow needs fetching" {
  barn = first_morning()
  inside = barn.dairy.robots[1].job.session() else panic("the robot is empty")
  tab = open_tab("/")
  tab.click("Break robot 2")
  expect tab.has_text(
    css(".fetch-panel li", showing: barn.dairy.cows[inside.cow].name),
    "Failed partway",
  )
  skip_half_hours(tab, 2)
  expect tab.texts(css(".doing"))[1] == "Broken until you repair it"
  tab.click("Repair robot 2")
  expect tab.texts(css(".doing"))[1] == "In repair, 20 min left"
  skip_half_hours(tab, 1)
  expect time_spent(tab, 2, :broken) == ["Broken 1 h 00"]
  expect time_spent(tab, 2, :repairing) == ["In repair 20 min"]
  expect time_spent(tab, 1, :broken).is_empty()
  expect tab.attribute(css("rect.job-broken"), "x") == "18000"
  expect tab.attribute(css("rect.job-broken"), "width") == "3600"
}

test "a planned cleaning runs, a canceled one doesn't, and the past can't be planned" {
  tab = open_tab("/")
  tab.click("Clean robot 1 at 05:30")
  for _ in 0..2 { tab.click("Clean robot 2 at 05:30") }
  skip_half_hours(tab, 3)
  expect time_spent(tab, 1, :cleaning) == ["Cleaning 25 min"]
  expect time_spent(tab, 2, :cleaning).is_empty()
  expect tab.is_disabled("Clean robot 1 at 06:30") and not tab.is_disabled("Clean robot 1 at 07:00")
}

test "Clean now lets the cow finish first" {
  tab = open_tab("/")
  before = tab.texts(css(".doing"))[0]
  tab.click("Clean now, robot 1")
  expect before.starts_with("Milking")
    and tab.texts(css(".doing"))[0] == "{before} · cleaning is next"
  expect tab.is_disabled("Clean now, robot 1")
  skip_half_hours(tab, 2)
  expect time_spent(tab, 1, :cleaning) == ["Cleaning 25 min"]
}

test "the timeline has a rinse after every flagged cow" {
  tab = open_tab("/")
  skip_half_hours(tab, 6)
  flagged = barn_after_half_hours(6).dairy.tank.log.count(milking => milking.flag is not none)
  expect flagged > 1 and tab.count(css("rect.job-discarding + rect.job-rinsing")) == flagged
}

test "a cleaning that falls due during another one isn't announced, and doesn't run" {
  tab = open_tab("/")
  tab.set_frame_rate(4)
  tab.click("Clean robot 1 at 05:30")
  tab.click("600×")
  tab.click("Play")
  wait(2s)
  tab.click("Clean now, robot 1")
  wait(2s)
  tab.click("Pause")
  expect tab.texts(css(".doing"))[0] == "Cleaning, 7 min left"
  expect tab.is_disabled("Clean robot 1 at 05:30") and tab.is_visible("Stop cleaning, robot 1")
  skip_half_hours(tab, 1)
  expect time_spent(tab, 1, :cleaning) == ["Cleaning 25 min"]
}

// Reads the times of a robot's cleanings off its timeline.
fn cleanings_drawn(tab: BrowserTab, robot: Int) -> List<Text> {
  bars = ".robot[data-number='{robot}'] rect"
  var found = List<Text>()
  for place in 1..=tab.count(css(bars)) {
    bar = css("{bars}.job-cleaning:nth-child({place})")
    if tab.count(bar) == 0 { continue }
    [from, length] = ["x", "width"].filter_map(name => tab.attribute(bar, name)?.to_int())
      else panic("the bar has no place")
    found.push("{clock_text(from)} to {clock_text(from + length)}")
  }

  found
}

test "Clean now covers a cleaning that's planned for 05:30 only if it lasts until then" {
  set_time_limit(120s)
  (robot, expected) = each((2, "05:05 to 05:30"), (1, "05:04 to 05:29, 05:40 to 06:05"))
  tab = open_tab("/")
  tab.click("Clean robot {robot} at 05:30")
  tab.click("Clean now, robot {robot}")
  skip_half_hours(tab, 14)
  expect cleanings_drawn(tab, robot).join(", ") == expected
}

// The cow that's being milked, and when her bar on the timeline begins.
fn stepped_in(tab: BrowserTab, robot: Int) -> Text {
  (doing, _) = tab.texts(css(".doing"))[robot - 1].cut(':')
  bar = css(".robot[data-number='{robot}'] rect:last-child")
  since = tab.attribute(bar, "x")?.to_int() else panic("the bar has no place")
  "{doing} since {clock_text(since)}"
}

fn is_planned(tab: BrowserTab, robot: Int, time: Str) -> Bool {
  tab.texts(css("[aria-label='Clean robot {robot} at {time}']")) == ["✓"]
}

// Robot 2 has been cleaning for ten minutes when this returns.
fn clean_until_quarter_past(tab: BrowserTab) {
  tab.click("Clean now, robot 2")
  play_to(tab, "05:15")
}

test "a stopped cleaning shows its minutes but doesn't count, and the first cow steps in" {
  set_time_limit(120s)
  tab = open_tab("/")
  tab.click("Clean now, robot 2")
  expect stepped_in(tab, 2).starts_with("Milking Zwaantje 74")
  expect not tab.is_visible("Stop cleaning") and tab.is_disabled("Clean now, robot 2")
  play_to(tab, "05:15")
  expect tab.is_visible("Stop cleaning")

  tab.click("Stop cleaning, robot 2")
  expect tab.count(css("dialog")) == 0 and tab.texts(css(".doing"))[1] == "Waiting for a cow"
  expect tab.is_focused("Clean now, robot 2") and not tab.is_disabled("Clean now, robot 2")
  play_to(tab, "05:16")
  expect stepped_in(tab, 2) == "Milking Neeltje 14 since 05:15"
  play_to(tab, "05:45")
  expect cleanings_drawn(tab, 2) == ["05:05 to 05:15"]
  expect time_spent(tab, 2, :cleaning) == ["Cleaning 10 min"] and tab.is_visible("0 of 2 cleaned")
}

test "a stop ends one robot's cleaning for good, and the other cleans on" {
  set_time_limit(120s)
  tab = open_tab("/")
  tab.click("Clean now, robot 1")
  clean_until_quarter_past(tab)
  tab.click("Stop cleaning, robot 1")
  expect tab.is_focused("Clean now, robot 1")
  play_to(tab, "05:16")
  expect stepped_in(tab, 1) == "Milking Aaltje 58 since 05:15"
  play_to(tab, "05:31")
  expect stepped_in(tab, 2) == "Milking Neeltje 14 since 05:30"
  skip_half_hours(tab, 13)
  tab.press("escape")
  expect tab.texts(css(".clock")) == ["12:00"] and tab.is_visible("1 of 2 cleaned")
  expect cleanings_drawn(tab, 1) == ["05:04 to 05:15"]
  expect cleanings_drawn(tab, 2) == ["05:05 to 05:30"]
}

test "a cleaning that's planned for later outlasts a stop" {
  set_time_limit(120s)
  tab = open_tab("/")
  tab.click("Clean robot 2 at 06:00")
  clean_until_quarter_past(tab)
  tab.click("Stop cleaning, robot 2")
  expect is_planned(tab, 2, "06:00")
  skip_half_hours(tab, 3)
  expect cleanings_drawn(tab, 2) == ["05:05 to 05:15", "06:08 to 06:33"]
  expect tab.is_visible("1 of 2 cleaned")
}

test "a stop cancels a cleaning that falls due at that very moment" {
  set_time_limit(120s)
  tab = open_tab("/")
  tab.click("Clean robot 1 at 05:30")
  play_to(tab, "05:10")
  tab.click("Clean now, robot 1")
  play_to(tab, "05:30")
  expect is_planned(tab, 1, "05:30")
  tab.click("Stop cleaning, robot 1")
  expect tab.attribute(css(".robot[data-number='1'] rect:last-child"), "x") == "{330 * minute}"
  expect not is_planned(tab, 1, "05:30")
  play_to(tab, "05:31")
  expect stepped_in(tab, 1) == "Milking Clara 114 since 05:30"
  skip_half_hours(tab, 13)
  expect cleanings_drawn(tab, 1) == ["05:12 to 05:30"]
}

test "Clean now straight after a stop takes a fresh 25 minutes" {
  set_time_limit(120s)
  tab = open_tab("/")
  clean_until_quarter_past(tab)
  tab.click("Stop cleaning, robot 2")
  tab.click("Clean now, robot 2")
  play_to(tab, "05:35")
  expect tab.is_visible("0 of 2 cleaned")
  play_to(tab, "05:41")
  expect stepped_in(tab, 2) == "Milking Clara 114 since 05:40"
  play_to(tab, "05:45")
  expect cleanings_drawn(tab, 2) == ["05:05 to 05:15", "05:15 to 05:40"]
  expect time_spent(tab, 2, :cleaning) == ["Cleaning 35 min"] and tab.is_visible("1 of 2 cleaned")
}

test "a cleaning can't be stopped during a repair, but can once it has started over" {
  set_time_limit(120s)
  tab = open_tab("/")
  clean_until_quarter_past(tab)
  for control in ["Break robot 2", "Repair robot 2"] {
    tab.click(control)
    expect not tab.is_visible("Stop cleaning") and tab.is_disabled("Clean now, robot 2")
  }

  play_to(tab, "05:40")
  tab.click("Stop cleaning, robot 2")
  play_to(tab, "05:41")
  expect stepped_in(tab, 2) == "Milking Clara 114 since 05:40" and tab.is_visible("0 of 2 cleaned")
  expect cleanings_drawn(tab, 2) == ["05:05 to 05:15", "05:35 to 05:40"]
}

test "an earlier full cleaning still counts after a stop" {
  set_time_limit(120s)
  tab = open_tab("/")
  tab.click("Clean robot 2 at 08:00")
  tab.click("Clean now, robot 2")
  skip_half_hours(tab, 6)
  play_to(tab, "08:10")
  tab.click("Stop cleaning, robot 2")
  play_to(tab, "08:11")
  expect stepped_in(tab, 2) == "Milking Corrie 23 since 08:10" and tab.is_visible("1 of 2 cleaned")
  expect cleanings_drawn(tab, 2) == ["05:05 to 05:30", "08:02 to 08:10"]
}

// She's in robot 2 until 05:05.
const zwaantje = 74

test "a stop doesn't skip the rinse after a flagged cow, and the page warns of just that rinse" {
  set_time_limit(120s)
  (is_flagged, time, before, after) = each(
    (true, "05:09", "Cleaning, 21 min left · stopping now means a rinse", "Rinsing, 5 min left"),
    (true, "05:10", "Cleaning, 20 min left", "Waiting for a cow"),
    (false, "05:09", "Cleaning, 21 min left", "Waiting for a cow"),
  )
  tab = open_tab("/")
  if is_flagged {
    flag_cow(tab, zwaantje, :antibiotics)
    tab.click("Close")
  }

  tab.click("Clean now, robot 2")
  play_to(tab, time)
  expect tab.texts(css(".doing"))[1] == before
  tab.press_in("Stop cleaning, robot 2", "enter")
  expect tab.texts(css(".doing"))[1] == after and tab.is_focused("Clean now, robot 2")
}

// The breakdown ends her milking and puts off her rinse, and the cleaning begins after the repair.
test "a rinse that's owed from before a repair is warned of, but not once it's noon" {
  set_time_limit(120s)
  tab = open_tab("/")
  flag_cow(tab, zwaantje, :antibiotics)
  tab.click("Close")
  tab.click("Break robot 2")
  tab.click("Clean now, robot 2")
  expect tab.texts(css(".doing"))[1] == "Broken until you repair it · cleaning is next"
  skip_half_hours(tab, 13)
  play_to(tab, "11:37")
  tab.click("Repair robot 2")
  play_to(tab, "11:58")
  expect tab.texts(css(".doing"))[1] == "Cleaning, 24 min left · stopping now means a rinse"
  skip_half_hours(tab, 1)
  tab.press("escape")
  expect tab.texts(css(".doing"))[1] == "Cleaning, 22 min left"
}

test "a cleaning can't be stopped at noon" {
  set_time_limit(120s)
  tab = open_tab("/")
  skip_half_hours(tab, 13)
  play_to(tab, "11:40")
  tab.click("Clean now, robot 1")
  skip_half_hours(tab, 1)
  tab.press("escape")
  expect tab.is_disabled("Stop cleaning, robot 1")
}

// If it shrank, the second half of a double click could land beside it, and take the focus away.
test "the button keeps its place and size when a cleaning is stopped" {
  set_time_limit(120s)
  tab = open_tab("/")
  tab.resize(each(1440, 390), 900)
  tab.click("Clean now, robot 1")
  play_to(tab, "05:05")
  tab.focus("Stop cleaning, robot 1")
  before = tab.bounding_box("Stop cleaning, robot 1")
  tab.press("enter")
  expect tab.bounding_box("Clean now, robot 1") == before
}

// At these widths the warning takes a second line, which goes with the stop.
test "the button also keeps its place when the warning of a rinse goes" {
  set_time_limit(120s)
  tab = open_tab("/")
  flag_cow(tab, zwaantje, :antibiotics)
  tab.click("Close")
  tab.resize(each(1000, 620, 320), 900)
  tab.click("Clean now, robot 2")
  play_to(tab, "05:06")
  tab.focus("Stop cleaning, robot 2")
  offset = tab.bounding_box("Stop cleaning, robot 2").y - tab.bounding_box(css("body")).y
  tab.press("enter")
  expect tab.bounding_box("Clean now, robot 2").y - tab.bounding_box(css("body")).y == offset
}
