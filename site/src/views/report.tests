import test_tabs { css, open_tab, wait }
import ../helpers { fetch_to_a_full_line, press_cow, skip_half_hours }

with test_tabs

test "the report compares the morning with one that was left alone" {
  tab = open_tab("/")
  tab.click("Fetch Ymkje 73")
  tab.click("Fetch Antje 38")
  tab.click("Clean now, robot 1")
  skip_half_hours(tab, 14)
  totals = tab.texts(css(".totals dd"))
  on_foot = tab.texts(css(".on-foot"))[0].replace(" on foot", "")
  expect tab.texts(css(".report .goals small")) == [
    "{totals[5]} not milked out for 12 hours",
    "1 of 2 cleaned",
    "1 of 2 worth the walk",
    "You've been out for {on_foot}",
  ]
  expect tab.texts(css(".report .met strong")) == ["At most 2 hours on foot"]
  expect tab.texts(css(".yours")) == [totals[0], totals[2], totals[5], totals[4]]
  expect tab.texts(css(".in-bed")) == ["1,168.8 L", "102", "10", "18"].map(it => "{it} without you")
}

test "a goal is ticked as soon as it's met" {
  tab = open_tab("/")
  tab.click("Fetch Ymkje 73")
  for robot in 1..=2 { tab.click("Clean now, robot {robot}") }
  skip_half_hours(tab, 2)
  expect tab.texts(css(".met strong"))
    == ["Clean both robots", "Make two walks in three count", "At most 2 hours on foot"]
}

test "waiting at a full line uses up the two hours on foot, which doesn't stop a fetch" {
  met = css(".met strong", text: "At most 2 hours on foot")
  tab = open_tab("/")
  fetch_to_a_full_line(tab)
  skip_half_hours(tab, 4)
  expect tab.count(met) == 1
  skip_half_hours(tab, 1)
  expect tab.count(met) == 0 and tab.is_visible("You've been out for 2 h 29")
  tab.click(css("#fetch-list li:first-child > button"))
  expect tab.count(css(".walks .cow-name")) == 6
}

test "the clock stops at noon, nothing can be changed, and a new herd starts paused" {
  tab = open_tab("/")
  first_list = tab.texts(css(".fetch-panel li"))
  tab.set_frame_rate(4)
  skip_half_hours(tab, 13)
  tab.click("600×")
  tab.click("Play")
  wait(10s)
  tab.click("Look around")
  expect tab.texts(css(".clock")) == ["12:00"]
  expect tab.is_disabled("Play") and tab.is_disabled("Break robot 1")
  expect tab.is_disabled(css(".fetch-panel li:first-child > button"))
  tab.click("See the report")
  tab.click("New herd")
  wait(5s)
  expect tab.texts(css(".clock")) == ["05:00"] and tab.texts(css(".fetch-panel li")) != first_list
}

test "noon locks the flags and the gate, and the same herd can be played again" {
  tab = open_tab("/")
  first_list = tab.texts(css(".fetch-panel li"))
  tab.click("Gate settings")
  press_cow(tab, 51)
  skip_half_hours(tab, 14)
  tab.click("Look around")
  expect tab.is_disabled("Her milk") and tab.is_disabled("Shortest wait")
  tab.click("See the report")
  tab.click("Same herd again")
  expect tab.texts(css(".clock")) == ["05:00"] and tab.texts(css(".fetch-panel li")) == first_list
}

test "closing the report gives the focus back to the button that skipped to noon" {
  tab = open_tab("/")
  skip_half_hours(tab, 14)
  tab.press("escape")
  expect tab.is_focused("See the report")
}
