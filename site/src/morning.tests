import test_tabs { css, open_tab, role, wait }
import ./helpers { confirm_start_over, flag_cow, press_each, skip_half_hours }

with test_tabs

test "the clock runs only while it's playing, at the chosen speed" {
  tab = open_tab("/")
  tab.set_frame_rate(10)
  wait(5s)
  expect tab.texts(css(".clock")) == ["05:00"]
  tab.click("Play")
  wait(4.5s)
  expect tab.texts(css(".clock")) == ["05:02"]
  tab.click("120×")
  wait(2s)
  tab.click("Pause")
  wait(5s)
  expect tab.texts(css(".clock")) == ["05:06"]
  tab.click("Skip 30 min")
  expect tab.texts(css(".clock")) == ["05:36"]
}

test "whichever control is pressed, the clock runs just when it can be paused" {
  set_time_limit(120s)
  control = each(
    css(".controls > button:nth-of-type(1)"),
    css(".controls > button:nth-of-type(2)"),
    css(".controls > button:last-of-type"),
    css(".fetch-panel li:first-child .cow-name"),
    css(".fetch-panel li:first-child > button"),
    css(".robot[data-number='1'] header button:first-of-type"),
    css(".robot[data-number='1'] header button:last-of-type"),
  )
  tab = open_tab("/")
  tab.set_frame_rate(4)
  tab.click("120×")
  tab.click("Play")
  tab.click(control)
  before = tab.texts(css(".clock"))
  wait(1s)
  can_pause = tab.count(css("dialog")) == 0 and tab.is_visible("Pause")
  expect (tab.texts(css(".clock")) != before) == can_pause
}

test "starting over asks first, and then brings back the very same morning" {
  tab = open_tab("/")
  at_first = tab.texts(css("main"))
  tab.click("Fetch Neeltje 51")
  skip_half_hours(tab, 1)
  tab.click("Start over")
  tab.click("Cancel")
  expect tab.texts(css(".clock")) == ["05:30"]
  confirm_start_over(tab)
  expect tab.texts(css("main")) == at_first
}

test "canceling a start over loses none of the morning" {
  tab = open_tab("/")
  tab.set_frame_rate(4)
  tab.click("600×")
  tab.click("Play")
  tab.click("Start over")
  wait(10s)
  tab.click("Cancel")
  expect tab.texts(css(".clock")) == ["05:00"]
  wait(2s)
  expect tab.texts(css(".clock"))[0] >= "05:15"
}

test "starting over forgets the orders and the card, but keeps the speed, the list and the tab" {
  tab = open_tab("/")
  press_each(tab, ["600×", "Show the whole list", "Clean robot 1 at 07:00", "Break robot 2"])
  tab.click("Gate settings")
  tab.type("Shortest wait", "8")
  flag_cow(tab, 73, :antibiotics)
  skip_half_hours(tab, 1)
  card_and_band = css(".cow-card, .cow[data-number='73'] .flag")
  expect tab.count(card_and_band) == 2
  confirm_start_over(tab)

  expect tab.count(card_and_band) == 0
  expect tab.texts(css("output")) == ["6 h", "9 L", "11 h"]
  expect tab.attribute("600×", "aria-pressed") == "true" and tab.count(css("#fetch-list li")) == 8
  expect tab.attribute(role(:tab, "Gate settings"), "aria-selected") == "true"
  tab.click("Robots")
  expect tab.texts("Clean robot 1 at 07:00") == ["+"]
  expect tab.texts(css(".doing"))[1].starts_with("Milking Zwaantje 74")
}

test "after a new herd, starting over and the report both go by that herd" {
  set_time_limit(120s)
  names = css("#fetch-list .cow-name")
  listed: List<Text> = [
    "Geertje 81", "Bertha 39", "Ymkje 110", "Grietje 63", "Trijntje 71", "Saartje 70",
  ]
  tab = open_tab("/")
  skip_half_hours(tab, 14)
  tab.click("New herd")
  expect tab.texts(names) == listed and tab.texts(css(".totals dd"))[0] == "122.7 L"
  expect tab.texts(css("#fetch-list li:nth-child(5) .badge")) == ["Pushed out"]

  skip_half_hours(tab, 1)
  confirm_start_over(tab)
  expect tab.texts(names) == listed
  skip_half_hours(tab, 14)
  expect tab.texts(css(".yours"))[0] == "1,266.5 L"
  expect tab.texts(css(".in-bed"))[0] == "1,266.5 L without you"
}
