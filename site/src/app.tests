import test_tabs { css, open_tab, wait }
import ./simulation/barn_helpers { collar_of, first_morning }

with test_tabs

test "the clock runs only while it's playing, at the chosen speed" {
  tab = open_tab("/")
  tab.set_frame_rate(10)
  wait(5s)
  expect tab.texts(css(".clock")) == ["05:00"]
  tab.click("Play")
  wait(4.5s)
  expect tab.texts(css(".clock")) == ["05:02"]
  tab.click("120×")
  wait(2s)
  tab.click("Pause")
  wait(5s)
  expect tab.texts(css(".clock")) == ["05:06"]
  tab.click("Skip 30 min")
  expect tab.texts(css(".clock")) == ["05:36"]
}

test "the whole herd is drawn, with a band on just the flagged cows" {
  tab = open_tab("/")
  expect tab.count(css(".cow")) == 120
  for id, cow in first_morning().dairy.cows {
    expect (tab.count(css(".cow[data-number='{collar_of(id)}'] .flag")) == 1)
      == (cow.flag is not none)
  }
}

test "canceling a start over loses none of the morning" {
  tab = open_tab("/")
  tab.set_frame_rate(4)
  tab.click("600×")
  tab.click("Play")
  tab.click("Start over")
  wait(10s)
  tab.click("Cancel")
  expect tab.texts(css(".clock")) == ["05:00"]
  wait(2s)
  expect tab.texts(css(".clock"))[0] >= "05:15"
}

test "whichever control is pressed, the clock runs just when it can be paused" {
  set_time_limit(120s)
  control = each(
    css(".controls > button:nth-of-type(1)"),
    css(".controls > button:nth-of-type(2)"),
    css(".controls > button:last-of-type"),
    css(".fetch-panel li:first-child .cow-name"),
    css(".fetch-panel li:first-child > button"),
    css(".robot[data-number='1'] header button:first-of-type"),
    css(".robot[data-number='1'] header button:last-of-type"),
  )
  tab = open_tab("/")
  tab.set_frame_rate(4)
  tab.click("120×")
  tab.click("Play")
  tab.click(control)
  before = tab.texts(css(".clock"))
  wait(1s)
  can_pause = tab.count(css("dialog")) == 0 and tab.is_visible("Pause")
  expect (tab.texts(css(".clock")) != before) == can_pause
}
