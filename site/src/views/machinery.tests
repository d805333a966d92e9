import test_tabs { becomes_true, css, open_tab, wait }
import ../helpers { skip_half_hours }

with test_tabs

test "good milk is seen running to the tank, and a flagged cow's to the drain" {
  tab = open_tab("/")
  tab.set_frame_rate(4)
  tab.click("120×")
  tab.click("Play")

  // Both robots finish an unflagged cow at 05:05.
  expect becomes_true(5s, () => tab.count(css(".running[d$='H 1124 V 62']")) == 2)
  expect becomes_true(20s, () => tab.count(css(".robot-box.job-rinsing")) == 1)
  expect (tab.attribute(css(".running.discarded"), "d") else "").ends_with("V 304 H 1100")
}

test "the gate's lamp is red as a cow is refused, and green as one is admitted" {
  tab = open_tab("/")
  tab.set_frame_rate(4)
  tab.click("Play")
  expect becomes_true(10s, () => tab.texts(css(".caption")).has("Too little milk"))
  expect tab.count(css(".gate.shut")) == 1
  expect becomes_true(20s, () => tab.count(css(".gate.open")) == 1)
}

// Cows are admitted at 05:01:20 and 05:03:10, and one is refused at 05:01:40.
test "the gate's lamp follows the latest cow, goes out in between, and is red for a full line" {
  set_time_limit(120s)
  tab = open_tab("/")
  tab.set_frame_rate(4)
  tab.click("Play")
  for (pause, green, red) in [(1s, 0, 0), (2s, 1, 0), (1s, 0, 1), (1.5s, 0, 0), (1.5s, 1, 0)] {
    wait(pause)
    expect tab.count(css(".gate.open")) == green and tab.count(css(".gate.shut")) == red
  }

  tab.click("120×")
  expect becomes_true(20s, () => tab.texts(css(".caption")).has("Line is full"))
  expect tab.count(css(".gate.open")) == 0 and tab.count(css(".gate.shut")) == 1
}

// At 05:00, robot 1 has drawn 6.0 L, and robot 2 is still attaching its cups.
test "nothing runs through the pipe after a milking that drew nothing" {
  tab = open_tab("/")
  tab.click("Break robot 2")
  expect tab.count(css(".running")) == 0
  tab.click("Break robot 1")
  expect tab.count(css(".running")) == 1
}

test "when a milking is cut short, milk runs just to where the amount has gone up" {
  tab = open_tab("/")
  skip_half_hours(tab, each(0..5))
  for (number, to_tank, to_drain) in [(1, "M 938", "M 950"), (2, "M 1018", "M 1030")] {
    if not tab.texts(css(".doing"))[number - 1].starts_with("Milking") { continue }
    before = tab.texts(css(".amount"))
    tab.click("Break robot {number}")
    after = tab.texts(css(".amount"))
    expect (tab.count(css(".running[d^='{to_tank}']")) == 1) == (after[0] != before[0])
    expect (tab.count(css(".running[d^='{to_drain}']")) == 1) == (after[1] != before[1])
  }
}
