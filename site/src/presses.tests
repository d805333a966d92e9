import test_tabs { BrowserTab, css, open_tab, wait }
import ./helpers { play_to, press_cow, press_each, rounds_shown, skip_half_hours }

with test_tabs

type Pointer = mouse | finger

fn press_double(tab: BrowserTab, target: Str, pointer: Pointer) {
  match pointer {
    :mouse => tab.double_click(target)
    :finger => double_tap(tab, target)
  }
}

// Both taps land on the same spot of the screen, whatever the first has put there.
fn double_tap(tab: BrowserTab, target: Str) {
  tab.hover(target)  // This scrolls it into view.
  spot = tab.bounding_box(target)
  for _ in 0..2 {
    body = tab.bounding_box(css("body"))
    tab.finger_down(css("body"), spot.x + 10.0 - body.x, spot.y + 10.0 - body.y)
    tab.finger_up()
    wait(150ms)
  }
}

test "a double press on the timeline plans a cleaning, and another cancels it" {
  pointer = each(Pointer.mouse, Pointer.finger)
  slot = "Clean robot 1 at 05:30"
  tab = open_tab("/")
  press_double(tab, slot, pointer)
  expect tab.texts(slot) == ["✓"]
  wait(500ms)
  press_double(tab, slot, pointer)
  expect tab.texts(slot) == ["+"]
}

test "a double press on Fetch a round starts one round, and a later press starts the next" {
  first = "Round 1, Neeltje 51, Ymkje 73, Tetje 19, Bertha 39"
  tab = open_tab("/")
  press_double(tab, "Fetch a round", each(Pointer.mouse, Pointer.finger))
  expect rounds_shown(tab) == [first]
  wait(500ms)
  tab.click("Fetch a round")
  expect rounds_shown(tab) == ["Round 2, Trijntje 108, Boukje 96", first]
}

test "a double click doesn't also fetch the cow who moves up the list" {
  tab = open_tab("/")
  _ = tab.bounding_box("Fetch Neeltje 51")  // This moves the test to a browser that has a layout.
  tab.double_click("Fetch Neeltje 51")
  expect tab.texts(css(".walks .cow-name")) == ["Neeltje 51"]
}

test "a double click on Break doesn't start the repair" {
  tab = open_tab("/")
  tab.double_click("Break robot 2")
  skip_half_hours(tab, 2)
  expect tab.texts(css(".doing"))[1] == "Broken until you repair it"
}

test "a double click on Stop cleaning doesn't start another, and the button keeps the focus" {
  set_time_limit(120s)
  tab = open_tab("/")
  press_each(tab, ["Clean now, robot 1", "Clean now, robot 2"])
  play_to(tab, "05:15")
  tab.double_click("Stop cleaning, robot 1")
  expect tab.is_focused("Clean now, robot 1")
  play_to(tab, "05:16")
  doing = tab.texts(css(".doing"))
  expect doing[0].starts_with("Milking Aaltje 58") and doing[1].starts_with("Cleaning")
  skip_half_hours(tab, 2)
  expect tab.texts(css("li.job-cleaning")) == ["Cleaning 10 min", "Cleaning 25 min"]
}

test "both halves of a double press count on the clock's buttons" {
  pointer = each(Pointer.mouse, Pointer.finger)
  tab = open_tab("/")
  press_double(tab, "Skip 30 min", pointer)
  expect tab.texts(css(".clock")) == ["06:00"]
  press_double(tab, css(".play"), pointer)
  expect tab.texts(css(".play")) == ["Play"]
}

// These go by place, since a press may change a button's name, or put another in its place.
const order_buttons: List<Text> = [
  ".fetch-panel header button",
  "#fetch-list li:first-child > button",
  ".cow-card footer button",
  ".round:last-child li:first-child > button",
  ".robot[data-number='1'] .clean",
  ".robot[data-number='2'] .clean",
  ".robot[data-number='1'] header button:last-of-type",
  ".robot[data-number='2'] header button:last-of-type",
  "[aria-label='Clean robot 1 at 06:00']",
  "[aria-label='Clean robot 1 at 06:30']",
]

// Robot 1 is cleaning and robot 2 is broken, so that those buttons give every order there is.
fn open_busy_morning() -> BrowserTab {
  tab = open_tab("/")
  tab.set_frame_rate(4)
  press_each(tab, [
    "Break robot 1",
    "Repair robot 1",
    "Clean now, robot 1",
    "Clean robot 1 at 06:30",
    "Break robot 2",
    "Skip 30 min",
    "Fetch Ymkje 73",
    "Fetch Tetje 19",
  ])
  expect tab.is_visible("Stop cleaning, robot 1")
  press_cow(tab, 96)
  wait(500ms)
  tab
}

test "on every button that gives an order, a double press does just what one press does" {
  set_time_limit(120s)
  (button, all) = (css(order_buttons[each(0..order_buttons.size)]), css("main"))
  once = open_busy_morning()
  before = once.texts(all)
  once.press_in(button, "enter")
  expected = once.texts(all)
  once.close()
  expect expected != before

  twice = open_busy_morning()
  press_double(twice, button, each(Pointer.mouse, Pointer.finger))
  expect twice.texts(all) == expected
}

test "two separate presses count as two, by mouse, finger or key" {
  set_time_limit(120s)
  way = each("click", "tap", "enter", "space")
  (slot, breaker) = ("Clean robot 1 at 05:30", css(".robot[data-number='1'] header > :last-child"))
  tab = open_tab("/")
  for button in ["Fetch a round", "Fetch a round", slot, slot, breaker, breaker] {
    if way == "click" {
      tab.click(button)
    } else if way == "tap" {
      tab.tap(button)
      wait(400ms)
    } else {
      tab.press_in(button, way)
    }
  }

  expect rounds_shown(tab).size == 2 and tab.texts(slot) == ["+"]
  expect tab.texts(css(".doing"))[0] == "In repair, 20 min left"
}

test "quick taps on different buttons all count" {
  slots = ["1 at 05:30", "1 at 06:00", "2 at 06:00"].map(it => "Clean robot {it}")
  tab = open_tab("/")
  tab.resize(1280, 1400)  // Scrolling could bring the next button under the last tap.
  for slot in slots { tab.tap(slot) }
  expect slots.all(slot => tab.texts(slot) == ["✓"])
}
