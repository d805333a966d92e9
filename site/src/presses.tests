import test_tabs { BrowserTab, css, open_tab, wait }
import ./helpers { play_to, press_cow, rounds_shown }

with test_tabs

type Pointer = mouse | finger

fn press_double(tab: BrowserTab, target: Str, pointer: Pointer) {
  match pointer {
    :mouse => tab.double_click(target)
    :finger => {
      tab.tap(target)
      wait(150ms)
      tab.tap(target)
    }
  }
}

test "a double press on the timeline plans a cleaning, and another cancels it" {
  pointer = each(Pointer.mouse, Pointer.finger)
  slot = "Clean robot 1 at 05:30"
  tab = open_tab("/")
  press_double(tab, slot, pointer)
  expect tab.texts(slot) == ["✓"]
  wait(500ms)
  press_double(tab, slot, pointer)
  expect tab.texts(slot) == ["+"]
}

test "a double press on Fetch a round starts one round, and a later press starts the next" {
  first = "Round 1, Neeltje 51, Ymkje 73, Tetje 19, Bertha 39"
  tab = open_tab("/")
  press_double(tab, "Fetch a round", each(Pointer.mouse, Pointer.finger))
  expect rounds_shown(tab) == [first]
  wait(500ms)
  tab.click("Fetch a round")
  expect rounds_shown(tab) == ["Round 2, Trijntje 108, Boukje 96", first]
}

test "both halves of a double press count on the clock's buttons" {
  pointer = each(Pointer.mouse, Pointer.finger)
  tab = open_tab("/")
  press_double(tab, "Skip 30 min", pointer)
  expect tab.texts(css(".clock")) == ["06:00"]
  press_double(tab, css(".play"), pointer)
  expect tab.texts(css(".play")) == ["Play"]
}

// These go by place, since a press may change a button's name, or put another in its place.
const order_buttons: List<Text> = [
  ".fetch-panel header button",
  "#fetch-list li:first-child > button",
  ".cow-card footer button",
  ".round:last-child li:first-child > button",
  ".robot[data-number='1'] .clean",
  ".robot[data-number='2'] .clean",
  ".robot[data-number='1'] header button:last-of-type",
  ".robot[data-number='2'] header button:last-of-type",
  "[aria-label='Clean robot 1 at 05:30']",
  "[aria-label='Clean robot 1 at 06:00']",
]

// Robot 1 is cleaning and robot 2 is broken, so that those buttons give every order there is.
fn open_busy_morning() -> BrowserTab {
  tab = open_tab("/")
  for button in ["Clean now, robot 1", "Clean robot 1 at 06:00", "Break robot 2"] {
    tab.press_in(button, "enter")
  }

  play_to(tab, "05:05")
  for name in ["Ymkje 73", "Tetje 19"] { tab.press_in("Fetch {name}", "enter") }
  press_cow(tab, 96)
  wait(1s)
  tab
}

fn screen_after_one_press(button: Str) -> Text {
  tab = open_busy_morning()
  tab.press_in(button, "enter")
  screen = tab.screen()
  tab.close()
  screen
}

test "on every button that gives an order, a double press does just what one press does" {
  set_time_limit(120s)
  button = css(order_buttons[each(0..order_buttons.size)])
  expected = screen_after_one_press(button)
  tab = open_busy_morning()
  expect tab.screen() != expected
  press_double(tab, button, each(Pointer.mouse, Pointer.finger))
  expect tab.screen() == expected
}
