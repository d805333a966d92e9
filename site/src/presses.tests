import test_tabs { BrowserTab, css, open_tab, wait }
import ./helpers { rounds_shown }

with test_tabs

type Pointer = mouse | finger

fn press_double(tab: BrowserTab, target: Str, pointer: Pointer) {
  match pointer {
    :mouse => tab.double_click(target)
    :finger => {
      tab.tap(target)
      wait(150ms)
      tab.tap(target)
    }
  }
}

test "a double press on the timeline plans a cleaning, and another cancels it" {
  pointer = each(Pointer.mouse, Pointer.finger)
  slot = "Clean robot 1 at 05:30"
  tab = open_tab("/")
  press_double(tab, slot, pointer)
  expect tab.texts(slot) == ["✓"]
  wait(500ms)
  press_double(tab, slot, pointer)
  expect tab.texts(slot) == ["+"]
}

test "a double press on Fetch a round starts one round, and a later press starts the next" {
  first = "Round 1, Neeltje 51, Ymkje 73, Tetje 19, Bertha 39"
  tab = open_tab("/")
  press_double(tab, "Fetch a round", each(Pointer.mouse, Pointer.finger))
  expect rounds_shown(tab) == [first]
  wait(500ms)
  tab.click("Fetch a round")
  expect rounds_shown(tab) == ["Round 2, Trijntje 108, Boukje 96", first]
}

test "both halves of a double press count on the clock's buttons" {
  pointer = each(Pointer.mouse, Pointer.finger)
  tab = open_tab("/")
  press_double(tab, "Skip 30 min", pointer)
  expect tab.texts(css(".clock")) == ["06:00"]
  press_double(tab, css(".play"), pointer)
  expect tab.texts(css(".play")) == ["Play"]
}
