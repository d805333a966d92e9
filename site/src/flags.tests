// Setting and clearing a flag, which the card, the page's state and the robots all take part in.
import test_tabs { css, open_tab, wait }
import ./helpers {
  clear_flag, confirm_start_over, deciliters_in, flag_cow, pick_flag, press_cow, skip_half_hours,
}
import ./rules/units { liters_text }
import ./simulation/barn_helpers { collar_of, first_morning }

with test_tabs

test "flagging the cow in a robot discards her milk, even if the flag is cleared again" {
  barn = first_morning()
  inside = barn.dairy.robots[0].job.session() else panic("the robot is empty")
  in_jar = inside.amount_after(barn.now - barn.dairy.robots[0].since)
  milking = "Milking {barn.dairy.cows[inside.cow].name}: {liters_text(in_jar)}"
  expect in_jar > 0

  tab = open_tab("/")
  press_cow(tab, collar_of(inside.cow))
  expect tab.is_visible("{milking} for the tank")
  pick_flag(tab, :mastitis)
  clear_flag(tab)
  expect tab.is_visible("{milking} for the drain")
  tab.click("Break robot 1")
  expect tab.texts(css(".amount")).map(text => deciliters_in(text))
    == [barn.dairy.tank.total, barn.dairy.tank.discarded + in_jar]
}

test "a cow wears a band, on her card and on the map, only while she's flagged" {
  tab = open_tab("/")
  press_cow(tab, 51)
  bands = css(".cow-card .flag, .cow[data-number='51'] .flag")
  expect tab.count(bands) == 0
  pick_flag(tab, :antibiotics)
  expect tab.count(bands) == 2
  clear_flag(tab)
  expect tab.count(bands) == 0
  tab.click("Close")
  expect tab.count(css(".cow-card")) == 0
}

test "clearing a flag asks first, and only a yes sends her milk to the tank" {
  set_time_limit(120s)
  answer = each("Clear the flag", "Keep her flagged", "escape")
  is_cleared = answer == "Clear the flag"
  tab = open_tab("/")
  _ = tab.bounding_box(css(".map"))  // A real browser shows whether the select is put back.
  press_cow(tab, 61)
  tab.type("Her milk", "Not flagged")
  expect tab.is_visible("Clear Dina 61's antibiotics flag?")
  expect tab.is_visible("Her milk will go to the tank from her next milking.")
  expect tab.count(css(".cow-card .flag")) == 1 and tab.is_focused("Keep her flagged")

  if answer == "escape" { tab.press("escape") } else { tab.click(answer) }
  expect tab.value("Her milk") == (if is_cleared { "" } else { "antibiotics" })
  expect tab.is_focused("Her milk")
  skip_half_hours(tab, 3)
  tab.click("Milk log")
  destination = if is_cleared { "Tank" } else { "Drain (antibiotics)" }
  expect tab.texts(css("tbody tr", showing: "Dina 61"))
    == ["Dina 61 Milked out {destination} 1 06:18 10.8 L"]
}

test "setting a flag, or changing its reason, asks nothing" {
  tab = open_tab("/")
  flag_cow(tab, each(51, 61), :mastitis)
  expect tab.count(css("dialog")) == 0 and tab.value("Her milk") == "mastitis"
}

test "a yes clears one cow's flag, and the next cow is asked about afresh" {
  tab = open_tab("/")
  flagged = tab.count(css(".cow .flag"))
  press_cow(tab, 61)
  clear_flag(tab)
  press_cow(tab, 52)
  for _ in 0..2 {
    tab.type("Her milk", "Not flagged")
    expect tab.is_visible("Clear Oukje 52's mastitis flag?")
    tab.click("Keep her flagged")
  }

  expect tab.value("Her milk") == "mastitis" and tab.count(css(".cow .flag")) == flagged - 1
}

test "the morning can't start over behind the question, and a yes isn't kept for the next one" {
  tab = open_tab("/")
  for _ in 0..2 {
    press_cow(tab, 61)
    expect tab.value("Her milk") == "antibiotics"
    tab.type("Her milk", "Not flagged")
    expect tab.count(css("dialog:modal")) == 1
    tab.click("Clear the flag")
    confirm_start_over(tab)
  }
}

test "the clock holds while the page asks about a flag" {
  tab = open_tab("/")
  tab.set_frame_rate(4)
  press_cow(tab, 61)
  tab.click("600×")
  tab.click("Play")
  tab.type("Her milk", "Not flagged")
  wait(10s)
  tab.click(each("Keep her flagged", "Clear the flag"))
  expect tab.texts(css(".clock")) == ["05:00"]
  wait(2s)
  expect tab.texts(css(".clock"))[0] >= "05:15"
}
