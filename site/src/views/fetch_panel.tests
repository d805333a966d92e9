import test_tabs { BrowserTab, css, open_tab }
import ../helpers { clear_flag, flag_cow, pick_flag, press_each, rounds_shown, skip_half_hours }
import ../simulation/barn_helpers { cow_wearing, first_morning }

with test_tabs

test "the list names the top six, and pins their ranks to them on the map" {
  tab = open_tab("/")
  names = tab.texts(css(".fetch-panel .cow-name"))
  expect names == ["Antje 38", "Neeltje 51", "Ymkje 73", "Tetje 19", "Bertha 39", "Trijntje 108"]
  expect tab.texts(css(".fetch-panel .badge"))[..2] == ["Failed partway", "Overdue"]
  expect tab.texts(css(".rank")) == ["1", "2", "3", "4", "5", "6"]
  expect tab.is_visible("And 2 more, less urgent.")

  pin = tab.attribute(css(".pin", text: "2"), "transform") else panic("there's no pin")
  expect (tab.attribute(css(".cow[data-number='51']"), "transform") else "").starts_with(pin)
}

test "each pin is on the cow of that rank, and has a ring only if she's flagged" {
  tab = open_tab("/")
  for place, number in [38, 51, 73, 19, 39, 108] {
    pin = tab.attribute(css(".pin", text: "{place + 1}"), "transform") else panic("there's no pin")
    cow = tab.attribute(css(".cow[data-number='{number}']"), "transform") else panic("no such cow")
    expect cow.starts_with(pin)
  }

  expect tab.count(css(".pin")) == 6 and tab.count(css(".pin.flagged")) == 0
  tab.click(css(".fetch-panel .cow-name", text: "Ymkje 73"))
  pick_flag(tab, :colostrum)
  expect tab.texts(css(".pin.flagged")) == ["3"]
}

fn names_with(tab: BrowserTab, part: Str) -> List<Text> {
  tab.texts(css("#fetch-list li:has({part}) .cow-name"))
}

test "the whole list says when each cow is due, and marks those who won't come soon" {
  tab = open_tab("/")
  tab.click("Show the whole list")
  names = tab.texts(css("#fetch-list .cow-name"))
  expect names.join(", ")
    == "Antje 38, Neeltje 51, Ymkje 73, Tetje 19, Bertha 39, Trijntje 108, Boukje 96, Marijke 13"
  times = ["07:36", "08:38", "10:03", "09:45", "10:02", "09:57", "09:15"]
  expect tab.texts(css("#fetch-list .due")) == times.map(it => "Due at {it}") + ["Due any moment"]
  expect names_with(tab, ".not-soon") == names[1..7]
  expect tab.texts(css(".not-soon")).all(mark => mark == "Won't come soon")
}

// Femke 43 was pushed out at 06:49.
test "by 07:00 just four cows are marked, and two of them are beyond the top six" {
  tab = open_tab("/")
  skip_half_hours(tab, 4)
  tab.click("Show the whole list")
  names = tab.texts(css("#fetch-list .cow-name"))
  expect names.size == 13 and names[8] == "Roosje 17" and names[10] == "Femke 43"
  expect names_with(tab, ".not-soon") == ["Ymkje 73", "Bertha 39", "Roosje 17", "Femke 43"]
  expect tab.has_text(css("#fetch-list li", showing: "Femke 43"), "Due at 10:09")
  expect tab.has_text(css("#fetch-list li", showing: "Trijntje 108"), "Due at 09:57")
}

test "each press of Fetch a round takes the next four marked cows, until none is left" {
  first = "Round 1, Neeltje 51, Ymkje 73, Tetje 19, Bertha 39"
  tab = open_tab("/")
  tab.click("Fetch a round")
  expect rounds_shown(tab) == [first]
  tab.click("Fetch a round")
  expect rounds_shown(tab) == ["Round 2, Trijntje 108, Boukje 96", first]
  expect tab.is_disabled("Fetch a round")
  expect tab.texts(css("#fetch-list .cow-name")) == ["Antje 38", "Marijke 13"]
}

test "Fetch a round only fills up an open round, from the whole list" {
  tab = open_tab("/")
  skip_half_hours(tab, 4)
  tab.click("Fetch Els 79")
  tab.click("Fetch a round")
  expect rounds_shown(tab) == ["Round 1, Els 79, Ymkje 73, Bertha 39, Roosje 17"]
  tab.click("Show the whole list")
  expect names_with(tab, ".not-soon") == ["Femke 43"]
}

test "no round can be fetched at noon, though a cow is marked" {
  tab = open_tab("/")
  tab.click("Show the whole list")
  skip_half_hours(tab, 14)
  tab.click("Look around")
  expect tab.count(css(".not-soon")) > 0 and tab.is_disabled("Fetch a round")
}

test "any row of the whole list can be fetched, and the list can be closed again" {
  tab = open_tab("/")
  tab.press_in("Show the whole list", "enter")
  expect tab.is_focused("Show just the top six") and tab.count(css(".more .note")) == 0
  expect tab.texts(css(".rank")).last() == "8" and tab.count(css(".pin")) == 6
  tab.press_in("Fetch Marijke 13", "enter")
  expect tab.texts(css(".walks .cow-name")) == ["Marijke 13"]
  tab.press_in("Show just the top six", "enter")
  expect tab.count(css(".rank")) == 6
  expect tab.texts(css(".more .note")) == ["And 1 more, less urgent."]
  tab.press_in("Fetch Antje 38", "enter")
  expect tab.count(css(".rank")) == 6 and tab.count(css(".more")) == 0
}

test "a row shows a flag for just as long as she has one" {
  tab = open_tab("/")
  tab.click("Show the whole list")
  expect names_with(tab, ".flagged") == ["Boukje 96"] and tab.is_visible("Flagged")
  flag_cow(tab, 73, :colostrum)
  expect names_with(tab, ".flagged") == ["Ymkje 73", "Boukje 96"]
  clear_flag(tab)
  expect names_with(tab, ".flagged") == ["Boukje 96"]
}

test "a cow leaves the list while she's being fetched, and returns if that's called off" {
  tab = open_tab("/")
  tab.click("Fetch Neeltje 51")
  expect not tab.is_visible("Fetch Neeltje 51") and tab.count(css(".wanted")) == 1
  expect tab.texts(css(".walks small")) == ["Waiting for you"]
  tab.click("Call off Neeltje 51")
  expect tab.is_visible("Fetch Neeltje 51") and tab.count(css(".walks li")) == 0
}

test "a row gives her expected milk, how long it has been, and her habit" {
  cow = first_morning().dairy.cows[cow_wearing(51)]
  waited = 5 * 3600 - cow.last_milked
  milk = cow.daily_yield * (43_200 + (waited - 43_200) / 2) / 86_400
  expect open_tab("/").texts(css(".fetch-panel small"))[1]
    == "{liters_text(milk)} after {span_text(waited)} · comes every 16 h"
}

// She was last milked out at 16:15 yesterday, and kicks the cups off at 05:18.
test "a failed milking doesn't make an overdue cow's row look fresh" {
  tab = open_tab("/")
  tab.click("Fetch Neeltje 51")
  skip_half_hours(tab, 1)
  expect tab.has_text(css(".fetch-panel li", showing: "Neeltje 51"), "after 13 h 14")
}

test "cows who have stood in line for an hour are named, and so is each broken robot" {
  (warning, rows) = (css(".line-warning p"), css(".line-warning li"))
  tab = open_tab("/")
  press_each(tab, ["Break robot 1", "Break robot 2"])
  skip_half_hours(tab, 1)
  expect tab.count(warning) == 0
  skip_half_hours(tab, 1)
  expect tab.texts(rows) == ["Aaltje 58 1 h 01", "Nel 31 1 h 01"]
  expect tab.texts(warning)
    == ["2 cows have been in line for an hour or more. Robot 1 is broken. Robot 2 is broken."]

  // Antje 38 joined at 06:01.
  skip_half_hours(tab, 1)
  names = tab.texts(css(".line-warning .cow-name"))
  expect names.size == 8 and names.has("Neeltje 14") and not names.has("Antje 38")
  expect tab.texts(css("#fetch-list .cow-name")).all(listed => not names.has(listed))

  tab.press_in("Repair robot 1", "enter")
  expect tab.texts(warning) == ["8 cows have been in line for an hour or more. Robot 2 is broken."]
  tab.click(css(".line-warning .cow-name", text: "Aaltje 58"))
  expect tab.texts(css(".cow-card h2")) == ["Aaltje 58"]
  skip_half_hours(tab, 1)
  expect not tab.has_text(rows, "Aaltje 58")
  tab.press("escape")
  expect tab.is_focused(css(".line-warning ul"))
}

test "a long wait is still shown after the repair, with no robot named" {
  tab = open_tab("/")
  tab.click("Break robot 1")
  skip_half_hours(tab, 2)
  tab.click("Fetch Antje 112")
  skip_half_hours(tab, 1)
  tab.click("Repair robot 1")
  skip_half_hours(tab, 1)
  expect tab.texts(css(".line-warning p")) == ["1 cow has been in line for an hour or more."]
  expect tab.texts(css(".line-warning li")) == ["Hendrika 64 1 h 00"]
}
