import test_tabs { BrowserTab, becomes_true, css, open_tab }
import ../helpers { skip_half_hours }
import ../simulation/barn_helpers { barn_after_half_hours, cow_wearing, first_morning }

with test_tabs

fn open_with_gate(shortest: Int, liters: Int, longest: Int) -> BrowserTab {
  tab = open_tab("/")
  tab.click("Gate settings")
  tab.type("Shortest wait", "{shortest}")
  tab.type("Least expected yield", "{liters}")
  tab.type("Longest wait", "{longest}")
  tab
}

fn coordinate(tab: BrowserTab, name: Str, axis: Str) -> F64 {
  (tab.attribute(css(".dot[data-tip='{name}']"), axis) else "").to_float() else panic("no such dot")
}

test "the green region follows the sliders, and holds just the admitted cows" {
  tab = open_with_gate(8, 12, 14)
  expect tab.texts(css("output")) == ["8 h", "12 L", "14 h"]
  expect tab.attribute(css(".open-region"), "points")
    == "264,10 264,154 432,154 432,250 600,250 600,10"

  var admitted = 0
  for cow in first_morning().dairy.cows {
    (x, y) = (coordinate(tab, cow.name, "cx"), coordinate(tab, cow.name, "cy"))
    is_inside = x >= 432.0 or (x >= 264.0 and y <= 154.0)
    is_admitted = tab.count(css(".admitted[data-tip='{cow.name}']")) == 1
    expect is_admitted == (is_inside or cow.name == "Antje 38")
    if is_admitted { admitted += 1 }
  }

  expect tab.has_text(css(".intro"), "would admit {admitted} cows")
}

test "an unfinished cow's dot is placed by her last full milking" {
  leftover = first_morning().dairy.cows[cow_wearing(38)].left_behind else panic("she's milked out")
  hours = F64(5 * hour - leftover.last_emptied) / 3600.0
  expect (coordinate(open_with_gate(6, 9, 11), "Antje 38", "cx") - 40.0 - 28.0 * hours).abs() < 0.01
}

test "a strict gate takes overdue cows off the list, says so, and milks fewer" {
  tab = open_with_gate(10, 16, 16)
  shut_out = first_morning().dairy.cows
    .count(cow => -11 * hour < cow.last_milked <= -7 * hour and cow.expected_yield(5 * hour) < 160)
  expect tab.is_visible("Your gate settings shut out {shut_out} overdue cows.")
  expect not tab.is_visible("Fetch Trijntje 108")
  skip_half_hours(tab, 4)
  milkings = tab.texts(css(".totals dd"))[2].to_int() else panic("not a count")
  expect milkings < barn_after_half_hours(4).dairy.tank.log.size - 10
}

// At 05:00 this gate shuts out Marijke 13, Tetje 19, Boukje 96 and Trijntje 108.
test "a cow who's already through the gate isn't said to be shut out" {
  tab = open_with_gate(6, 9, 16)
  tab.set_frame_rate(4)
  tab.click("Fetch Trijntje 108")
  tab.click("600×")
  tab.click("Play")
  expect becomes_true(5s, () => tab.texts(css(".walks small")) == ["Through the gate"])
  tab.click("Pause")
  tab.type("Least expected yield", "16")
  expect tab.texts(css(".warning.note")) == ["Your gate settings shut out 3 overdue cows."]
}

fn fetch_everyone_listed(tab: BrowserTab) {
  while tab.texts(css("#fetch-list .cow-name")).first() is some(name) {
    tab.press_in("Fetch {name}", "enter")
  }
}

test "it's time for koffie only when no overdue cow is left in the barn" {
  tab = open_with_gate(6, 16, 16)
  fetch_everyone_listed(tab)
  expect tab.texts(css(".fetch-panel .note")) == ["Your gate settings shut out 4 overdue cows."]
  tab.type("Longest wait", "11")
  fetch_everyone_listed(tab)
  expect tab.texts(css(".fetch-panel .note")) == ["Nobody needs fetching. Time for koffie."]
}

test "the shut-out cows are named with their waits, and still can't be fetched" {
  tab = open_with_gate(6, 16, 16)
  expect tab.texts(css("#waits-shut-out li"))
    == ["Boukje 96 14 h 47", "Tetje 19 14 h 45", "Trijntje 108 13 h 03", "Marijke 13 12 h 14"]
  name = css("#waits-shut-out .cow-name", text: "Tetje 19")
  tab.click(name)
  expect tab.texts(css(".cow-card h2")) == ["Tetje 19"] and tab.is_disabled("Fetch her")
  tab.press("escape")
  expect tab.is_focused(name)

  // Once the whole warning has gone, the focus goes to its panel.
  tab.press("enter")
  tab.type("Longest wait", "11")
  tab.press("escape")
  expect tab.count(css("#waits-shut-out")) == 0 and tab.is_focused(css(".fetch-panel"))
}

test "all the shut-out cows are counted, but only the six who have waited longest are named" {
  var barn = first_morning()
  barn.set_gate(Gate { least_liters: 16, longest_wait_hours: 16 })
  barn.run_until(11 * hour)
  shut_out = barn.dairy.cows
    .filter(cow => cow.last_milked <= -hour and not barn.dairy.gate.admits(cow, 11 * hour))
    .sorted_by(cow => cow.last_milked)
  expect shut_out.size > 6

  tab = open_with_gate(6, 16, 16)
  skip_half_hours(tab, 12)
  expect tab.is_visible("Your gate settings shut out {shut_out.size} overdue cows.")
  expect tab.texts(css("#waits-shut-out .cow-name")) == shut_out[..6].map(cow => cow.name)
}
