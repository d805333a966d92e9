import test_tabs { BrowserTab, css, open_tab }
import ../helpers { deciliters_in, skip_half_hours }
import ../rules/units { clock_text, liters_text, span_text }
import ../simulation/barn_helpers { barn_after_half_hours, first_morning }

with test_tabs

test "the log's rows add up to the tank and the drain" {
  tab = open_tab("/")
  tab.click("Milk log")
  skip_half_hours(tab, 1)
  destinations = tab.texts(css("tbody tr > :nth-child(3)"))
  var kept = 0, lost = 0
  for i, text in tab.texts(css("tbody .logged-amount")) {
    if destinations[i] == "Tank" {
      kept += deciliters_in(text)
    } else {
      lost += deciliters_in(text)
    }
  }

  expect lost > 0 and tab.texts(css(".amount")).map(text => deciliters_in(text)) == [kept, lost]
  accepted = destinations.count(text => text == "Tank")
  expect tab.is_visible("{liters_text(kept)} from {accepted} accepted milkings")
}

test "the log starts with the latest milking" {
  barn = first_morning()
  tab = open_tab("/")
  tab.click("Break robot 1")
  tab.click("Milk log")
  expect tab.texts(css("tbody tr:first-child > *"))
    == ["Antje 112", "Failed partway", "Tank", "1", "05:00", "6.0 L"]
  expect tab.texts(css("tbody tr:nth-child(2) > *"))[4] == clock_text(barn.dairy.tank.log[8].ended)
}

test "the herd starts with the cow who has waited longest, and her name opens her card" {
  cow = first_morning().dairy.cows.min_by(it => it.last_milked) else panic("no cows")
  tab = open_tab("/")
  tab.click("Herd")
  cells = tab.texts(css("tbody tr:first-child > *"))
  expect cells[..4] == [cow.name, "Lying down", "Calm", "Antibiotics"]
  expect cells[4..6]
    == [span_text(18_000 - cow.last_milked), liters_text(cow.expected_yield(18_000))]
  tab.click(css("tbody .cow-name", text: cow.name))
  expect tab.texts(css(".cow-card h2")) == [cow.name]
}

fn rows_on_all_pages(tab: BrowserTab, columns: Int) -> List<List<Text>> {
  var rows = List<List<Text>>()
  loop {
    cells = tab.texts(css("tbody tr > *"))
    for row in cells.chunks(columns) { rows.push(row) }
    if tab.is_disabled("Next page") { return rows }
    tab.click("Next page")
  }
}

test "the log has a row for each milking, and every cell is right" {
  dairy = barn_after_half_hours(4).dairy
  tab = open_tab("/")
  skip_half_hours(tab, 4)
  tab.click("Milk log")
  rows = rows_on_all_pages(tab, 6)
  expect rows.size == dairy.tank.log.size
  for i, milking in dairy.tank.log.sorted_by(it => -it.ended) {
    expect rows[i] == [
      dairy.cows[milking.cow].name,
      if milking.is_complete { "Milked out" } else { "Failed partway" },
      if milking.flag is some(flag) { "Drain ({flag.name})" } else { "Tank" },
      "{milking.robot + 1}",
      clock_text(milking.ended),
      liters_text(milking.amount),
    ]
  }
}

test "the herd has a row for each cow, and every cell is right" {
  barn = first_morning()
  tab = open_tab("/")
  tab.click("Herd")
  rows = rows_on_all_pages(tab, 7)
  expect rows.size == 120
  for id, cow in barn.dairy.cows {
    animal = barn.animals[id]
    doing = match animal.route.to {
      :gate => "Going to the gate"
      :line(_) => "In line"
      :robot(_) => "In a robot"
      :feed(_) if barn.now >= animal.route.arrives => "Eating"
      :cubicle(_) if barn.now >= animal.route.arrives => "Lying down"
      else => "Walking"
    }

    row = rows.first_where(it => it[0] == cow.name) else panic("she has no row")
    expect row[1..] == [
      doing,
      cow.temper.label,
      cow.flag?.label else "Good",
      span_text(barn.now - (cow.left_behind?.last_emptied else cow.last_milked)),
      liters_text(cow.expected_yield(barn.now)),
      "every {(F64(animal.usual_gap) / 3600.0).round()} h",
    ]
  }
}

test "after breakdowns, every wait that's shown runs from the last full milking" {
  set_time_limit(120s)
  half_hours = each(0, 3, 7)
  var barn = barn_after_half_hours(half_hours)
  tab = open_tab("/")
  skip_half_hours(tab, half_hours)
  for robot in 0..2 {
    barn.break_robot(robot)
    tab.click("Break robot {robot + 1}")
  }

  // The table shows as many overdue cows as the totals count.
  tab.click("Herd")
  rows = rows_on_all_pages(tab, 7)
  overdue = rows.count(row => row[4].cut_text(" h ").0.to_int() is some(hours) and hours >= 12)
  expect tab.texts(css(".totals dd"))[5] == "{overdue}"

  expect barn.dairy.cows.count(cow => cow.is_unfinished()) >= 2
  for id, cow in barn.dairy.cows {
    emptied = cow.left_behind?.last_emptied else continue
    waited = span_text(barn.now - emptied)
    expect rows.any(row => row[0] == cow.name and row[4] == waited)
    if not barn.animals[id].is_roaming() { continue }
    expect tab.has_text(css(".fetch-panel li", showing: cow.name), "after {waited} ·")
    tab.press_in(css(".fetch-panel .cow-name", text: cow.name), "enter")
    expect tab.texts(css(".cow-card dd"))[0] == "{clock_text(emptied)}, {waited} ago"
  }
}

fn search(tab: BrowserTab, topic: Str, words: Str) {
  tab.click(topic)
  tab.type(css("input[type='search']"), words)
}

test "a search of the herd keeps its order" {
  tab = open_tab("/")
  search(tab, "Herd", "Ymkje")
  expect tab.texts(css("tbody .cow-name")) == ["Ymkje 73", "Ymkje 36", "Ymkje 110"]
}

test "a search of the log leaves the tank's sum as it is" {
  tab = open_tab("/")
  search(tab, "Milk log", "Drain")
  expect tab.texts(css("tbody tr")) == ["Aaltje 95 Milked out Drain (colostrum) 1 04:28 10.7 L"]
  expect tab.is_visible("89.0 L from 8 accepted milkings")
}
