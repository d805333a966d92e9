import test_tabs { css, open_tab }
import ../helpers { barn_after_half_hours, deciliters_in, skip_half_hours }
import ../rules/units { clock_text, liters_text, span_text }

with test_tabs

test "the log's rows add up to the tank and the drain" {
  tab = open_tab("/")
  tab.click("Milk log")
  skip_half_hours(tab, 1)
  destinations = tab.texts(css("tbody tr > :nth-child(3)"))
  var kept = 0, lost = 0
  for i, text in tab.texts(css("tbody .logged-amount")) {
    if destinations[i] == "Tank" {
      kept += deciliters_in(text)
    } else {
      lost += deciliters_in(text)
    }
  }

  expect lost > 0 and tab.texts(css(".amount")).map(text => deciliters_in(text)) == [kept, lost]
  accepted = destinations.count(text => text == "Tank")
  expect tab.is_visible("{liters_text(kept)} from {accepted} accepted milkings")
}

test "the log starts with the latest milking" {
  barn = barn_after_half_hours(0)
  tab = open_tab("/")
  tab.click("Break robot 1")
  tab.click("Milk log")
  expect tab.texts(css("tbody tr:first-child > *"))
    == ["Antje 112", "Failed partway", "Tank", "1", "05:00", "6.0 L"]
  expect tab.texts(css("tbody tr:nth-child(2) > *"))[4] == clock_text(barn.dairy.tank.log[8].ended)
}

test "the herd starts with the cow who has waited longest, and her name opens her card" {
  cow = barn_after_half_hours(0).dairy.cows.min_by(it => it.last_milked) else panic("no cows")
  tab = open_tab("/")
  tab.click("Herd")
  cells = tab.texts(css("tbody tr:first-child > *"))
  expect cells[..4] == [cow.name, "Lying down", "Calm", "Antibiotics"]
  expect cells[4..6]
    == [span_text(18_000 - cow.last_milked), liters_text(cow.expected_yield(18_000))]
  tab.click(css("tbody .cow-name", text: cow.name))
  expect tab.texts(css(".cow-card h2")) == [cow.name]
}
