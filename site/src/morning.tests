import test_tabs { css, open_tab, role }
import ./helpers { confirm_start_over, flag_cow, press_each, skip_half_hours }

with test_tabs

test "starting over forgets the orders and the card, but keeps the speed, the list and the tab" {
  tab = open_tab("/")
  press_each(tab, ["600×", "Show the whole list", "Clean robot 1 at 07:00", "Break robot 2"])
  tab.click("Gate settings")
  tab.type("Shortest wait", "8")
  flag_cow(tab, 73, :antibiotics)
  skip_half_hours(tab, 1)
  card_and_band = css(".cow-card, .cow[data-number='73'] .flag")
  expect tab.count(card_and_band) == 2
  confirm_start_over(tab)

  expect tab.count(card_and_band) == 0
  expect tab.texts(css("output")) == ["6 h", "9 L", "11 h"]
  expect tab.attribute("600×", "aria-pressed") == "true" and tab.count(css("#fetch-list li")) == 8
  expect tab.attribute(role(:tab, "Gate settings"), "aria-selected") == "true"
  tab.click("Robots")
  expect tab.texts("Clean robot 1 at 07:00") == ["+"]
  expect tab.texts(css(".doing"))[1].starts_with("Milking Zwaantje 74")
}

test "after a new herd, starting over and the report both go by that herd" {
  set_time_limit(120s)
  names = css("#fetch-list .cow-name")
  listed: List<Text> = [
    "Geertje 81", "Bertha 39", "Ymkje 110", "Grietje 63", "Trijntje 71", "Saartje 70",
  ]
  tab = open_tab("/")
  skip_half_hours(tab, 14)
  tab.click("New herd")
  expect tab.texts(names) == listed and tab.texts(css(".totals dd"))[0] == "122.7 L"
  expect tab.texts(css("#fetch-list li:nth-child(5) .badge")) == ["Pushed out"]

  skip_half_hours(tab, 1)
  confirm_start_over(tab)
  expect tab.texts(names) == listed
  skip_half_hours(tab, 14)
  expect tab.texts(css(".yours"))[0] == "1,266.5 L"
  expect tab.texts(css(".in-bed"))[0] == "1,266.5 L without you"
}
