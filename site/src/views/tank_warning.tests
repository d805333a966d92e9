import test_tabs { css, open_tab }
import ../helpers { clear_flag, flag_cow, press_cow, skip_half_hours }

with test_tabs

test "a late flag warns of her milk in the tank, until it's cleared" {
  tab = open_tab("/")
  tab.click("Milk log")
  log = tab.texts(css("tbody tr"))

  // Aaltje 95 was flagged in time.
  expect log.any(row => row.starts_with("Aaltje 95 Milked out Drain") and row.ends_with("10.7 L"))
  press_cow(tab, 95)
  expect tab.count(css(".tank-warning, .share-warning")) == 0

  flag_cow(tab, 113, :antibiotics)
  expect tab.texts(css(".share-warning")) == ["The tank holds 13.3 L of her milk, from 04:13."]
  flag_cow(tab, 38, :antibiotics)
  expect tab.texts(css(".share-warning")) == ["The tank holds 2.8 L of her milk, from 04:37."]
  expect tab.texts(css(".tank-warning"))
    == ["The tank holds 16.1 L from 2 cows who are now flagged: Antje 38 and Bertha 113."]
  expect tab.texts(css(".totals dd"))[0] == "89.0 L" and tab.texts(css("tbody tr")) == log

  tab.click(css(".tank-warning .cow-name", text: "Bertha 113"))
  clear_flag(tab)
  expect tab.texts(css(".tank-warning, .share-warning"))
    == ["The tank holds 2.8 L from 1 cow who is now flagged: Antje 38."]
}

test "her card gives each milking's time, and the noon report repeats the warning" {
  tab = open_tab("/")
  skip_half_hours(tab, 4)
  flag_cow(tab, 38, :antibiotics)
  expect tab.texts(css(".share-warning"))
    == ["The tank holds 22.4 L of her milk, from 04:37 and 06:45."]
  skip_half_hours(tab, 10)
  expect tab.texts(css(".report .tank-warning"))
    == ["The tank holds 22.4 L from 1 cow who is now flagged: Antje 38."]
  expect tab.count(css(".report .tank-warning button")) == 0
}
