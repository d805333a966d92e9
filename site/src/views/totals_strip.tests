import test_tabs { css, open_tab }
import ../helpers { deciliters_in, skip_half_hours }
import ../simulation/barn_helpers { barn_after_half_hours }

test "the totals, and the tank on the map, agree with a count by hand" with test_tabs {
  barn = barn_after_half_hours(6)
  var kept = 0, lost = 0, failed = 0
  for milking in barn.dairy.tank.log {
    if barn.dairy.cows[milking.cow].flag is none {
      kept += milking.amount
    } else {
      lost += milking.amount
    }
  }

  for news in barn.news {
    if news.happening is :setback(:failed) { failed += 1 }
  }

  pushed = barn.news.count(news => news.happening is :setback(:pushed_out(_)))
  overdue = barn.dairy.cows.count(cow => cow.last_milked <= -4 * 3600)
  expect lost > 0 and failed > 0 and pushed > 0 and overdue > 0

  tab = open_tab("/")
  skip_half_hours(tab, 6)
  expect tab.texts(css(".totals dd")).map(text => deciliters_in(text))
    == [kept, lost, barn.dairy.tank.log.size, failed, pushed, overdue]
  expect tab.texts(css(".amount")).map(text => deciliters_in(text)) == [kept, lost]
  level = (tab.attribute(css(".tank-level"), "height") else "").to_float() else 0.0
  expect (level - F64(kept) / 125.0).abs() < 0.01
}
