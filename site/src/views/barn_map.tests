import test_tabs { css, open_tab }
import ../simulation/barn_helpers { collar_of, first_morning }

with test_tabs

test "the whole herd is drawn, with a band on just the flagged cows" {
  tab = open_tab("/")
  expect tab.count(css(".cow")) == 120
  for id, cow in first_morning().dairy.cows {
    expect (tab.count(css(".cow[data-number='{collar_of(id)}'] .flag")) == 1)
      == (cow.flag is not none)
  }
}
