import test_tabs { becomes_true, css, open_tab }
import ../helpers { barn_after_half_hours }

test "a push is captioned on the map, and the news names both cows" with test_tabs {
  barn = barn_after_half_hours(2)
  push = barn.news.first_where(news => news.happening is :pushed_out(_)) else panic("no push")
  :pushed_out(bully) = push.happening else panic("not a push")
  (victim_name, bully_name) = (barn.dairy.cows[push.cow].name, barn.dairy.cows[bully].name)

  tab = open_tab("/")
  tab.set_frame_rate(5)
  tab.click("120×")
  tab.click("Play")
  expect becomes_true(30s, () => tab.texts(css(".caption")).has("Pushed out!"))
  expect tab.texts(css(".news li"))[0]
    == "{clock_text(push.time)} {victim_name} was pushed out by {bully_name}"
}
