import test_tabs { becomes_true, css, open_tab }
import ../helpers { skip_half_hours }
import ../simulation/barn_helpers { barn_after_half_hours }

test "a push is captioned on the map, and the news names both cows" with test_tabs {
  barn = barn_after_half_hours(2)
  push =
    barn.news.first_where(news => news.happening is :setback(:pushed_out(_))) else panic("no push")
  :setback(:pushed_out(bully)) = push.happening else panic("not a push")
  (victim_name, bully_name) = (barn.dairy.cows[push.cow].name, barn.dairy.cows[bully].name)

  tab = open_tab("/")
  tab.set_frame_rate(5)
  tab.click("120×")
  tab.click("Play")
  expect becomes_true(30s, () => tab.texts(css(".caption")).has("Pushed out!"))
  expect tab.texts(css(".news li"))[0]
    == "{clock_text(push.time)} {victim_name} was pushed out by {bully_name}"
}

test "a milking that a breakdown ends goes to the top of the news, and is captioned"
    with test_tabs {
  lines = css(".news li")
  tab = open_tab("/")
  before = tab.texts(lines)
  expect before.size == 4 and before[3] == "04:37 Antje 38 left the robot unfinished"
  tab.click("Break robot 1")
  expect tab.texts(lines) == ["05:00 Antje 112 left the robot unfinished"] + before
  expect tab.texts(css(".caption")).has("Milking failed")
}

test "the news has just the latest five setbacks, newest first" with test_tabs {
  tab = open_tab("/")
  skip_half_hours(tab, 1)
  expect tab.texts(css(".news li")) == [
    "05:29 Hendrika 101 had too little milk for the gate",
    "05:26 Sjoukje 92 found the line full",
    "05:25 Klaasje 48 had too little milk for the gate",
    "05:24 Antje 1 was pushed out by Els 79",
    "05:08 Jeltje 102 had too little milk for the gate",
  ]
}

test "a cow who comes back too soon has her own words and caption" with test_tabs {
  tab = open_tab("/")
  tab.click("Gate settings")
  tab.type("Shortest wait", "8")
  skip_half_hours(tab, 1)
  expect tab.texts(css(".news li"))[0] == "05:29 Hendrika 101 came back too soon"
  expect tab.texts(css(".caption")) == ["Too soon"]
}
