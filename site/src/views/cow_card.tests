import test_tabs { css, open_tab }
import ../helpers { fetch_to_a_full_line, press_cow, skip_half_hours }
import ../simulation/barn_helpers { collar_of, cow_wearing, first_morning }

with test_tabs

test "a click on a cow opens her card, and Escape closes it" {
  cow = first_morning().dairy.cows[cow_wearing(51)]
  tab = open_tab("/")

  // A real browser shows that the zoom frame lets clicks through.
  _ = tab.bounding_box(css(".map"))
  press_cow(tab, 51)
  expect tab.texts(css(".cow-card h2")) == ["Neeltje 51"]
  expect tab.texts(css(".cow-card dd")) == [
    "{clock_text(cow.last_milked)}, {span_text(18_000 - cow.last_milked)} ago",
    liters_text(cow.expected_yield(18_000)),
    liters_text(cow.daily_yield),
    "every 16 h",
    "at 08:38",
  ]
  tab.click("Fetch her")
  expect tab.is_disabled("Being fetched")
  tab.press("escape")
  expect tab.count(css(".cow-card")) == 0
}

test "a card says that a milking was yesterday" {
  tab = open_tab("/")
  press_cow(tab, 73)
  expect tab.texts(css(".cow-card dd"))[0] == "14:38 yesterday, 14 h 21 ago"
}

// Ietje 120 was refused at 04:42, and Antje 112 is in a robot.
test "a card says when she's due, unless she's on her way to the gate or past it" {
  due = css(".cow-card .due")
  barn = first_morning()
  tab = open_tab("/")
  press_cow(tab, 120)
  expect tab.texts(due) == ["at 05:23"]
  press_cow(tab, 13)
  expect tab.texts(due) == ["any moment"]

  on_her_way = barn.animals.find_where(it => it.route.to is :gate) else panic("nobody is coming")
  for collar in [collar_of(on_her_way), collar_of(barn.line.waiters[0].cow), 112] {
    press_cow(tab, collar)
    expect tab.count(css(".cow-card")) == 1 and tab.count(due) == 0
  }
}

test "a cow who's fetched alone is milked out at 05:22, and is next due tomorrow" {
  tab = open_tab("/")
  tab.click("Fetch Ymkje 73")
  press_cow(tab, 73)
  expect tab.texts(css(".cow-card .due")) == ["at 10:03"]
  skip_half_hours(tab, 1)
  expect tab.texts(css(".cow-card dd"))[0].starts_with("05:22, ")
  expect tab.is_visible("11 min on foot")
  expect tab.texts(css(".cow-card .due")) == ["at 00:46 tomorrow"]
}

test "a cow that the gate would refuse can't be fetched, and the card says why" {
  just_milked = first_morning().dairy.tank.log[0].cow
  tab = open_tab("/")
  press_cow(tab, collar_of(just_milked))
  expect tab.is_visible("The gate would refuse her: it's too soon after her last milking.")
  expect tab.is_disabled("Fetch her")
  tab.click(css(".fetch-panel .cow-name", text: "Antje 38"))
  expect tab.is_visible("The gate would admit her: her last milking failed partway.")
}

test "a card says whether her milk or her wait decides it at the gate" {
  tab = open_tab("/")
  press_cow(tab, 67)
  expect tab.is_visible("The gate would refuse her: she doesn't have enough milk yet.")
  press_cow(tab, 19)
  expect tab.is_visible("The gate would admit her: she has waited long enough and has enough milk.")
  tab.click("Gate settings")
  tab.type("Least expected yield", "16")
  expect tab.is_visible(
    "The gate would admit her: she has little milk, but has waited the longest wait."
  )
}

test "a card tells a cow who's waiting at the gate from one who's going there" {
  set_time_limit(120s)
  doing = css(".cow-card hgroup p")
  on_her_way =
    first_morning().animals.find_where(it => it.route.to is :gate) else panic("nobody is coming")
  tab = open_tab("/")
  press_cow(tab, collar_of(on_her_way))
  expect tab.texts(doing)[0].ends_with(" · Going to the gate")
  fetch_to_a_full_line(tab)
  skip_half_hours(tab, 5)
  press_cow(tab, 73)
  expect tab.texts(doing)[0].ends_with(" · Waiting at the gate")
}
