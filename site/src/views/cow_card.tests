import test_tabs { css, open_tab }
import ../helpers { barn_after_half_hours, deciliters_in }

with test_tabs

test "a click on a cow opens her card, and Escape closes it" {
  cow = barn_after_half_hours(0).dairy.cows[50]
  tab = open_tab("/")

  // A real browser shows that the zoom frame lets clicks through.
  _ = tab.bounding_box(css(".map"))
  tab.click(css(".cow[data-number='51']"))
  expect tab.texts(css(".cow-card h2")) == ["Neeltje 51"]
  expect tab.texts(css(".cow-card dd")) == [
    "{clock_text(cow.last_milked)}, {span_text(18_000 - cow.last_milked)} ago",
    liters_text(cow.expected_yield(18_000)),
    liters_text(cow.daily_yield),
    "every 16 h",
  ]
  tab.click("Fetch her")
  expect tab.is_disabled("Being fetched")
  tab.press("escape")
  expect tab.count(css(".cow-card")) == 0
}

test "a cow that the gate would refuse can't be fetched, and the card says why" {
  just_milked = barn_after_half_hours(0).dairy.tank.log[0].cow
  tab = open_tab("/")
  tab.click(css(".cow[data-number='{just_milked + 1}']"))
  expect tab.is_visible("The gate would refuse her: it's too soon after her last milking.")
  expect tab.is_disabled("Fetch her")
  tab.click(css(".fetch-panel .cow-name", text: "Antje 38"))
  expect tab.is_visible("The gate would admit her: her last milking failed partway.")
}

test "flagging the cow in a robot discards her milk, even if the flag is cleared again" {
  barn = barn_after_half_hours(0)
  inside = barn.dairy.robots[0].job.session() else panic("the robot is empty")
  in_jar = inside.amount_after(barn.now - barn.dairy.robots[0].since)
  milking = "Milking {barn.dairy.cows[inside.cow].name}: {liters_text(in_jar)}"
  expect in_jar > 0

  tab = open_tab("/")
  tab.click(css(".cow[data-number='{inside.cow + 1}']"))
  expect tab.is_visible("{milking} for the tank")
  tab.type("Her milk", "Discard: mastitis")
  tab.type("Her milk", "Not flagged")
  expect tab.is_visible("{milking} for the drain")
  tab.click("Break robot 1")
  expect tab.texts(css(".amount")).map(text => deciliters_in(text))
    == [barn.dairy.tank.total, barn.dairy.tank.discarded + in_jar]
}

test "a cow wears a band, on her card and on the map, only while she's flagged" {
  tab = open_tab("/")
  tab.click(css(".cow[data-number='51']"))
  bands = css(".cow-card .flag, .cow[data-number='51'] .flag")
  expect tab.count(bands) == 0
  tab.type("Her milk", "Discard: antibiotics")
  expect tab.count(bands) == 2
  tab.type("Her milk", "Not flagged")
  expect tab.count(bands) == 0
  tab.click("Close")
  expect tab.count(css(".cow-card")) == 0
}

test "closing a card gives the focus back to her name in the fetch list" {
  name = css(".fetch-panel .cow-name", text: "Ymkje 73")
  tab = open_tab("/")
  tab.press_in(name, "enter")
  expect tab.is_focused(css(".cow-card"))
  tab.press("escape")
  expect tab.is_focused(name)
  tab.press("tab")
  expect tab.is_focused("Fetch Ymkje 73")
}
