import test_tabs { BrowserTab, css, open_blank_tab, open_tab, role, wait }
import ../helpers {
  clear_flag, confirm_start_over, deciliters_in, fetch_to_a_full_line, flag_cow, pick_flag,
  press_cow, skip_half_hours,
}
import ../simulation/barn_helpers { collar_of, cow_wearing, first_morning }

with test_tabs

test "a click on a cow opens her card, and Escape closes it" {
  cow = first_morning().dairy.cows[cow_wearing(51)]
  tab = open_tab("/")

  // A real browser shows that the zoom frame lets clicks through.
  _ = tab.bounding_box(css(".map"))
  press_cow(tab, 51)
  expect tab.texts(css(".cow-card h2")) == ["Neeltje 51"]
  expect tab.texts(css(".cow-card dd")) == [
    "{clock_text(cow.last_milked)}, {span_text(18_000 - cow.last_milked)} ago",
    liters_text(cow.expected_yield(18_000)),
    liters_text(cow.daily_yield),
    "every 16 h",
    "at 08:38",
  ]
  tab.click("Fetch her")
  expect tab.is_disabled("Being fetched")
  tab.press("escape")
  expect tab.count(css(".cow-card")) == 0
}

test "a card says that a milking was yesterday" {
  tab = open_tab("/")
  press_cow(tab, 73)
  expect tab.texts(css(".cow-card dd"))[0] == "14:38 yesterday, 14 h 21 ago"
}

// Ietje 120 was refused at 04:42, and Antje 112 is in a robot.
test "a card says when she's due, unless she's on her way to the gate or past it" {
  due = css(".cow-card .due")
  barn = first_morning()
  tab = open_tab("/")
  press_cow(tab, 120)
  expect tab.texts(due) == ["at 05:23"]
  press_cow(tab, 13)
  expect tab.texts(due) == ["any moment"]

  on_her_way = barn.animals.find_where(it => it.route.to is :gate) else panic("nobody is coming")
  for collar in [collar_of(on_her_way), collar_of(barn.line.waiters[0].cow), 112] {
    press_cow(tab, collar)
    expect tab.count(css(".cow-card")) == 1 and tab.count(due) == 0
  }
}

test "a cow who's fetched alone is milked out at 05:22, and is next due tomorrow" {
  tab = open_tab("/")
  tab.click("Fetch Ymkje 73")
  press_cow(tab, 73)
  expect tab.texts(css(".cow-card .due")) == ["at 10:03"]
  skip_half_hours(tab, 1)
  expect tab.texts(css(".cow-card dd"))[0].starts_with("05:22, ")
  expect tab.is_visible("11 min on foot")
  expect tab.texts(css(".cow-card .due")) == ["at 00:46 tomorrow"]
}

test "a cow that the gate would refuse can't be fetched, and the card says why" {
  just_milked = first_morning().dairy.tank.log[0].cow
  tab = open_tab("/")
  press_cow(tab, collar_of(just_milked))
  expect tab.is_visible("The gate would refuse her: it's too soon after her last milking.")
  expect tab.is_disabled("Fetch her")
  tab.click(css(".fetch-panel .cow-name", text: "Antje 38"))
  expect tab.is_visible("The gate would admit her: her last milking failed partway.")
}

test "a card says whether her milk or her wait decides it at the gate" {
  tab = open_tab("/")
  press_cow(tab, 67)
  expect tab.is_visible("The gate would refuse her: she doesn't have enough milk yet.")
  press_cow(tab, 19)
  expect tab.is_visible("The gate would admit her: she has waited long enough and has enough milk.")
  tab.click("Gate settings")
  tab.type("Least expected yield", "16")
  expect tab.is_visible(
    "The gate would admit her: she has little milk, but has waited the longest wait."
  )
}

test "flagging the cow in a robot discards her milk, even if the flag is cleared again" {
  barn = first_morning()
  inside = barn.dairy.robots[0].job.session() else panic("the robot is empty")
  in_jar = inside.amount_after(barn.now - barn.dairy.robots[0].since)
  milking = "Milking {barn.dairy.cows[inside.cow].name}: {liters_text(in_jar)}"
  expect in_jar > 0

  tab = open_tab("/")
  press_cow(tab, collar_of(inside.cow))
  expect tab.is_visible("{milking} for the tank")
  pick_flag(tab, :mastitis)
  clear_flag(tab)
  expect tab.is_visible("{milking} for the drain")
  tab.click("Break robot 1")
  expect tab.texts(css(".amount")).map(text => deciliters_in(text))
    == [barn.dairy.tank.total, barn.dairy.tank.discarded + in_jar]
}

test "a cow wears a band, on her card and on the map, only while she's flagged" {
  tab = open_tab("/")
  press_cow(tab, 51)
  bands = css(".cow-card .flag, .cow[data-number='51'] .flag")
  expect tab.count(bands) == 0
  pick_flag(tab, :antibiotics)
  expect tab.count(bands) == 2
  clear_flag(tab)
  expect tab.count(bands) == 0
  tab.click("Close")
  expect tab.count(css(".cow-card")) == 0
}

test "clearing a flag asks first, and only a yes sends her milk to the tank" {
  set_time_limit(120s)
  answer = each("Clear the flag", "Keep her flagged", "escape")
  is_cleared = answer == "Clear the flag"
  tab = open_tab("/")
  _ = tab.bounding_box(css(".map"))  // A real browser shows whether the select is put back.
  press_cow(tab, 61)
  tab.type("Her milk", "Not flagged")
  expect tab.is_visible("Clear Dina 61's antibiotics flag?")
  expect tab.is_visible("Her milk will go to the tank from her next milking.")
  expect tab.count(css(".cow-card .flag")) == 1 and tab.is_focused("Keep her flagged")

  if answer == "escape" { tab.press("escape") } else { tab.click(answer) }
  expect tab.value("Her milk") == (if is_cleared { "" } else { "antibiotics" })
  expect tab.is_focused("Her milk")
  skip_half_hours(tab, 3)
  tab.click("Milk log")
  destination = if is_cleared { "Tank" } else { "Drain (antibiotics)" }
  expect tab.texts(css("tbody tr", showing: "Dina 61"))
    == ["Dina 61 Milked out {destination} 1 06:18 10.8 L"]
}

test "setting a flag, or changing its reason, asks nothing" {
  tab = open_tab("/")
  flag_cow(tab, each(51, 61), :mastitis)
  expect tab.count(css("dialog")) == 0 and tab.value("Her milk") == "mastitis"
}

test "a yes clears one cow's flag, and the next cow is asked about afresh" {
  tab = open_tab("/")
  flagged = tab.count(css(".cow .flag"))
  press_cow(tab, 61)
  clear_flag(tab)
  press_cow(tab, 52)
  for _ in 0..2 {
    tab.type("Her milk", "Not flagged")
    expect tab.is_visible("Clear Oukje 52's mastitis flag?")
    tab.click("Keep her flagged")
  }

  expect tab.value("Her milk") == "mastitis" and tab.count(css(".cow .flag")) == flagged - 1
}

test "the morning can't start over behind the question, and a yes isn't kept for the next one" {
  tab = open_tab("/")
  for _ in 0..2 {
    press_cow(tab, 61)
    expect tab.value("Her milk") == "antibiotics"
    tab.type("Her milk", "Not flagged")
    expect tab.count(css("dialog:modal")) == 1
    tab.click("Clear the flag")
    confirm_start_over(tab)
  }
}

test "the clock holds while the page asks about a flag" {
  tab = open_tab("/")
  tab.set_frame_rate(4)
  press_cow(tab, 61)
  tab.click("600×")
  tab.click("Play")
  tab.type("Her milk", "Not flagged")
  wait(10s)
  tab.click(each("Keep her flagged", "Clear the flag"))
  expect tab.texts(css(".clock")) == ["05:00"]
  wait(2s)
  expect tab.texts(css(".clock"))[0] >= "05:15"
}

// The flag puts a warning on her card, and another by the totals.
test "at 1440 by 900, a card is below the map and the totals, and beside the list and the walks" {
  set_time_limit(120s)
  tab = open_tab("/")
  tab.resize(1440, 900)
  tab.click("Fetch a round")
  flag_cow(tab, 113, :mastitis)
  card = tab.bounding_box(css(".cow-card"))
  expect tab.count(css(".share-warning")) == 1 and card.y + card.height <= 900.0
  for above in [".map", "#totals"].map(it => tab.bounding_box(css(it))) {
    expect above.y + above.height <= card.y
  }

  for beside in [".fetch-panel", ".walks"].map(it => tab.bounding_box(css(it))) {
    expect card.x + card.width <= beside.x
  }
}

test "a card tells a cow who's waiting at the gate from one who's going there" {
  set_time_limit(120s)
  doing = css(".cow-card hgroup p")
  on_her_way =
    first_morning().animals.find_where(it => it.route.to is :gate) else panic("nobody is coming")
  tab = open_tab("/")
  press_cow(tab, collar_of(on_her_way))
  expect tab.texts(doing)[0].ends_with(" · Going to the gate")
  fetch_to_a_full_line(tab)
  skip_half_hours(tab, 5)
  press_cow(tab, 73)
  expect tab.texts(doing)[0].ends_with(" · Waiting at the gate")
}

test "at 1440 by 900, her picture is clear of the flag's box, even with no due time" {
  set_time_limit(120s)
  tab = open_tab("/")
  tab.resize(1440, 900)
  fetch_to_a_full_line(tab)
  skip_half_hours(tab, 5)
  tab.click(css(".walks .cow-name", text: "Ymkje 73"))
  expect tab.count(css(".cow-card .due")) == 0
  picture = tab.bounding_box(css(".cow-card header > svg"))
  expect tab.bounding_box("Her milk").y - (picture.y + picture.height) >= 6.0
}

test "closing a card gives the focus back to her name in the fetch list" {
  name = css(".fetch-panel .cow-name", text: "Ymkje 73")
  tab = open_tab("/")
  tab.press_in(name, "enter")
  expect tab.is_focused(css(".cow-card"))
  tab.press("escape")
  expect tab.is_focused(name)
  tab.press("tab")
  expect tab.is_focused("Fetch Ymkje 73")
}

fn close_card(tab: BrowserTab, by_escape: Bool) {
  if by_escape { tab.press("escape") } else { tab.press_in("Close", "enter") }
  expect tab.count(css(".cow-card")) == 0
}

// Tab finds the names, so this covers any list that's added later.
test "whichever name opens a card, Tab goes on from that name once it's closed" {
  set_time_limit(120s)
  by_escape = each(true, false)
  tab = open_tab("/")
  tab.click(each("Herd", "Milk log"))
  tab.click("Fetch Antje 38")
  skip_half_hours(tab, 1)

  tab.focus("Play")
  focused = css(".cow-name:focus")
  for name in tab.texts(css(".cow-name")) {
    tab.press("tab")
    while tab.count(focused) == 0 { tab.press("tab") }
    expect tab.texts(focused) == [name]
    tab.press("enter")
    expect tab.texts(css(".cow-card:focus h2")) == [name]
    close_card(tab, by_escape)
    expect tab.texts(focused) == [name]
  }
}

test "if the name that opened a card has gone, its list or table gets the focus" {
  set_time_limit(120s)
  (topic, holder, name) = each(
    ("Robots", ".fetch-panel ol", "Antje 38"),
    ("Robots", ".walks ul", "Ymkje 73"),
    ("Robots", ".news ul", "Mina 67"),
    ("Herd", ".data-table", "Antje 112"),
    ("Milk log", ".data-table", "Bertha 113"),
  )
  opener = css("{holder} .cow-name", text: name)
  tab = open_tab("/")
  tab.click(topic)
  tab.click("Fetch Ymkje 73")
  tab.press_in(opener, "enter")
  tab.press_in("Call off Ymkje 73", "enter")
  skip_half_hours(tab, 4)
  expect tab.count(opener) == 0
  close_card(tab, each(true, false))
  expect tab.is_focused(css(holder))
}

test "if the table has gone too, the panel that held it gets the focus" {
  tab = open_tab("/")
  tab.click("Herd")
  tab.press_in(css("tbody .cow-name", text: "Ymkje 73"), "enter")
  tab.click(each("Robots", "Milk log"))
  close_card(tab, each(true, false))
  expect tab.is_focused(role(:tabpanel))
}

test "a card that was opened from the map or the chart gives the focus to that picture" {
  (shape, picture) = each(
    (".cow[data-number='51']", ".map [aria-label='The barn']"),
    (".dot[data-tip='Neeltje 51']", ".gate-panel svg"),
  )
  tab = open_tab("/")
  tab.click("Gate settings")
  tab.click(css(".fetch-panel .cow-name", text: "Ymkje 73"))
  tab.click(css(shape))
  close_card(tab, each(true, false))
  expect tab.is_focused(css(picture))
}

test "Escape leaves the focus alone when no card is open" {
  tab = open_tab("/")
  tab.press_in(css(".fetch-panel .cow-name", text: "Ymkje 73"), "enter")
  tab.press("escape")
  tab.press_in("Play", "escape")
  expect tab.is_focused("Play")
}

fn expect_clock_uncovered(tab: BrowserTab) {
  card = tab.bounding_box(css(".cow-card"))
  controls = tab.bounding_boxes(css(".clock, .controls button"))
  expect controls.size == 7 and controls.all(it => it.y >= 0.0 and not it.overlaps(card))
}

// Turns the wheel over the page, or over the card.
fn scroll(tab: BrowserTab, over: Str, pixels: F64) {
  tab.scroll_by(css(over), 0.0, pixels)
  wait(250ms)
}

fn is_in_card(tab: BrowserTab, target: Str) -> Bool {
  (card, part) = (tab.bounding_box(css(".cow-card")), tab.bounding_box(target))
  card.y <= part.y and part.y + part.height <= card.y + card.height
}

test "on a phone, a card leaves the clock and its buttons clear, and all of it can be reached" {
  set_time_limit(120s)
  (width, height) = each((844, 390), (667, 375), (320, 568))
  tab = open_tab("/")
  flag_cow(tab, 113, :mastitis)  // This puts a warning on the card, which makes it taller.
  tab.resize(width, height)
  expect tab.bounding_box(css("body")).y == 0.0
  expect_clock_uncovered(tab)
  scroll(tab, ".clock", 400.0)
  expect tab.bounding_box(css("body")).y == -400.0
  expect_clock_uncovered(tab)

  scroll(tab, ".cow-card", 400.0)
  expect tab.texts(css(".share-warning")) == ["The tank holds 13.3 L of her milk, from 04:13."]
  expect is_in_card(tab, css(".share-warning")) and is_in_card(tab, "Her milk")
  tab.click("Skip 30 min")
  expect tab.texts(css(".clock")) == ["05:30"]
  scroll(tab, ".cow-card", -400.0)
  expect is_in_card(tab, "Close")
  tab.click("Close")
  expect tab.count(css(".cow-card")) == 0
}

// The top bar wraps differently with the width, with a finger's larger buttons, and with the longer
// label that it has at noon. The widths include both sides of each change in the layout.
test "in the lowest window of any width, a card is inside it and clear of the clock" {
  set_time_limit(120s)
  tab = open_blank_tab()
  if each(false, true) { tab.add_touch_screen() }
  tab.visit("/")
  tab.set_frame_rate(4)
  flag_cow(tab, 113, :mastitis)  // This puts a warning on the card, which makes it taller.
  if each(false, true) {
    skip_half_hours(tab, 14)
    tab.click("Look around")
  }

  for width in [320, 345, 375, 430, 520, 600, 601, 666, 667, 800, 999, 1000, 1249, 1250, 1920] {
    height = if width < 667 { 568 } else { 375 }
    tab.resize(width, height)
    for pixels in [-9000.0, 40.0, 9000.0] {
      scroll(tab, ".clock", pixels)
      expect_clock_uncovered(tab)
    }

    card = tab.bounding_box(css(".cow-card"))
    expect card.height >= 100.0 and card.y + card.height <= F64(height)
    expect card.x >= 0.0 and card.x + card.width <= F64(width)
    expect not tab.overflows_horizontally(css(".cow-card"))
  }
}
