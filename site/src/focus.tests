import test_tabs { BrowserTab, css, open_tab, role }
import ./helpers { clear_flag, flag_cow, skip_half_hours }

with test_tabs

test "closing a card gives the focus back to her name in the fetch list" {
  name = css(".fetch-panel .cow-name", text: "Ymkje 73")
  tab = open_tab("/")
  tab.press_in(name, "enter")
  expect tab.is_focused(css(".cow-card"))
  tab.press("escape")
  expect tab.is_focused(name)
  tab.press("tab")
  expect tab.is_focused("Fetch Ymkje 73")
}

fn close_card(tab: BrowserTab, by_escape: Bool) {
  if by_escape { tab.press("escape") } else { tab.press_in("Close", "enter") }
  expect tab.count(css(".cow-card")) == 0
}

// Tab finds the names, so this covers any list that's added later.
test "whichever name opens a card, Tab goes on from that name once it's closed" {
  set_time_limit(120s)
  by_escape = each(true, false)
  tab = open_tab("/")
  tab.click(each("Herd", "Milk log"))
  tab.click("Fetch Antje 38")
  skip_half_hours(tab, 1)

  tab.focus("Play")
  focused = css(".cow-name:focus")
  for name in tab.texts(css(".cow-name")) {
    tab.press("tab")
    while tab.count(focused) == 0 { tab.press("tab") }
    expect tab.texts(focused) == [name]
    tab.press("enter")
    expect tab.texts(css(".cow-card:focus h2")) == [name]
    close_card(tab, by_escape)
    expect tab.texts(focused) == [name]
  }
}

test "if the name that opened a card has gone, its list or table gets the focus" {
  set_time_limit(120s)
  (topic, holder, name) = each(
    ("Robots", ".fetch-panel ol", "Antje 38"),
    ("Robots", ".walks ul", "Ymkje 73"),
    ("Robots", ".news ul", "Mina 67"),
    ("Herd", ".data-table", "Antje 112"),
    ("Milk log", ".data-table", "Bertha 113"),
  )
  opener = css("{holder} .cow-name", text: name)
  tab = open_tab("/")
  tab.click(topic)
  tab.click("Fetch Ymkje 73")
  tab.press_in(opener, "enter")
  tab.press_in("Call off Ymkje 73", "enter")
  skip_half_hours(tab, 4)
  expect tab.count(opener) == 0
  close_card(tab, each(true, false))
  expect tab.is_focused(css(holder))
}

test "if the table has gone too, the panel that held it gets the focus" {
  tab = open_tab("/")
  tab.click("Herd")
  tab.press_in(css("tbody .cow-name", text: "Ymkje 73"), "enter")
  tab.click(each("Robots", "Milk log"))
  close_card(tab, each(true, false))
  expect tab.is_focused(role(:tabpanel))
}

test "a card that was opened from the map or the chart gives the focus to that picture" {
  (shape, picture) = each(
    (".cow[data-number='51']", ".map [aria-label='The barn']"),
    (".dot[data-tip='Neeltje 51']", ".gate-panel svg"),
  )
  tab = open_tab("/")
  tab.click("Gate settings")
  tab.click(css(".fetch-panel .cow-name", text: "Ymkje 73"))
  tab.click(css(shape))
  close_card(tab, each(true, false))
  expect tab.is_focused(css(picture))
}

test "Escape leaves the focus alone when no card is open" {
  tab = open_tab("/")
  tab.press_in(css(".fetch-panel .cow-name", text: "Ymkje 73"), "enter")
  tab.press("escape")
  tab.press_in("Play", "escape")
  expect tab.is_focused("Play")
}

test "closing a card gives the focus to her name in the warning, or to what's left round it" {
  tab = open_tab("/")
  for collar in [38, 113] { flag_cow(tab, collar, :antibiotics) }
  first_name = css(".tank-warning .cow-name:first-of-type")
  tab.press_in(first_name, "enter")
  tab.press("escape")
  expect tab.is_focused(first_name)

  for holder in [".tank-warning", "#totals"] {
    tab.press_in(first_name, "enter")
    clear_flag(tab)
    tab.press("escape")
    expect tab.is_focused(css(holder))
  }
}
