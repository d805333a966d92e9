// Where cow_card.css puts a card, in windows of every size. These tests run in Chromium.
import test_tabs { BrowserTab, css, open_blank_tab, open_tab, wait }
import ../helpers { fetch_to_a_full_line, flag_cow, skip_half_hours }

with test_tabs

// The flag puts a warning on her card, and another by the totals.
test "at 1440 by 900, a card is below the map and the totals, and beside the list and the walks" {
  set_time_limit(120s)
  tab = open_tab("/")
  tab.resize(1440, 900)
  tab.click("Fetch a round")
  flag_cow(tab, 113, :mastitis)
  card = tab.bounding_box(css(".cow-card"))
  expect tab.count(css(".share-warning")) == 1 and card.y + card.height <= 900.0
  for above in [".map", "#totals"].map(it => tab.bounding_box(css(it))) {
    expect above.y + above.height <= card.y
  }

  for beside in [".fetch-panel", ".walks"].map(it => tab.bounding_box(css(it))) {
    expect card.x + card.width <= beside.x
  }
}

test "at 1440 by 900, her picture is clear of the flag's box, even with no due time" {
  set_time_limit(120s)
  tab = open_tab("/")
  tab.resize(1440, 900)
  fetch_to_a_full_line(tab)
  skip_half_hours(tab, 5)
  tab.click(css(".walks .cow-name", text: "Ymkje 73"))
  expect tab.count(css(".cow-card .due")) == 0
  picture = tab.bounding_box(css(".cow-card header > svg"))
  expect tab.bounding_box("Her milk").y - (picture.y + picture.height) >= 6.0
}

fn expect_clock_uncovered(tab: BrowserTab) {
  card = tab.bounding_box(css(".cow-card"))
  controls = tab.bounding_boxes(css(".clock, .controls button"))
  expect controls.size == 7 and controls.all(it => it.y >= 0.0 and not it.overlaps(card))
}

// Turns the wheel over the page, or over the card.
fn scroll(tab: BrowserTab, over: Str, pixels: F64) {
  tab.scroll_by(css(over), 0.0, pixels)
  wait(250ms)
}

fn is_in_card(tab: BrowserTab, target: Str) -> Bool {
  (card, part) = (tab.bounding_box(css(".cow-card")), tab.bounding_box(target))
  card.y <= part.y and part.y + part.height <= card.y + card.height
}

test "on a phone, a card leaves the clock and its buttons clear, and all of it can be reached" {
  set_time_limit(120s)
  (width, height) = each((844, 390), (667, 375), (320, 568))
  tab = open_tab("/")
  flag_cow(tab, 113, :mastitis)  // This puts a warning on the card, which makes it taller.
  tab.resize(width, height)
  expect tab.bounding_box(css("body")).y == 0.0
  expect_clock_uncovered(tab)
  scroll(tab, ".clock", 400.0)
  expect tab.bounding_box(css("body")).y == -400.0
  expect_clock_uncovered(tab)

  scroll(tab, ".cow-card", 400.0)
  expect tab.texts(css(".share-warning")) == ["The tank holds 13.3 L of her milk, from 04:13."]
  expect is_in_card(tab, css(".share-warning")) and is_in_card(tab, "Her milk")
  tab.click("Skip 30 min")
  expect tab.texts(css(".clock")) == ["05:30"]
  scroll(tab, ".cow-card", -400.0)
  expect is_in_card(tab, "Close")
  tab.click("Close")
  expect tab.count(css(".cow-card")) == 0
}

// The top bar wraps differently with the width, with a finger's larger buttons, and with the longer
// label that it has at noon. The widths include both sides of each change in the layout.
test "in the lowest window of any width, a card is inside it and clear of the clock" {
  set_time_limit(120s)
  tab = open_blank_tab()
  if each(false, true) { tab.add_touch_screen() }
  tab.visit("/")
  tab.set_frame_rate(4)
  flag_cow(tab, 113, :mastitis)  // This puts a warning on the card, which makes it taller.
  if each(false, true) {
    skip_half_hours(tab, 14)
    tab.click("Look around")
  }

  for width in [320, 345, 375, 430, 520, 600, 601, 666, 667, 800, 999, 1000, 1249, 1250, 1920] {
    height = if width < 667 { 568 } else { 375 }
    tab.resize(width, height)
    for pixels in [-9000.0, 40.0, 9000.0] {
      scroll(tab, ".clock", pixels)
      expect_clock_uncovered(tab)
    }

    card = tab.bounding_box(css(".cow-card"))
    expect card.height >= 100.0 and card.y + card.height <= F64(height)
    expect card.x >= 0.0 and card.x + card.width <= F64(width)
    expect not tab.overflows_horizontally(css(".cow-card"))
  }
}
