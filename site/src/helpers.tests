import test_tabs { BrowserTab, becomes_true, css }

pub fn skip_half_hours(tab: BrowserTab, count: Int) {
  for _ in 0..count { tab.click("Skip 30 min") }
}

pub fn play_to(tab: BrowserTab, time: Str) {
  tab.set_frame_rate(4)
  tab.click("120×")
  tab.click("Play")
  expect becomes_true(60s, () => tab.texts(css(".clock"))[0] == time)
  tab.click("Pause")
}

// Each round in "Your walks", as in "Round 1, Ymkje 73, Tetje 19".
pub fn rounds_shown(tab: BrowserTab) -> List<Text> {
  List.filled_by(
    tab.count(css(".round")),
    i => tab.texts(css(".round:nth-child({i + 1}) :is(h3, .cow-name)")).join(", "),
  )
}

pub fn press_cow(tab: BrowserTab, collar: Int) { tab.click(css(".cow[data-number='{collar}']")) }

pub fn clear_flag(tab: BrowserTab) {
  tab.type("Her milk", "Not flagged")
  tab.click("Clear the flag")
}

// Reads "1,234.5 L" as 12345.
pub fn deciliters_in(text: Str) -> Int {
  text.replace(",", "").replace(".", "").replace(" L", "").to_int() else panic("not an amount")
}
