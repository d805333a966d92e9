// What the tests of the page share.
import test_tabs { BrowserTab, becomes_true, css }
import ./rules/cow { Flag }

pub fn skip_half_hours(tab: BrowserTab, count: Int) {
  for _ in 0..count { tab.click("Skip 30 min") }
}

pub fn play_to(tab: BrowserTab, time: Str) {
  tab.set_frame_rate(4)
  tab.click("120×")
  tab.click("Play")
  expect becomes_true(60s, () => tab.texts(css(".clock"))[0] == time)
  tab.click("Pause")
}

pub fn confirm_start_over(tab: BrowserTab) {
  tab.click("Start over")
  tab.click("Back to 05:00")
}

// This uses the keyboard, since quick clicks in one place would be taken for a double click.
pub fn press_each(tab: BrowserTab, buttons: [Text]) {
  for button in buttons { tab.press_in(button, "enter") }
}

// Breaks both robots, and fetches five cows at 06:30. The line fills before Ymkje 73 gets to the
// gate, so she waits there, and Boukje 96's round never begins.
pub fn fetch_to_a_full_line(tab: BrowserTab) {
  press_each(tab, ["Break robot 1", "Break robot 2"])
  skip_half_hours(tab, 3)
  tab.click("Show the whole list")
  names = ["Ymkje 73", "Tetje 19", "Bertha 39", "Trijntje 108", "Boukje 96"]
  press_each(tab, names.map(name => "Fetch {name}"))
}

// Each round in "Your walks", as in "Round 1, Ymkje 73, Tetje 19".
pub fn rounds_shown(tab: BrowserTab) -> List<Text> {
  List.filled_by(
    tab.count(css(".round")),
    i => tab.texts(css(".round:nth-child({i + 1}) :is(h3, .cow-name)")).join(", "),
  )
}

pub fn press_cow(tab: BrowserTab, collar: Int) { tab.click(css(".cow[data-number='{collar}']")) }

pub fn flag_cow(tab: BrowserTab, collar: Int, flag: Flag) {
  press_cow(tab, collar)
  pick_flag(tab, flag)
}

// This and clear_flag are for the cow whose card is open.
pub fn pick_flag(tab: BrowserTab, flag: Flag) { tab.type("Her milk", "Discard: {flag.name}") }

pub fn clear_flag(tab: BrowserTab) {
  tab.type("Her milk", "Not flagged")
  tab.click("Clear the flag")
}

// Reads "1,234.5 L" as 12345.
pub fn deciliters_in(text: Str) -> Int {
  text.replace(",", "").replace(".", "").replace(" L", "").to_int() else panic("not an amount")
}
