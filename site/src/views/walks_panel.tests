import test_tabs { becomes_true, css, open_tab }
import ../helpers {
  fetch_to_a_full_line, play_to, press_cow, press_each, rounds_shown, skip_half_hours,
}
import ../simulation/barn { Barn }
import ../simulation/barn_helpers { barn_after_half_hours, cow_wearing, first_morning }
import ../simulation/times { start_time }

fn next_milked(barn: Barn, cow: Int) -> Int {
  hers = barn.dairy.tank.log.filter(it => it.cow == cow and it.ended > start_time)
  hers.first_where(it => it.is_complete)?.ended else panic("she wasn't milked out")
}

test "a walk is judged by how much later the cow comes if she's left" with test_tabs {
  (cow, name, verdict) = each(
    (cow_wearing(73), "Ymkje 73", "Worth the walk"),
    (cow_wearing(38), "Antje 38", "Not worth it"),
  )
  var fetched = first_morning()
  fetched.fetch(cow)
  fetched.run_until(start_time + 3600)
  gain = next_milked(barn_after_half_hours(14), cow) - next_milked(fetched, cow)

  tab = open_tab("/")
  tab.click("Fetch {name}")
  skip_half_hours(tab, 2)
  expect tab.texts(css(".walks small")) == ["Milked {span_text(gain)} sooner"]
  expect tab.texts(css(".walks .badge")) == [verdict]
  expect tab.is_visible("{fetched.farmer.time_on_foot / 60} min on foot")
}

test "a walk that ends at a shut gate is wasted" with test_tabs {
  tab = open_tab("/")
  tab.set_frame_rate(4)
  tab.click("Fetch Trijntje 108")
  tab.click("Gate settings")
  tab.type("Least expected yield", "16")
  tab.type("Longest wait", "16")
  tab.click("120×")
  tab.click("Play")
  expect becomes_true(10s, () => tab.texts(css(".walks small")) == ["Going to the gate with you"])
  tab.click("Pause")
  skip_half_hours(tab, 1)
  expect tab.texts(css(".walks small")) == ["The gate refused her"]
  expect tab.texts(css(".walks .badge")) == ["Not worth it"]
  expect tab.is_visible("0 of 1 worth the walk")
}

test "a walk whose milking fails isn't counted, even once another has her milked" with test_tabs {
  tab = open_tab("/")
  tab.click("Fetch Neeltje 51")  // She kicks the cups off at 05:18.
  skip_half_hours(tab, 1)
  expect tab.texts(css(".walks small")) == ["Her milking failed, so this walk isn't counted"]
  expect tab.count(css(".walks .badge")) == 0 and tab.is_visible("No cow fetched and milked yet")

  tab.click("Fetch Neeltje 51")
  skip_half_hours(tab, 2)
  expect tab.texts(css(".walks .badge")) == ["Worth the walk"]
  expect tab.is_visible("1 of 1 worth the walk")
}

test "the rarer outcomes of a walk have their own words" {
  walk = Walk { cow: 7, asked_at: 0, milked_if_left: none, stage: :delivered }
  expect describe(walk, :not_milked_yet, true) == "Not milked by noon"
  expect describe(walk, :set_off_by_herself, false) == "She set off before you got there"
  expect describe(walk, :sooner_by(each(-600, 0)), false) == "Milked no sooner"
  expect describe(walk, :sooner_by_over(34_500), false) == "Milked over 9 h 35 sooner"
}

test "the walks are grouped by round, newest first, and numbered as they stand" with test_tabs {
  first = ["Neeltje 51", "Ymkje 73", "Tetje 19", "Bertha 39"]
  tab = open_tab("/")
  press_each(tab, first.map(name => "Fetch {name}"))
  tab.press_in("Fetch Boukje 96", "enter")
  expect rounds_shown(tab) == ["Round 2, Boukje 96", "Round 1, {first.join(", ")}"]
  play_to(tab, "05:02")
  press_each(tab, first.map(name => "Call off {name}"))
  expect rounds_shown(tab) == ["Round 1, Boukje 96"]
  tab.press_in("Call off Boukje 96", "enter")
  expect rounds_shown(tab).is_empty() and tab.is_visible("1 min on foot")
}

test "a cow who waits at a full line says so, and the next round waits for her" with test_tabs {
  tab = open_tab("/")
  fetch_to_a_full_line(tab)
  skip_half_hours(tab, 5)
  expect rounds_shown(tab)
    == ["Round 2, Boukje 96", "Round 1, Ymkje 73, Tetje 19, Bertha 39, Trijntje 108"]
  states = tab.texts(css(".walks small"))
  expect states[..2] == ["Waiting for you", "At the gate, waiting for a place in line"]
  expect states[2..].all(state => state == "Through the gate")
}

test "a place that's freed goes to the next cow, and each cow is judged by herself" with test_tabs {
  first = "Round 1, Ymkje 73, Tetje 19, Bertha 39, Trijntje 108"
  tab = open_tab("/")
  press_each(tab, ["Fetch a round", "Call off Neeltje 51", "Fetch Trijntje 108", "Fetch Boukje 96"])
  expect rounds_shown(tab) == ["Round 2, Boukje 96", first]
  tab.click("Call off Boukje 96")
  expect rounds_shown(tab) == [first]
  skip_half_hours(tab, 3)
  expect tab.count(css(".walks .badge.success")) == 4 and tab.is_visible("4 of 4 worth the walk")
  expect tab.texts(css(".on-foot")) == ["24 min on foot"]
}

test "partway through a round, only a cow who's still lying can be called off" with test_tabs {
  (states, on_her_way) = (css(".walks small"), "On her way to the gate")
  tab = open_tab("/")
  tab.click("Fetch a round")
  play_to(tab, "05:15")
  expect tab.texts(states) == ["Waiting for you", on_her_way, "Through the gate", on_her_way]
  expect tab.count(css(".walks li > button")) == 1
  tab.click("Call off Neeltje 51")
  tab.click("Fetch Trijntje 108")
  expect rounds_shown(tab) == ["Round 2, Trijntje 108", "Round 1, Ymkje 73, Tetje 19, Bertha 39"]
}

test "the gate checks each cow of a round, and one that it refuses is due anew" with test_tabs {
  tab = open_tab("/")
  tab.click("Fetch a round")
  tab.click("Gate settings")
  tab.type("Least expected yield", "16")
  tab.type("Longest wait", "16")
  skip_half_hours(tab, 1)
  expect tab.texts(css(".walks ol li", showing: "The gate refused her"))
    == ["Tetje 19 The gate refused her Not worth it"]
  press_cow(tab, 19)
  expect tab.texts(css(".cow-card .due")) == ["at 07:06"]
}

test "of five cows who are never milked, just the one who set off by herself counts"
    with test_tabs {
  rows = css(".walks ol li")
  marijke = "Marijke 13 She set off before you got there Not worth it"
  others = ["Neeltje 51", "Ymkje 73", "Tetje 19", "Bertha 39"]
  tab = open_tab("/")
  press_each(tab, ["Break robot 1", "Break robot 2", "Fetch a round", "Fetch Marijke 13"])
  skip_half_hours(tab, 1)
  expect tab.texts(rows)[0] == marijke and tab.is_visible("0 of 1 worth the walk")
  skip_half_hours(tab, 13)
  tab.click("Look around")
  expect tab.texts(rows) == [marijke] + others.map(name => "{name} Not milked by noon")
  expect tab.is_visible("0 of 1 worth the walk")
}

test "a gain that supposes a repair says so, even after the real one" with test_tabs {
  row = css(".walks ol li")
  repair_line = "Judged as if robot 1 had been repaired when you asked."
  tab = open_tab("/")
  tab.click("Break robot 1")
  skip_half_hours(tab, 2)
  tab.click("Fetch Antje 112")
  expect tab.texts(row) == ["Antje 112 Waiting for you Call off"]
  skip_half_hours(tab, 1)
  expect tab.texts(row) == ["Antje 112 Milked 1 h 29 sooner {repair_line} Not worth it"]
  press_each(tab, ["Repair robot 1", "Skip 30 min"])
  expect tab.texts(row) == ["Antje 112 Milked 1 h 29 sooner {repair_line} Not worth it"]
}

test "the supposed repairs are of the robots that were still broken on asking" with test_tabs {
  (break_1, break_2, fetch) = ("Break robot 1", "Break robot 2", "Fetch Ymkje 73")
  (buttons, gain, robots): (List<Text>, Str, Str?) = each(
    ([break_1, break_2, "Repair robot 2", fetch], "5 h 06", some("robot 1")),
    ([break_1, break_2, fetch, "Repair robot 1", "Repair robot 2"], "5 h 06", some("both robots")),
    ([break_1, break_2, "Repair robot 1", fetch], "5 h 06", some("robot 2")),
    ([break_1, break_2, "Repair robot 1", "Repair robot 2", fetch], "5 h 06", none),
    ([fetch, break_1], "5 h 07", none),
  )
  tab = open_tab("/")
  press_each(tab, buttons)
  skip_half_hours(tab, 2)
  var expected: List<Text> = ["Milked {gain} sooner"]
  if robots is some(named) {
    expected.push("Judged as if {named} had been repaired when you asked.")
  }

  expect tab.texts(css(".walks small")) == expected
}

test "each cow has the supposed repairs from when she was last asked for" with test_tabs {
  tab = open_tab("/")
  press_each(tab, ["Fetch Tetje 19", "Break robot 2", "Fetch Ymkje 73", "Fetch Bertha 39"])
  press_each(tab, ["Repair robot 2", "Call off Bertha 39", "Fetch Bertha 39"])
  skip_half_hours(tab, 3)
  expect tab.count(css(".walks .badge.success")) == 3
  expect tab.texts(css(".walks ol li:has(.supposed-repairs) .cow-name")) == ["Ymkje 73"]
}

test "a row has supposed repairs just when it says how much sooner she was milked" (
  verdict: Verdict,
) {
  walk = Walk { cow: 7, asked_at: 0, milked_if_left: none, stage: :delivered }
  with_repair = Walk { ..walk, supposed_repairs: [1] }
  expect describe_supposed_repairs(walk, verdict) is none
  expect (describe_supposed_repairs(with_repair, verdict) is not none)
    == describe(with_repair, verdict, true).ends_with(" sooner")
}

// This is the example in README.md.
test "the first round has three cows who are worth the walk, and one who kicks" with test_tabs {
  tab = open_tab("/")
  tab.click("Fetch a round")
  skip_half_hours(tab, 2)
  expect tab.texts(css(".walks ol li")) == [
    "Neeltje 51 Her milking failed, so this walk isn't counted",
    "Ymkje 73 Milked 4 h 59 sooner Worth the walk",
    "Tetje 19 Milked 4 h 52 sooner Worth the walk",
    "Bertha 39 Milked 5 h 09 sooner Worth the walk",
  ]
  expect tab.is_visible("3 of 3 worth the walk") and tab.is_visible("20 min on foot")
  expect tab.texts(css(".totals dd"))[0] == "260.7 L"
}
