import test_tabs { css, open_tab }
import ../helpers { barn_after_half_hours, skip_half_hours }
import ../simulation/barn { Barn, start_time }

fn next_milked(barn: Barn, cow: Int) -> Int {
  milking = barn.dairy.tank.log.first_where(it => it.cow == cow and it.ended > start_time)
  milking?.ended else panic("she wasn't milked")
}

test "a walk is judged by how much later the cow comes if she's left" with test_tabs {
  (cow, name, verdict) =
    each((50, "Neeltje 51", "Worth the walk"), (37, "Antje 38", "Not worth it"))
  var fetched = barn_after_half_hours(0)
  fetched.fetch(cow)
  fetched.run_until(start_time + 3600)
  gain = next_milked(barn_after_half_hours(14), cow) - next_milked(fetched, cow)

  tab = open_tab("/")
  tab.click("Fetch {name}")
  skip_half_hours(tab, 2)
  expect tab.texts(css(".trips small")) == ["Milked {span_text(gain)} sooner"]
  expect tab.texts(css(".trips .badge")) == [verdict]
  expect tab.is_visible("{fetched.farmer.time_on_foot / 60} min on foot")
}
