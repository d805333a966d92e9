// The ranked list of cows to fetch, and warnings about those that fetching can't help.
import ../morning
import ../presses
import ../rules/fetch_list { Entry }
import ../rules/units { liters_text, span_text }
import ../simulation/waits { Wait }
import ./cow_card { CowName }
import ./wording { due_text, habit_text }

const most_shut_out_named = 6

pub view FetchPanel() {
  var shows_all = false

  live dairy = morning.barn.dairy
  live now = morning.barn.now
  live admitted = @dairy.cows.count(cow => @dairy.gate.admits(cow, @now))
  live shut_out = morning.barn.cows_shut_out()
  live listed = if @shows_all { morning.to_fetch } else { morning.short_list }
  live beyond_top = morning.to_fetch.size - morning.short_list.size

  <section id="fetch-panel" class="panel fetch-panel" tabindex="-1">
    <header>
      <h2>"Cows to fetch"</h2>
      <button
        class="small"
        disabled={morning.barn.is_over() or morning.barn.marked_cows().is_empty()}
        on.click={if presses.is_separate(event) { morning.fetch_round() }}
      >
        "Fetch a round"
      </button>
    </header>
    <p class="muted intro">
      "The gate would admit {@admitted.with_noun("cow", "cows")}, and most will come by themselves. "
      "The due times tell you who won't."
    </p>
    <ol id="fetch-list" tabindex="-1">
      for place, entry in @listed { <Row rank={place + 1} entry={entry}/> }
    </ol>
    if morning.to_fetch.is_empty() and @shut_out.is_empty() {
      <p class="note">"Nobody needs fetching. Time for koffie."</p>
    }
    if @beyond_top > 0 {
      <div class="more">
        if not @shows_all {
          <p class="muted note">"And {@beyond_top} more, less urgent."</p>
        }
        <button class="link" on.click={@shows_all = not @shows_all}>
          if @shows_all { "Show just the top six" } else { "Show the whole list" }
        </button>
      </div>
    }
    if not @shut_out.is_empty() {
      <p class="warning note">
        "Your gate settings shut out {@shut_out.size.with_noun("overdue cow", "overdue cows")}."
      </p>
      <WaitList place="shut-out" rows={@shut_out[..min(@shut_out.size, most_shut_out_named)]}/>
    }
    <LineWarning/>
  </section>
}

view LineWarning() {
  live long_waits = morning.barn.line.long_waits(morning.barn.now)

  if not @long_waits.is_empty() {
    <div class="line-warning">
      <p class="warning">
        "{@long_waits.size.with_noun("cow has", "cows have")} been in line for an hour or more."
        for id, robot in morning.barn.dairy.robots key id {
          if robot.job is :broken { " Robot {id + 1} is broken." }
        }
      </p>
      <WaitList place="line" rows={@long_waits}/>
    </div>
  }
}

view WaitList(place: Str, rows: [Wait]) {
  <ul id="waits-{place}" tabindex="-1">
    for wait in rows {
      <li><CowName id={wait.cow} place={place}/>" {span_text(wait.span)}"</li>
    }
  </ul>
}

view Row(rank: Int, entry: Entry) {
  live cow = morning.barn.dairy.cows[entry.cow]
  live animal = morning.barn.animals[entry.cow]
  live now = morning.barn.now

  <li>
    <span class="rank">{rank}</span>
    <div class="who">
      <CowName id={entry.cow} place="fetch"/>
      match entry.reason {
        :unfinished => <span class="badge danger">"Failed partway"</span>
        :overdue => <span class="badge warning">"Overdue"</span>
        :pushed_out => <span class="badge primary">"Pushed out"</span>
      }
      if @cow.flag is not none { <span class="badge flagged">"Flagged"</span> }
    </div>
    <small>
      "{liters_text(@cow.expected_yield(@now))} after {span_text(@cow.time_since_emptied(@now))}"
      " · comes {habit_text(@animal.usual_gap)}"
    </small>
    <div class="forecast">
      <span class="due">"Due {due_text(@animal.due_at(), @now)}"</span>
      if @animal.wont_come_soon(@now) { <strong class="not-soon">"Won't come soon"</strong> }
    </div>
    <button
      class="small"
      aria-label="Fetch {@cow.name}"
      disabled={not morning.barn.can_fetch(entry.cow)}
      on.click={if presses.is_separate(event) { morning.fetch(entry.cow) }}
    >
      "Fetch"
    </button>
  </li>
}
