// The ranked list of cows to fetch, and warnings about those that fetching can't help.
import ../morning
import ../rules/fetch_list { Entry }
import ../rules/units { liters_text, span_text }
import ../simulation/waits { Wait }
import ./cow_card { CowName }
import ./wording { habit_text }

const most_shut_out_named = 6

pub view FetchPanel() {
  live dairy = morning.barn.dairy
  live now = morning.barn.now
  live admitted = @dairy.cows.count(cow => @dairy.gate.admits(cow, @now))
  live shut_out = morning.barn.cows_shut_out()
  live unnamed = morning.to_fetch.size - morning.short_list.size

  <section id="fetch-panel" class="panel fetch-panel" tabindex="-1">
    <h2>"Cows to fetch"</h2>
    <p class="muted intro">
      "The gate would admit {@admitted.with_noun("cow", "cows")}, and most will come by themselves. "
      "A cow's habit is your best clue to who won't."
    </p>
    <ol id="fetch-list" tabindex="-1">
      for place, entry in morning.short_list { <Row rank={place + 1} entry={entry}/> }
    </ol>
    if morning.to_fetch.is_empty() and @shut_out.is_empty() {
      <p class="note">"Nobody needs fetching. Time for koffie."</p>
    }
    if @unnamed > 0 {
      <p class="muted note">"And {@unnamed} more, less urgent."</p>
    }
    if not @shut_out.is_empty() {
      <p class="warning note">
        "Your gate settings shut out {@shut_out.size.with_noun("overdue cow", "overdue cows")}."
      </p>
      <WaitList place="shut-out" rows={@shut_out[..min(@shut_out.size, most_shut_out_named)]}/>
    }
    <LineWarning/>
  </section>
}

view LineWarning() {
  live long_waits = morning.barn.line.long_waits(morning.barn.now)

  if not @long_waits.is_empty() {
    <div class="line-warning">
      <p class="warning">
        "{@long_waits.size.with_noun("cow has", "cows have")} been in line for an hour or more."
        for id, robot in morning.barn.dairy.robots key id {
          if robot.job is :broken { " Robot {id + 1} is broken." }
        }
      </p>
      <WaitList place="line" rows={@long_waits}/>
    </div>
  }
}

view WaitList(place: Str, rows: [Wait]) {
  <ul id="waits-{place}" tabindex="-1">
    for wait in rows {
      <li><CowName id={wait.cow} place={place}/>" {span_text(wait.span)}"</li>
    }
  </ul>
}

view Row(rank: Int, entry: Entry) {
  live cow = morning.barn.dairy.cows[entry.cow]
  live animal = morning.barn.animals[entry.cow]
  live now = morning.barn.now

  <li>
    <span class="rank">{rank}</span>
    <div>
      <CowName id={entry.cow} place="fetch"/>
      match entry.reason {
        :unfinished => <span class="badge danger">"Failed partway"</span>
        :overdue => <span class="badge warning">"Overdue"</span>
        :pushed_out => <span class="badge primary">"Pushed out"</span>
      }
    </div>
    <small>
      "{liters_text(@cow.expected_yield(@now))} after {span_text(@cow.time_since_emptied(@now))}"
      " · comes {habit_text(@animal.usual_gap)}"
    </small>
    <button
      class="small"
      aria-label="Fetch {@cow.name}"
      disabled={not morning.barn.can_fetch(entry.cow)}
      on.click={morning.fetch(entry.cow)}
    >
      "Fetch"
    </button>
  </li>
}
