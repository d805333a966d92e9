// The farmer's rounds, newest first, and whether each cow turned out to be worth the walk.
import ../morning
import ../presses
import ../rules/cow { CowId }
import ../rules/units { span_text }
import ../simulation/barn { Verdict, verdict_of }
import ../simulation/round { Walk }
import ./cow_card { CowName }

pub view WalksPanel() {
  live farmer = morning.barn.farmer

  <section class="panel walks">
    <header>
      <h2>"Your walks"</h2>
      <span class="muted on-foot">"{span_text(@farmer.time_on_foot)} on foot"</span>
    </header>
    if @farmer.rounds.is_empty() {
      <p class="muted">
        "Pick a cow to fetch, and press Play. Once she's milked, you'll learn how much later she "
        "would have come by herself. Two hours makes it worth the walk."
      </p>
    }
    <ul id="walks" tabindex="-1">
      for index, round in reverse @farmer.rounds key index {
        <li class="round">
          <h3>"Round {index + 1}"</h3>
          <ol>
            for walk in round.walks key (walk.cow, walk.asked_at) { <Row walk={walk}/> }
          </ol>
        </li>
      }
    </ul>
  </section>
}

view Row(walk: Walk) {
  live name = morning.barn.dairy.cows[walk.cow].name
  live verdict = verdict_of(walk, morning.barn.dairy.tank.log)
  live is_over = morning.barn.is_over()

  <li>
    <div>
      <CowName id={walk.cow} place="walk-{walk.asked_at}"/>
      <small>{describe(walk, @verdict, @is_over)}</small>
      if describe_supposed_repairs(walk, @verdict) is some(line) {
        <small class="supposed-repairs">{line}</small>
      }
    </div>
    if walk.stage is :finding and not @is_over {
      <button
        class="small ghost"
        aria-label="Call off {@name}"
        on.click={if presses.is_separate(event) { morning.call_off(walk.cow) }}
      >
        "Call off"
      </button>
    } else if @verdict.was_worth_it() {
      <span class="badge success">"Worth the walk"</span>
    } else if @verdict.was_wasted() {
      <span class="badge">"Not worth it"</span>
    }
  </li>
}

fn describe(walk: Walk, verdict: Verdict, is_over: Bool) -> Text {
  match verdict {
    :not_milked_yet if is_over => "Not milked by noon"
    :not_milked_yet if walk.stage is :finding => "Waiting for you"
    :not_milked_yet if walk.stage is :bringing => describe_way(walk.cow)
    :not_milked_yet => "Through the gate"
    :refused => "The gate refused her"
    :set_off_by_herself => "She set off before you got there"
    :milking_failed => "Her milking failed, so this walk isn't counted"
    :sooner_by(gain) if gain <= 0 => "Milked no sooner"
    :sooner_by(gain) => "Milked {span_text(gain)} sooner"
    :sooner_by_over(gain) => "Milked over {span_text(gain)} sooner"
  }
}

// Only a gain rests on the copy of the morning, and so on the repairs that were supposed in it.
fn describe_supposed_repairs(walk: Walk, verdict: Verdict) -> Text? {
  if verdict is not :sooner_by(_) | :sooner_by_over(_) { return none }
  robots = match walk.supposed_repairs {
    [] => return none
    [robot] => "robot {robot + 1}"
    else => "both robots"
  }

  "Judged as if {robots} had been repaired when you asked."
}

fn describe_way(cow: CowId) -> Text {
  if morning.barn.animals[cow].route.has_arrived(morning.barn.now) {
    "At the gate, waiting for a place in line"
  } else if morning.barn.farmer.route.to is :gate {
    "Going to the gate with you"
  } else {
    "On her way to the gate"
  }
}
