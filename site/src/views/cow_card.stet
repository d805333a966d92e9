// The card for the selected cow. It isn't modal, so she can be watched on the map while it's open.
import icons { Icon }
import ../morning
import ../presses
import ../rules/cow { CowId, Flag }
import ../rules/units { clock_text, liters_text, span_text }
import ./figures { CowFigure }
import ./tank_warning { ShareWarning }
import ./wording { due_text, habit_text, whereabouts }

// A cow's name, as a button that opens her card. `place` tells it from her other names on the page.
pub view CowName(id: CowId, place: Str) {
  button_id: HtmlName = "name-{id}-{place}"

  <button id={button_id} class="link cow-name" on.click={morning.open_card(id, button_id)}>
    {morning.barn.dairy.cows[id].name}
  </button>
}

pub view CowCard(id: CowId) {
  live cow = morning.barn.dairy.cows[id]
  live route = morning.barn.animals[id].route
  live decision = morning.barn.dairy.gate.decide(@cow, morning.barn.now)

  <aside class="panel cow-card" aria-label="Selected cow" tabindex="-1" autofocus>
    <header>
      <svg viewBox="-28 -17 56 34" aria-hidden="true">
        <CowFigure cow={id} is_flagged={@cow.flag is not none}/>
      </svg>
      <hgroup>
        <h2>{@cow.name}</h2>
        <p>
          "{@cow.temper.label} · {whereabouts(@route.to, @route.has_arrived(morning.barn.now))}"
        </p>
      </hgroup>
      <button class="ghost icon" aria-label="Close" on.click={morning.close_card()}>
        <Icon name={icons.x}/>
      </button>
    </header>
    <Facts id={id}/>
    <div class="remarks">
      <p class="decision" class.success={@decision.admits}>
        if @decision.admits { "The gate would admit her: " } else { "The gate would refuse her: " }
        "{@decision.label}."
      </p>
      <ShareWarning id={id}/>
    </div>
    <footer>
      <FlagPicker id={id}/>
      <button
        disabled={not morning.barn.can_fetch(id)}
        on.click={if presses.is_separate(event) { morning.fetch(id) }}
      >
        if morning.barn.farmer.is_fetching(id) { "Being fetched" } else { "Fetch her" }
      </button>
    </footer>
  </aside>
}

view Facts(id: CowId) {
  live cow = morning.barn.dairy.cows[id]
  live animal = morning.barn.animals[id]
  live now = morning.barn.now

  <dl>
    <dt>"Last milked out"</dt>
    <dd>"{clock_text(@cow.last_emptied())}, {span_text(@cow.time_since_emptied(@now))} ago"</dd>
    <dt>"Expected now"</dt>
    <dd>{liters_text(@cow.expected_yield(@now))}</dd>
    <dt>"Gives in a day"</dt>
    <dd>{liters_text(@cow.daily_yield)}</dd>
    <dt>"Comes by herself"</dt>
    <dd>{habit_text(@animal.usual_gap)}</dd>
    if @animal.is_roaming() {
      <dt>"Due"</dt>
      <dd class="due">{due_text(@animal.due_at(), @now)}</dd>
    }
  </dl>
}

view FlagPicker(id: CowId) {
  <select
    aria-label="Her milk"
    disabled={morning.barn.is_over()}
    value={morning.barn.dairy.cows[id].flag}
    on.change={
      if value is some(flag) { morning.set_flag(id, flag) } else { morning.ask_to_clear_flag(id) }
    }
  >
    <option value="">"Not flagged"</option>
    for flag in Flag.all {
      <option value={flag.name}>"Discard: {flag.label.lower_ascii()}"</option>
    }
  </select>
}
