// Each robot's state and controls, and a timeline of its morning on which to plan cleanings.
import ../morning
import ../presses
import ../rules/dairy { RobotId, robot_count }
import ../rules/job { Spell }
import ../rules/robot { Robot }
import ../rules/units { Time, clock_text, hour, liters_text, minute, span_text }
import ./wording { Activity, activity_of }
import ../simulation/times { end_time, tanker_time }

pub view RobotsPanel() {
  for robot in 0..robot_count { <RobotRow id={robot}/> }
  <p class="muted hint">
    "Press a + to plan a cleaning, and again to cancel it. A cleaning takes 25 minutes, a repair "
    "20, and the rinse after a flagged cow 5."
  </p>
}

view RobotRow(id: RobotId) {
  live robot = morning.barn.dairy.robots[id]
  live now = morning.barn.now
  live spells = @robot.spells(@now)

  <section class="robot" data-number={id + 1}>
    <header>
      <h3>"Robot {id + 1}"</h3>
      <p class="doing swatch job-{activity_of(@robot.job).name}">
        {describe(@robot, @now)}
        if @robot.is_cleaning_next(@now) { " · cleaning is next" }
        if @robot.would_rinse_if_stopped(@now) and not morning.barn.is_over() {
          " · stopping now means a rinse"
        }
      </p>
      <Buttons id={id}/>
    </header>
    <Timeline id={id} spells={@spells}/>
    <ul class="time-spent">
      for activity in Activity.all {
        spent = @spells.sum(it => if activity_of(it.job) == activity { it.to - it.from } else { 0 })
        if spent > 0 {
          <li class="swatch job-{activity.name}">"{activity.label} {span_text(spent)}"</li>
        }
      }
    </ul>
  </section>
}

fn describe(robot: Robot, now: Time) -> Text {
  left = "{((robot.ends_at() else now) - now).ceil_div(minute)} min left"
  match robot.job {
    :milking(session) => {
      name = morning.barn.dairy.cows[session.cow].name
      destination = if session.flag is none { "tank" } else { "drain" }
      "Milking {name}: {liters_text(session.amount_after(now - robot.since))} for the {destination}"
    }
    :washing(_) | :repairing => "{activity_of(robot.job).label}, {left}"
    :broken => "Broken until you repair it"
    :idle => "Waiting for a cow"
  }
}

view Buttons(id: RobotId) {
  live robot = morning.barn.dairy.robots[id]
  live now = morning.barn.now
  live is_over = morning.barn.is_over()
  live can_stop = @robot.can_stop_cleaning(@now)
  live cleaning_label = if @can_stop { "Stop cleaning" } else { "Clean now" }
  live is_broken = @robot.job is :broken
  live verb = if @is_broken { "Repair" } else { "Break" }

  // This is one button, so that it keeps the focus when a cleaning is stopped.
  <button
    class="small clean"
    aria-label="{@cleaning_label}, robot {id + 1}"
    disabled={@is_over or @robot.is_cleaning_next(@now)}
    on.click={
      if not presses.is_separate(event) { return }
      if @can_stop { morning.stop_cleaning(id) } else { morning.toggle_cleaning(id, @now) }
    }
  >
    {@cleaning_label}
  </button>
  <button
    class="small"
    class.primary={@is_broken}
    aria-label="{@verb} robot {id + 1}"
    disabled={@is_over}
    on.click={
      if not presses.is_separate(event) { return }
      if @is_broken { morning.repair_robot(id) } else { morning.break_robot(id) }
    }
  >
    {@verb}
  </button>
}

view Timeline(id: RobotId, spells: [Spell]) {
  live planned = morning.barn.dairy.robots[id].planned_cleanings

  <div class="timeline">
    <svg
      viewBox="{tanker_time} 0 {end_time - tanker_time} 1"
      preserveAspectRatio="none"
      aria-hidden="true"
    >
      for i, spell in spells key i {
        <rect
          class="job-{activity_of(spell.job).name}"
          x={spell.from}
          width={spell.to - spell.from}
          height="1"
        />
      }
    </svg>
    for slot in 0..(end_time - tanker_time) / (30 * minute) {
      time = tanker_time + slot * 30 * minute
      <div class="slot">
        <button
          class="plain"
          aria-label="Clean robot {id + 1} at {clock_text(time)}"
          aria-pressed={@planned.has(time)}
          data-tip="Cleaning at {clock_text(time)}"
          disabled={time <= morning.barn.now}
          on.click={if presses.is_separate(event) { morning.toggle_cleaning(id, time) }}
        >
          if @planned.has(time) { "✓" } else { "+" }
        </button>
        if time % hour == 0 { <small aria-hidden="true">{clock_text(time)}</small> }
      </div>
    }
  </div>
}
