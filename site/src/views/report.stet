// The morning's goals, and the report at noon.
import icons { Icon }
import widgets/dialog
import ../morning
import ../rules/units { liters_text, span_text }
import ../simulation/goals { Goals, most_hours_on_foot, most_overdue }
import ../simulation/totals { Totals }
import ./tank_warning { TankWarning }

pub view GoalList() {
  live goals = Goals(morning.barn)
  live walks = @goals.good_walks + @goals.wasted_walks

  <ul class="goals">
    <Goal title="At most {most_overdue} cows overdue at noon" is_met={@goals.is_herd_milked()}>
      "{@goals.overdue} not milked out for 12 hours"
    </Goal>
    <Goal title="Clean both robots" is_met={@goals.are_robots_clean()}>
      "{@goals.robots_cleaned} of 2 cleaned"
    </Goal>
    <Goal title="Make two walks in three count" is_met={@goals.were_walks_wise()}>
      if @walks == 0 {
        "No cow fetched and milked yet"
      } else {
        "{@goals.good_walks} of {@walks} worth the walk"
      }
    </Goal>
    <Goal title="At most {most_hours_on_foot} hours on foot" is_met={@goals.were_walks_short()}>
      "You've been out for {span_text(@goals.on_foot)}"
    </Goal>
  </ul>
}

view Goal(title: Str, is_met: Bool, children: view()) {
  <li class.met={is_met}>
    <span class="mark" role="img" aria-label={if is_met { "Met" } else { "Not met" }}>
      <Icon name={if is_met { icons.circle_check } else { icons.circle_dashed }}/>
    </span>
    <div><strong>{title}</strong><small>children()</small></div>
  </li>
}

pub view NoonReport() {
  live yours = Totals(morning.barn)
  live in_bed = Totals.left_alone(morning.seed)

  <dialog.AlertDialog class="report" aria-label="Noon report" on.close={morning.show_report(false)}>
    <h2 tabindex="-1" autofocus>"It's noon. Eet smakelijk!"</h2>
    <TankWarning>
      view name(cow) {
        <strong class="name">{morning.barn.dairy.cows[cow].name}</strong>
      }
    </TankWarning>
    <GoalList/>
    <h3>"Next to a morning in bed"</h3>
    <dl>
      <Compared
        label="In the tank"
        yours={liters_text(@yours.in_tank)}
        in_bed={liters_text(@in_bed.in_tank)}
      />
      <Compared label="Milkings" yours="{@yours.milkings}" in_bed="{@in_bed.milkings}"/>
      <Compared label="Overdue" yours="{@yours.overdue}" in_bed="{@in_bed.overdue}"/>
      <Compared label="Pushed out" yours="{@yours.pushed_out}" in_bed="{@in_bed.pushed_out}"/>
    </dl>
    <p class="luck">"One change ripples through the whole line, so small differences are luck."</p>
    <footer>
      <button class="ghost" on.click={morning.show_report(false)}>"Look around"</button>
      <button on.click={morning.start_over(morning.seed)}>"Same herd again"</button>
      <button class="primary" on.click={morning.start_over(morning.seed + 1)}>"New herd"</button>
    </footer>
  </dialog.AlertDialog>
}

view Compared(label: Str, yours: Str, in_bed: Str) {
  <div>
    <dt>{label}</dt>
    <dd class="yours">{yours}</dd>
    <dd class="in-bed">"{in_bed} without you"</dd>
  </div>
}
