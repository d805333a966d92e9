import ../morning
import ../rules/units { liters_text }
import ../simulation/totals { Totals }
import ./cow_card { CowName }
import ./tank_warning { TankWarning }

pub view TotalsStrip() {
  live totals = Totals(morning.barn)

  <section id="totals" class="panel slim" aria-label="Totals" tabindex="-1">
    <dl class="totals">
      <div><dt>"In the tank"</dt><dd>{liters_text(@totals.in_tank)}</dd></div>
      <div><dt>"Discarded"</dt><dd>{liters_text(@totals.discarded)}</dd></div>
      <div><dt>"Milkings"</dt><dd>{@totals.milkings}</dd></div>
      <div><dt>"Failed partway"</dt><dd>{@totals.failed}</dd></div>
      <div><dt>"Pushed out"</dt><dd>{@totals.pushed_out}</dd></div>
      <div><dt>"Overdue (12 h)"</dt><dd>{@totals.overdue}</dd></div>
    </dl>
    <TankWarning id="tank-warning" role="alert" tabindex="-1">
      view name(cow) { <CowName id={cow} place="tank"/> }
    </TankWarning>
  </section>
}
