import ../morning
import ../rules/units { liters_text }
import ../simulation/totals { Totals }

pub view TotalsStrip() {
  live totals = Totals(morning.barn)

  <dl class="totals panel slim">
    <div><dt>"In the tank"</dt><dd>{liters_text(@totals.in_tank)}</dd></div>
    <div><dt>"Discarded"</dt><dd>{liters_text(@totals.discarded)}</dd></div>
    <div><dt>"Milkings"</dt><dd>{@totals.milkings}</dd></div>
    <div><dt>"Failed partway"</dt><dd>{@totals.failed}</dd></div>
    <div><dt>"Pushed out"</dt><dd>{@totals.pushed_out}</dd></div>
    <div><dt>"Overdue (12 h)"</dt><dd>{@totals.overdue}</dd></div>
  </dl>
}
