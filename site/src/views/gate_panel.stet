// The gate's settings, and a chart of which cows they admit.
import ../morning
import ../rules/cow { CowId, herd_size }
import ../rules/gate { Gate }
import ../rules/units { Deciliters, Seconds, hour, liter }

// A cow who's beyond these is drawn at the chart's edge.
const most_hours = 20
const most_liters = 30

fn x_of(span: Seconds) -> F64 { 40.0 + 28.0 * F64(min(span, most_hours * hour)) / F64(hour) }

fn y_of(amount: Deciliters) -> F64 {
  250.0 - 8.0 * F64(min(amount, most_liters * liter)) / F64(liter)
}

pub view GatePanel() {
  <div class="gate-panel">
    <Settings/>
    <figure>
      <Chart/>
      <figcaption>
        <span class="swatch admitted">"Would be admitted"</span>
        <span class="swatch">"Would be refused"</span>
        <span class="swatch unfinished">"Failed partway, so always admitted"</span>
      </figcaption>
    </figure>
  </div>
}

view Settings() {
  live gate = morning.barn.dairy.gate

  <fieldset disabled={morning.barn.is_over()}>
    <label>
      <span>"Shortest wait" <output>"{@gate.shortest_wait_hours} h"</output></span>
      <input
        type="range"
        aria-label="Shortest wait"
        min="4"
        max="10"
        value={@gate.shortest_wait_hours}
        on.input={morning.set_gate(Gate { ..@gate, shortest_wait_hours: value })}
      />
      <small>"A cow has to wait this long after a full milking."</small>
    </label>
    <label>
      <span>"Least expected yield" <output>"{@gate.least_liters} L"</output></span>
      <input
        type="range"
        aria-label="Least expected yield"
        min="4"
        max="16"
        value={@gate.least_liters}
        on.input={morning.set_gate(Gate { ..@gate, least_liters: value })}
      />
      <small>"Set it low, and half-empty cows crowd the line."</small>
    </label>
    <label>
      <span>"Longest wait" <output>"{@gate.longest_wait_hours} h"</output></span>
      <input
        type="range"
        aria-label="Longest wait"
        min="10"
        max="16"
        value={@gate.longest_wait_hours}
        on.input={morning.set_gate(Gate { ..@gate, longest_wait_hours: value })}
      />
      <small>"After this, she's admitted however little she has."</small>
    </label>
  </fieldset>
}

view Chart() {
  <svg
    id="gate-chart"
    tabindex="-1"
    viewBox="0 0 620 292"
    role="img"
    aria-label="Each cow's expected yield, against the time since her last full milking"
  >
    <polygon class="open-region" points={open_region(morning.barn.dairy.gate)}/>
    for liters in 0..=most_liters by 10 {
      <path class="rule" d="M {x_of(0)} {y_of(liters * liter)} H {x_of(most_hours * hour)}"/>
      <text x="34" y={y_of(liters * liter) + 4.0} text-anchor="end">"{liters} L"</text>
    }
    for hours in 0..=most_hours by 4 {
      <text x={x_of(hours * hour)} y="268" text-anchor="middle">"{hours} h"</text>
    }
    <text x="46" y="26">"Expected yield"</text>
    <text x="594" y="243" text-anchor="end">"The gate opens in the green"</text>
    <text x="320" y="287" text-anchor="middle">"Time since her last full milking"</text>
    for cow in 0..herd_size { <Dot id={cow}/> }
  </svg>
}

fn open_region(gate: Gate) -> Text {
  (left, step) = (x_of(gate.shortest_wait_hours * hour), x_of(gate.longest_wait_hours * hour))
  (right, top) = (x_of(most_hours * hour), y_of(most_liters * liter))
  (least, bottom) = (y_of(gate.least_liters * liter), y_of(0))
  "{left},{top} {left},{least} {step},{least} {step},{bottom} {right},{bottom} {right},{top}"
}

view Dot(id: CowId) {
  live cow = morning.barn.dairy.cows[id]
  live now = morning.barn.now

  <circle
    class="dot"
    role="presentation"
    class.admitted={morning.barn.dairy.gate.admits(@cow, @now)}
    class.unfinished={@cow.is_unfinished()}
    class.selected={morning.selected == id}
    cx={x_of(@cow.time_since_emptied(@now))}
    cy={y_of(@cow.expected_yield(@now))}
    r="4.5"
    data-tip={@cow.name}
    on.click={morning.open_card(id, "gate-chart")}
  />
}
