// The title, the clock, and the buttons that move it.
import icons { Icon }
import ../morning { Speed }
import ../rules/units { clock_text }

pub view TopBar() {
  live is_over = morning.barn.is_over()

  <header>
    <hgroup>
      <h1>"Milking Robot Morning"</h1>
      <p>"Hoeve De Leeuwerik, Friesland · 120 cows, two robots and you"</p>
    </hgroup>
    <div class="controls">
      <time class="clock">{clock_text(morning.barn.now)}</time>
      <button class="primary play" disabled={@is_over} on.click={morning.toggle_running()}>
        if morning.is_running and not @is_over {
          <Icon name={icons.pause}/>
          "Pause"
        } else {
          <Icon name={icons.play}/>
          "Play"
        }
      </button>
      <div class="segmented" role="group" aria-label="Speed">
        for speed in Speed.all {
          <button aria-pressed={speed == morning.speed} on.click={morning.set_speed(speed)}>
            "{speed.factor}×"
          </button>
        }
      </div>

      // This is one button, so that the report can give it the focus back after a skip to noon.
      <button on.click={if @is_over { morning.show_report(true) } else { morning.skip_ahead() }}>
        if @is_over { "See the report" } else { "Skip 30 min" }
      </button>
      <button
        class="ghost icon"
        aria-label="Start over"
        data-tip="Start over"
        on.click={morning.ask_to_start_over()}
      >
        <Icon name={icons.rotate_ccw}/>
      </button>
    </div>
  </header>
}
