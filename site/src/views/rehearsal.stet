// Plays the lesson through, so that the instructor can watch the plan before trusting it.
import icons { Icon }
import ../plan
import ../rules/clock
import ../rules/moment { Axis }
import ../rules/timetable
import ./oven_window { OvenWindow }
import ./timeline { Timeline }
import ./warning_list { Unplaced }

// The lesson runs at about six of its minutes a second.
const pace = 160ms

pub view Rehearsal() {
  <div class="reminder"><Unplaced/></div>
  if Axis.around(plan.firings.flatten()) is some(axis) {
    <Player axis={axis}/>
  } else {
    <p class="empty">"There’s nothing to rehearse until a tray has an oven."</p>
  }
}

view Player(axis: Axis) {
  var chosen = moment.busiest_time(timetable.bakes_in(plan.firings.flatten())) else axis.from
  var is_playing = false

  // An undo can shrink the axis while the player is showing.
  live time = @chosen.clamp(axis.from, axis.until)

  task play {
    run while @is_playing

    if @time == axis.until { @chosen = axis.from }
    while @time < axis.until {
      await sleep(pace)
      @chosen = @time + 1
    }

    @is_playing = false
  }

  fn go_to(minute: Int) { (@chosen, @is_playing) = (minute, false) }

  <div class="windows">
    for number, oven in plan.kitchen.ovens key number {
      <OvenWindow model={oven.model} firings={plan.firings[number]} time={@time}/>
    }
  </div>
  <section class="player" aria-label="Timeline">
    <div class="controls">
      <button
        class="primary icon"
        aria-label={if @is_playing { "Pause" } else { "Play" }}
        on.click={@is_playing = not @is_playing}
      >
        <Icon name={if @is_playing { icons.pause } else { icons.play }}/>
      </button>
      <strong class="now">{clock.face(@time)}</strong>
      <input
        type="range"
        aria-label="Time"
        aria-valuetext={clock.text(@time)}
        min={axis.from}
        max={axis.until}
        value={@time}
        on.input={go_to(value)}
      />
    </div>
    <Timeline axis={axis} time={@time}/>
  </section>
}
