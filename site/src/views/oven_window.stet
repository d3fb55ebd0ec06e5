// One oven at one minute of the rehearsal.
import icons { Icon }
import ../rules/clock
import ../rules/moment { Activity }
import ../rules/oven { Model }
import ../rules/timetable { Bake, Firing }
import ./pastry { Pastry }

const full_glow_celsius = 240.0
const pieces_on_a_tray = 4

pub view OvenWindow(model: Model, firings: [Firing], time: Int) {
  live now = moment.snapshot(firings, time)
  live glow = min(1.0, F64(@now.celsius else 0) / full_glow_celsius)

  <section
    class="stove"
    aria-label={model.name}
    class.open={@now.activity is :door_open(_)}
    class.spoiled={@now.activity is :door_open(some(_))}
  >
    <header>
      <h2>{model.name}</h2>
      if @now.has_steam {
        <span class="steam"><Icon name={icons.droplets}/>"Steam"</span>
      }
      <strong class="readout">
        if @now.celsius is some(celsius) { "{celsius}°" } else { "Off" }
      </strong>
    </header>
    <div class="glass" class.steaming={@now.has_steam}>
      <div class="glow" style.opacity={@glow}></div>
      for shelf in 0..model.shelves {
        <div class="rack">
          if @now.inside.last_where(bake => bake.shelf == shelf) is some(bake) {
            <Baking key={bake.tray.id} bake={bake} time={time}/>
          }
        </div>
      }
    </div>
    <p class="doing" class.keep-shut={@now.activity is :door_shut(_)}>{describe(@now.activity)}</p>
  </section>
}

// The pastries rise and brown as their time goes by.
view Baking(bake: Bake, time: Int) {
  live done = F64(time - bake.goes_in) / F64(bake.tray.needs.minutes)

  <span class="owner">
    <b>"{bake.tray.student} "</b><small>"{clock.length(bake.comes_out - time)} left"</small>
  </span>
  <span class="pieces" style.--done={@done}>
    for _ in 0..pieces_on_a_tray { <Pastry picture={bake.tray.picture} class="piece"/> }
  </span>
}

fn describe(activity: Activity) -> Text {
  match activity {
    :not_yet_on(until) => "Switch on at {clock.text(until)}"
    :changing(celsius, until) => "Ready at {celsius}° by {clock.text(until)}"
    :waiting(until) => "Waiting for dough until {clock.text(until)}"
    :door_open(none) => "Door open"
    :door_open(some(bake)) => "Door open too soon for {bake.tray.title()}"
    :door_shut(until) => "Keep the door shut until {clock.text(until)}"
    :baking => "Baking"
    :finished => "Nothing more to bake"
  }
}
