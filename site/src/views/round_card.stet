// One round, drawn as an oven seen through its door.
import icons { Icon }
import ../hand
import ../plan
import ../rules/clock
import ../rules/kitchen { Spot }
import ../rules/oven { Oven, Slot }
import ../rules/round { Loading }
import ../rules/timetable { Bake, Firing }
import ../wording
import ./target { Target }
import ./tray_card { TrayCard }

pub view RoundCard(oven_number: Size, oven: Oven, round: Size, firing: Firing) {
  live range = oven.rounds[round].shared_range()

  <article class="round" aria-label="Round {round + 1}">
    <header>
      <h3>"Round {round + 1}"</h3>
      <span class="when">{clock.span(firing.starts, firing.ends)}</span>
      if firing.has_steam {
        <span class="steam" role="img" aria-label="With steam" data-tip="With steam">
          <Icon name={icons.droplets}/>
        </span>
      }
      <strong class="readout">"{firing.celsius}°"</strong>
    </header>
    <ol class="cavity">
      for shelf in 0..oven.model.shelves {
        <li>
          if firing.bakes.first_where(bake => bake.shelf == shelf) is some(bake) {
            <TrayCard tray={bake.tray}><Stay bake={bake} firing={firing}/></TrayCard>
          } else if hand.held is some(tray) {
            <Target tray={tray} spot={Spot { oven: oven_number, slot: Slot { round, shelf } }}/>
          } else {
            <span class="vacant">"Shelf {shelf + 1}"</span>
          }
        </li>
      }
    </ol>
    <footer>
      <span class="range">"Good at {wording.range(@range.0, @range.1)}"</span>
      if firing.bakes.size > 1 {
        <select
          aria-label="Loading of {oven.model.name}, round {round + 1}"
          value={oven.rounds[round].loading}
          on.change={plan.set_loading(oven_number, round, value)}
        >
          for loading in Loading.all { <option value={loading.name}>{loading.label}</option> }
        </select>
      }
    </footer>
  </article>
}

// A tray's times, and a bar that sets them against the whole round's.
view Stay(bake: Bake, firing: Firing) {
  fn percent(minutes: Int) -> F64 { 100.0 * F64(minutes) / F64(firing.ends - firing.starts) }

  live left = percent(bake.goes_in - firing.starts)

  <span class="stay">
    <span class="times">"{clock.face(bake.goes_in)}–{clock.face(bake.comes_out)}"</span>
    <span class="track">
      <span
        class="baking"
        style.left="{@left}%"
        style.width="{percent(bake.tray.needs.minutes)}%"
      ></span>
      <span
        class="shut"
        style.left="{@left}%"
        style.width="{percent(bake.tray.needs.closed_minutes)}%"
      ></span>
    </span>
  </span>
}
