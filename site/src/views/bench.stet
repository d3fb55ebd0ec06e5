// The trays that have no oven yet, with the first to be ready first.
import icons { Icon }
import ../carry
import ../commands
import ../plan
import ../rules/clock
import ../wording
import ./tray_card { TrayCard }

pub view Bench() {
  live waiting = plan.kitchen.waiting()
  live last_out = plan.firings.flatten().map(firing => firing.ends).max()

  <section
    id="bench"
    class="bench"
    class.aimed={carry.aimed_at == :bench}
    aria-label="Bench"
    tabindex="-1"
  >
    <header class="panel-title">
      <h2>"On the bench"</h2><span class="badge">"{@waiting.size}"</span>
    </header>
    <p class="hint">
      if plan.kitchen.trays().is_empty() {
        "There are no trays yet. Add one for each bake."
      } else if @waiting.is_empty() and @last_out is some(time) {
        "Every tray has an oven, and the last comes out at {clock.text(time)}."
      } else {
        "Click or drag a tray to see where it fits."
      }
    </p>
    if not @waiting.is_empty() {
      <button class="primary" on.click={commands.place_waiting()}>
        <Icon name={icons.wand_sparkles}/>"Place them for me"
      </button>
    }
    <ul>
      for tray in @waiting {
        <li>
          <TrayCard tray={tray}>
            <span class="wants">
              <span>"Ready {clock.span(tray.ready.from, tray.ready.until)}"</span>
              <span>{wording.needs(tray.needs)}</span>
            </span>
          </TrayCard>
        </li>
      }
    </ul>
  </section>
}
