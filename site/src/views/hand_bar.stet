// The bar along the bottom of the window, for the tray that's been picked up.
import ../hand
import ../plan
import ../rules/clock
import ../rules/tray { Tray }
import ../wording
import ./pastry { Pastry }
import ./tray_editor

pub view HandBar(tray: Tray) {
  <section class="hand" aria-label="Tray in hand">
    <Pastry picture={tray.picture}/>
    <div class="about" role="status">
      <strong>"Choose a place for {tray.title()}"</strong>
      <small>
        "{wording.needs(tray.needs)} · ready {clock.span(tray.ready.from, tray.ready.until)}"
        if tray.needs.closed_minutes > 0 {
          " · door shut for {clock.length(tray.needs.closed_minutes)}"
        }
      </small>
    </div>
    <div class="buttons">
      <button on.click={tray_editor.open_for(tray)}>"Edit"</button>
      if plan.kitchen.spot_of(tray.id) is not none {
        <button on.click={hand.put_on_bench()}>"Back to the bench"</button>
      }
      <button class="ghost" on.click={hand.finish_with(tray.id)}>"Cancel"</button>
    </div>
  </section>
}
