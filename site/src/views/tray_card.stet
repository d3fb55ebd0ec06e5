// A tray, as it looks on a shelf or on the bench. Its children go at the end of the row.
import ../carry
import ../hand
import ../plan
import ../rules/tray { Tray }
import ../wording
import ./pastry { Pastry }
import ./warning_list { WarningIcon }

pub view TrayCard(tray: Tray, children: view()) {
  live trouble = plan.all_warnings.first_where(warning => warning.involves(tray.id))

  live is_held = hand.is_holding(tray.id)

  <button
    id="tray-{tray.id}"
    class="plain tray"
    class.troubled={@trouble is not none}
    aria-pressed={@is_held}
    on.pointerdown={carry.begin(tray.id, event)}
    on.click={if @is_held { hand.let_go() } else { hand.pick_up(tray.id) }}
  >
    <Pastry picture={tray.picture}/>
    <span class="who"><strong>{tray.student}</strong><small>{tray.pastry}</small></span>
    children()
    if @trouble is some(warning) {
      <span class="flag" role="img" aria-label={wording.heading(warning)}>
        <WarningIcon warning={warning}/>
      </span>
    }
  </button>
}
