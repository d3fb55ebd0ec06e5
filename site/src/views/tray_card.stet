// A tray, as it looks on a shelf or on the bench. Its children go at the end of the row.
import ../rules/tray { Tray }
import ./pastry { Pastry }

pub view TrayCard(tray: Tray, children: view()) {
  <div class="tray">
    <Pastry picture={tray.picture}/>
    <span class="who"><strong>{tray.student}</strong><small>{tray.pastry}</small></span>
    children()
  </div>
}
