// The buttons that are on every screen.
import icons { Icon }
import ../plan
import ./tray_editor

pub view Toolbar() {
  <div class="tools">
    <button
      class="ghost icon"
      aria-label="Undo"
      data-tip="Undo"
      disabled={not plan.can_undo}
      on.click={plan.undo()}
    >
      <Icon name={icons.undo_2}/>
    </button>
    <button
      class="ghost icon"
      aria-label="Redo"
      data-tip="Redo"
      disabled={not plan.can_redo}
      on.click={plan.redo()}
    >
      <Icon name={icons.redo_2}/>
    </button>
    <button on.click={tray_editor.open_new()}><Icon name={icons.plus}/>"Add a tray"</button>
  </div>
}
