// The buttons that are on every screen.
import icons { Icon }
import widgets/floating
import widgets/menus
import ../commands
import ../plan
import ./open_dialog
import ./setup_dialog
import ./tray_editor

pub view Toolbar() {
  <div class="tools">
    <button
      class="ghost icon"
      aria-label="Undo"
      data-tip="Undo"
      disabled={not plan.can_undo}
      on.click={plan.undo()}
    >
      <Icon name={icons.undo_2}/>
    </button>
    <button
      class="ghost icon"
      aria-label="Redo"
      data-tip="Redo"
      disabled={not plan.can_redo}
      on.click={plan.redo()}
    >
      <Icon name={icons.redo_2}/>
    </button>
    <button class="add" aria-label="Add a tray" on.click={tray_editor.open_new()}>
      <Icon name={icons.plus}/><span class="wide-only">"Add a tray"</span>
    </button>
    <menus.Menu class="ghost icon" aria-label="More" placement={floating.Placement { align: :end }}>
      view label() { <Icon name={icons.ellipsis}/> }
      <menus.MenuItem on.click={setup_dialog.open()}>
        <Icon name={icons.settings_2}/>"Lesson and ovens"
      </menus.MenuItem>
      <menus.MenuItem on.click={commands.plan_afresh()}>
        <Icon name={icons.wand_sparkles}/>"Plan every tray afresh"
      </menus.MenuItem>
      <menus.MenuItem on.click={commands.empty_ovens()}>
        <Icon name={icons.eraser}/>"Empty the ovens"
      </menus.MenuItem>
      <hr/>
      <menus.MenuItem on.click={commands.download()}>
        <Icon name={icons.download}/>"Download this class"
      </menus.MenuItem>
      <menus.MenuItem on.click={open_dialog.open()}>
        <Icon name={icons.folder_open}/>"Open a class"
      </menus.MenuItem>
      <menus.MenuItem on.click={commands.new_class()}>
        <Icon name={icons.file_plus}/>"New class"
      </menus.MenuItem>
      <menus.MenuItem on.click={commands.show_example()}>
        <Icon name={icons.croissant}/>"Example class"
      </menus.MenuItem>
    </menus.Menu>
  </div>
}
