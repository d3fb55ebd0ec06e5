// A planner for a teaching kitchen, where many trays share a few ovens.
import icons { Icon }
import widgets/shortcuts
import widgets/toasts
import widgets/tooltips
import ./hand
import ./plan
import ./rules/clock
import ./views/bench { Bench }
import ./views/board { Board }
import ./views/hand_bar { HandBar }
import ./views/pastry { Pastry }
import ./views/tray_editor { TrayEditor }
import ./views/warning_list { WarningList }

type Shortcut = undo | redo | let_go

const commands: List<shortcuts.Command<Shortcut>> = [
  shortcuts.Command { id: :undo, label: "Undo", keys: "mod+z" },
  shortcuts.Command { id: :redo, label: "Redo", keys: "mod+shift+z" },
  shortcuts.Command { id: :let_go, label: "Let go of the tray", keys: "escape" },
]

fn run(shortcut: Shortcut) {
  match shortcut {
    :undo => plan.undo()
    :redo => plan.redo()
    :let_go => hand.let_go()
  }
}

view Page() {
  var listener = shortcuts.Listener()
  live lesson = plan.kitchen.lesson

  <div
    class="app"
    on.keydown={if @listener.press(event, commands) is some(shortcut) { run(shortcut) }}
  >
    <header class="masthead">
      <Pastry picture={:croissant} class="logo"/>
      <hgroup>
        <h1>"Oven Slots"</h1>
        <p>"{@lesson.title} · {clock.span(@lesson.opens, @lesson.closes)}"</p>
      </hgroup>
      <div class="tools">
        <button
          class="ghost icon"
          aria-label="Undo"
          data-tip="Undo"
          disabled={not plan.can_undo}
          on.click={run(:undo)}
        >
          <Icon name={icons.undo_2}/>
        </button>
        <button
          class="ghost icon"
          aria-label="Redo"
          data-tip="Redo"
          disabled={not plan.can_redo}
          on.click={run(:redo)}
        >
          <Icon name={icons.redo_2}/>
        </button>
        <button on.click={tray_editor.open_new()}><Icon name={icons.plus}/>"Add a tray"</button>
      </div>
    </header>
    if plan.is_unreadable {
      <p class="alert warning" role="alert">
        "The plan that was saved in this browser couldn’t be read, so this is the example class."
      </p>
    }
    <main class="planner">
      <aside><Bench/><WarningList/></aside>
      <Board/>
    </main>
    if hand.held is some(tray) { <HandBar tray={tray}/> }
    <TrayEditor/>
    <toasts.ToastList/>
    <tooltips.Tooltips/>
  </div>
}
