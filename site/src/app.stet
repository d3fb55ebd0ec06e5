// A planner for a teaching kitchen, where many trays share a few ovens.
import widgets/dialog
import widgets/shortcuts
import widgets/tabs
import widgets/toasts
import widgets/tooltips
import ./hand
import ./plan
import ./rules/clock
import ./views/job_table { JobTable }
import ./views/open_dialog { OpenDialog }
import ./views/pastry { Pastry }
import ./views/planner { Planner }
import ./views/rehearsal { Rehearsal }
import ./views/setup_dialog { SetupDialog }
import ./views/slip_sheet { SlipSheet }
import ./views/toolbar { Toolbar }
import ./views/tray_editor { TrayEditor }
import ./views/tray_table { TrayTable }

table Screen | label: Str {
  plan       | "Plan"
  trays      | "Trays"
  rehearse   | "Rehearse"
  run_sheet  | "Run sheet"
  slips      | "Slips"
}

type Shortcut = undo | redo | let_go

const commands: List<shortcuts.Command<Shortcut>> = [
  shortcuts.Command { id: :undo, label: "Undo", keys: "mod+z" },
  shortcuts.Command { id: :redo, label: "Redo", keys: "mod+shift+z" },
  shortcuts.Command { id: :let_go, label: "Let go of the tray", keys: "escape" },
]

var screen = Screen.plan

fn show(chosen: Screen) {
  hand.let_go()
  @screen = chosen
}

fn run(shortcut: Shortcut) {
  match shortcut {
    :undo => plan.undo()
    :redo => plan.redo()
    :let_go => hand.let_go()
  }
}

view Page() {
  var listener = shortcuts.Listener()

  <div
    class="app"
    on.keydown={if @listener.press(event, commands) is some(shortcut) { run(shortcut) }}
  >
    <Masthead/>
    if plan.is_unreadable {
      <p class="alert warning" role="alert">
        "The plan that was saved in this browser couldn’t be read, so this is the example class."
      </p>
    }
    <main>
      <tabs.Panel id="screens">
        match @screen {
          :plan => <Planner/>
          :trays => <TrayTable/>
          :rehearse => <Rehearsal/>
          :run_sheet => <JobTable/>
          :slips => <SlipSheet/>
        }
      </tabs.Panel>
    </main>
    <TrayEditor/>
    <SetupDialog/>
    <OpenDialog/>
    <dialog.ConfirmDialog/>
    <toasts.ToastList/>
    <tooltips.Tooltips/>
  </div>
}

view Masthead() {
  live lesson = plan.kitchen.lesson

  <header class="masthead">
    <Pastry picture={:croissant} class="logo"/>
    <hgroup>
      <h1>"Oven Slots"</h1>
      <p>"{@lesson.title} · {clock.span(@lesson.opens, @lesson.closes)}"</p>
    </hgroup>
    <tabs.Tabs
      id="screens"
      class="screens"
      aria-label="Screens"
      items={Screen.all}
      selected={@screen}
      on.select={show(value)}
    >
      view label(item) { {item.label} }
    </tabs.Tabs>
    <Toolbar/>
  </header>
}
