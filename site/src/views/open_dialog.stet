// The dialog for opening a class that was downloaded earlier.
import uploads
import widgets/dialog
import widgets/toasts
import ../class_file
import ../hand
import ../plan

var is_open = false
var problem: Text? = none

pub fn open() {
  hand.let_go()
  (@is_open, @problem) = (true, none)
}

action load(files: List<File>) {
  restart if running

  text = await Files.read_text(files.first() else return)
  if not @is_open { return }
  opened = class_file.open(text else "") catch refused {
    @problem = refused.message
    return
  }

  plan.replace_with(opened)
  @is_open = false
  toasts.show("Opened “{opened.lesson.title}”.", kind: :success)
}

pub view OpenDialog() {
  if @is_open {
    <dialog.Dialog aria-label="Open a class" on.close={@is_open = false}>
      <div class="stack">
        <h2>"Open a class"</h2>
        <p>
          "It takes the place of “{plan.kitchen.lesson.title}”, so download that first to keep it."
        </p>
        <uploads.DropZone class="empty" on.files={load(value)}>
          <p>"Drop a downloaded class here, or"</p>
          <uploads.FileButton accept=".json" multiple={false} on.files={load(value)}>
            "Choose a file"
          </uploads.FileButton>
        </uploads.DropZone>
        if @problem is some(message) { <p class="danger" role="alert">{message}</p> }
        <button on.click={@is_open = false}>"Cancel"</button>
      </div>
    </dialog.Dialog>
  }
}
