// The dialog for adding a tray or changing one.
import browser
import icons { Icon }
import widgets/dialog
import widgets/toasts
import ../draft { TrayDraft }
import ../forms { Problem }
import ../hand
import ../plan
import ../recipes { Recipe }
import ../rules/clock
import ../rules/round { Refusal }
import ../rules/tray { Picture, Steam, Tray }
import ../wording
import ./pastry { Pastry }
import ./step_list { StepList }

var is_open = false

// This is none for a new tray.
var original: Tray? = none
var form = TrayDraft {}
var problem: Problem? = none
var form_element: HTMLFormElement? = none

// The last tray that was added while the form stayed open.
var added: Tray? = none

live edited_id = draft.edited_id(plan.kitchen, @original)
live edited_start = draft.edited_start(plan.kitchen, @original)

pub fn open_new() { open(none, TrayDraft {}) }

pub fn open_for(tray: Tray) { open(copy tray, TrayDraft.of(tray)) }

fn open(take tray: Tray?, fields: TrayDraft) {
  hand.let_go()
  (@is_open, @original, @form, @problem, @added) = (true, tray, fields, none, none)
}

// Returns none if the form has a mistake.
fn save() -> (Tray, Refusal?)? {
  saved = plan.save(@form, @original) catch found {
    Window.focus(found.field)
    @problem = found
    return none
  }

  @problem = none
  saved
}

fn save_and_close() {
  is_new = @edited_id is none
  (tray, lost_place) = save() else return
  @is_open = false
  if lost_place is some(refusal) {
    toasts.show(
      "Moved to the bench. {wording.refusal(refusal, tray)}",
      kind: :warning,
      duration: 10s,
    )
  } else if is_new {
    toasts.show(wording.added(tray), kind: :success)
  }
}

// Several students often make the same thing, so all but the name is kept.
fn save_and_go_on() {
  // The draft can't tell "1h" from a blank, and the browser checks by itself only on a submit.
  fields = @form_element else panic("the button is in the form")
  if not fields.report_validity() { return }
  (tray, _) = save() else return
  (@original, @form.student, @added) = (none, "", tray)
  Window.focus("student")
}

fn delete(id: Int) {
  plan.remove(id)
  @is_open = false
  toasts.show("The tray is deleted. Undo brings it back.")
}

pub view TrayEditor() {
  live title = if @edited_id is none { "Add a tray" } else { "Edit the tray" }

  if @is_open {
    <dialog.AlertDialog class="editor" aria-label={@title} on.close={@is_open = false}>
      <form
        on.mount={@form_element = element}
        on.submit={save_and_close()}
        on.input={@problem = none}
      >
        <h2>{@title}</h2>
        if @original is not none and @edited_id is none {
          <p class="alert warning" role="alert">
            "Another tab has changed or deleted this tray, so saving will add this one as a new tray."
          </p>
        }
        if @edited_id is none { <RecipeBook/> }
        <div class="halves">
          <div class="half"><Who/><InTheOven/></div>
          <div class="half"><Readiness/><StepList form={edit @form}/></div>
        </div>
        <Footer/>
      </form>
    </dialog.AlertDialog>
  }
}

view RecipeBook() {
  <div class="recipes" role="group" aria-label="Start from a recipe">
    for recipe in Recipe.all {
      <button
        type="button"
        class="plain recipe"
        aria-pressed={@form.pastry == recipe.pastry}
        on.click={
          @form.follow(recipe)
          @problem = none
        }
      >
        <Pastry picture={recipe.picture}/>
        {recipe.pastry}
      </button>
    }
  </div>
}

view Who() {
  <fieldset>
    <legend>"The tray"</legend>
    <label class="whole">
      "Student" <input id="student" autofocus autocomplete="off" value={edit @form.student}/>
    </label>
    if @edited_id is none {
      <small class="whole added success" role="status">
        // The key has it said afresh, even for a second tray of the same name.
        if @added is some(tray) { <span key={tray.id}>{wording.added(tray)}</span> }
      </small>
    }
    <label>"Pastry" <input id="pastry" value={edit @form.pastry}/></label>
    <label>
      "Picture"
      <select value={edit @form.picture}>
        for picture in Picture.all { <option value={picture.name}>{picture.label}</option> }
      </select>
    </label>
  </fieldset>
}

view InTheOven() {
  <fieldset>
    <legend>"In the oven"</legend>
    <label>"Lowest °C" <input id="coolest" inputmode="numeric" value={edit @form.coolest}/></label>
    <label>"Highest °C" <input id="hottest" inputmode="numeric" value={edit @form.hottest}/></label>
    <label>
      "Bakes for (min)" <input id="minutes" inputmode="numeric" value={edit @form.minutes}/>
    </label>
    <label>
      "Door shut for first (min)"
      <input id="closed" inputmode="numeric" value={edit @form.closed_minutes}/>
    </label>
    <label class="whole">
      "Steam"
      <select value={edit @form.steam}>
        for steam in Steam.all { <option value={steam.name}>{steam.label}</option> }
      </select>
    </label>
    <label class="whole">
      <input type="checkbox" checked={edit @form.turn_halfway}/>"Turn halfway"
    </label>
    if @form.turn_halfway and @form.is_shut_throughout() {
      <small class="whole not-turned muted" role="status">
        "The door stays shut for the whole bake, so this tray isn’t turned."
      </small>
    }
  </fieldset>
}

view Readiness() {
  <fieldset>
    <legend>"Ready window"</legend>
    <label>
      "Dough is ready at"
      <input id="ready" type="time" aria-describedby="ready-hint" value={edit @form.ready_at}/>
    </label>
    <label>
      "Can then wait (min)" <input id="keeps" inputmode="numeric" value={edit @form.keeps}/>
    </label>
    <small id="ready-hint" class="whole muted">
      "Leave the time blank, and the page chooses it when it places the tray."
    </small>
  </fieldset>
}

view Footer() {
  <footer>
    if @problem is some(found) {
      <p class="outcome danger" role="alert">{found.message}</p>
    } else if @form.starts_at(plan.kitchen.lesson, kept_start: @edited_start) is some(time) {
      <p class="outcome"><Icon name={icons.alarm_clock}/>"Start mixing at {clock.text(time)}"</p>
    }
    if @edited_id is some(id) {
      <button type="button" class="ghost danger" on.click={delete(id)}>"Delete"</button>
    }
    <button type="button" class="ghost" on.click={@is_open = false}>"Cancel"</button>
    if @edited_id is none {
      <button type="button" on.click={save_and_go_on()}>"Save and add another"</button>
    }
    <button class="primary">"Save"</button>
  </footer>
}
