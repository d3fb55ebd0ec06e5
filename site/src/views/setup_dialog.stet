// The dialog for the lesson's hours and the ovens.
import icons { Icon }
import widgets/dialog
import widgets/toasts
import ../forms { Problem }
import ../hand
import ../plan
import ../setup { OvenDraft, SetupDraft }

var is_open = false

pub fn open() {
  hand.let_go()
  @is_open = true
}

pub view SetupDialog() {
  if @is_open {
    <dialog.AlertDialog class="setup" aria-label="Lesson and ovens" on.close={@is_open = false}>
      <SetupForm/>
    </dialog.AlertDialog>
  }
}

view SetupForm() {
  var form = SetupDraft.of(plan.kitchen)
  var problem: Problem? = none

  fn save() {
    changed = @form.applied_to(plan.kitchen) catch found {
      Window.focus(found.field)
      @problem = found
      return
    }

    benched = changed.bench.size - plan.kitchen.bench.size
    plan.replace_with(changed)
    @is_open = false
    if benched > 0 {
      toasts.show("{benched.with_noun("tray", "trays")} went back to the bench.")
    }
  }

  fn add_oven() {
    id = @form.add_oven()
    Window.focus("name-{id}")
  }

  <form on.submit={save()} on.input={@problem = none}>
    <h2>"Lesson and ovens"</h2>
    <div class="lesson">
      <label>"Class" <input id="title" value={edit @form.title}/></label>
      <label>"Starts" <input id="opens" type="time" value={edit @form.opens}/></label>
      <label>"Ends" <input id="closes" type="time" value={edit @form.closes}/></label>
    </div>
    for i, oven in @form.ovens {
      <OvenFields
        oven={edit @form.ovens[i]}
        number={i + 1}
        is_only={@form.ovens.size == 1}
        on.remove={@form.ovens.retain(other => other.id != oven.id)}
      />
    }
    if @problem is some(found) { <p class="danger" role="alert">{found.message}</p> }
    <footer>
      <button type="button" class="ghost add" on.click={add_oven()}>
        <Icon name={icons.plus}/>"Add an oven"
      </button>
      <button type="button" class="ghost" on.click={@is_open = false}>"Cancel"</button>
      <button class="primary">"Save"</button>
    </footer>
  </form>
}

view OvenFields(edit oven: OvenDraft, number: Int, is_only: Bool, on.remove) {
  <div class="oven" role="group" aria-label="Oven {number}">
    <label class="name">
      "Oven {number}" <input id="name-{@oven.id}" value={edit @oven.name}/>
    </label>
    <label>
      "Shelves" <input id="shelves-{@oven.id}" inputmode="numeric" value={edit @oven.shelves}/>
    </label>
    <label>
      "Heats °C/min" <input id="heats-{@oven.id}" inputmode="numeric" value={edit @oven.heats}/>
    </label>
    <label>
      "Cools °C/min" <input id="cools-{@oven.id}" inputmode="numeric" value={edit @oven.cools}/>
    </label>
    <label class="steam">
      <input type="checkbox" role="switch" checked={edit @oven.has_steam}/>"Steam"
    </label>
    <button
      type="button"
      class="ghost icon"
      aria-label="Remove oven {number}"
      disabled={is_only}
      on.click={on.remove()}
    >
      <Icon name={icons.trash_2}/>
    </button>
  </div>
}
