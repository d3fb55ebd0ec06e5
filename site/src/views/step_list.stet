// The preparation steps in a tray's form, which can be added, removed and put in order.
import icons { Icon }
import extra/sortable { Sortable }
import ../draft { TrayDraft }
import ../rules/tray { StepKind }

pub view StepList(edit form: TrayDraft) {
  fn add() {
    id = @form.add_step()
    Window.focus("step-{id}")
  }

  <fieldset>
    <legend>"Preparation, in order"</legend>
    <Sortable
      items={@form.steps}
      id={step => step.id}
      name={step => step.name}
      label="Steps"
      by_handle_only
      on.move={value.apply(edit @form.steps, step => step.id)}
    >
      view row(step) {
        if @form.steps.find_where(other => other.id == step.id) is some(i) {
          <div class="step">
            <input
              id="step-{step.id}"
              aria-label="Step {i + 1}"
              placeholder="What to do"
              value={edit @form.steps[i].name}
            />
            <input
              id="step-minutes-{step.id}"
              aria-label="Minutes for step {i + 1}"
              inputmode="numeric"
              value={edit @form.steps[i].minutes}
            />
            <small>"min"</small>
            <select aria-label="Kind of step {i + 1}" value={edit @form.steps[i].kind}>
              for kind in StepKind.all { <option value={kind.name}>{kind.label}</option> }
            </select>
            <button
              type="button"
              class="ghost icon small"
              aria-label="Remove step {i + 1}"
              on.click={@form.steps.retain(other => other.id != step.id)}
            >
              <Icon name={icons.x}/>
            </button>
          </div>
        }
      }
    </Sortable>
    <button type="button" class="ghost small" on.click={add()}>
      <Icon name={icons.plus}/>"Add a step"
    </button>
  </fieldset>
}
