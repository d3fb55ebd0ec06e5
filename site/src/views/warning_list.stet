// What's wrong with the plan.
import icons { Icon }
import ../plan
import ../rules/warnings { Warning }
import ../wording

pub view WarningList() {
  <section class="warnings" aria-label="Warnings">
    <header class="panel-title">
      <h2>"Warnings"</h2>
      <span class="badge" class.danger={not plan.all_warnings.is_empty()}>
        "{plan.all_warnings.size}"
      </span>
    </header>
    if plan.all_warnings.is_empty() {
      <p class="all-clear">
        <Icon name={icons.circle_check}/>"No dough waits too long, and no door opens too soon."
      </p>
    }
    <ul tabindex="-1">
      for i, warning in plan.all_warnings key i {
        <li>
          <h3><WarningIcon warning={warning}/>{wording.heading(warning)}</h3>
          <p>{wording.warning(warning, plan.kitchen.lesson)}</p>
        </li>
      }
    </ul>
  </section>
}

pub view WarningIcon(warning: Warning) {
  <Icon
    name={match warning {
      :door(..) => icons.door_open
      :left_too_long(_) => icons.hourglass
      :after_closing(_) | :before_opening(_) => icons.clock
    }}
  />
}
