// What's wrong with the plan.
import icons { Icon }
import ../hand
import ../plan
import ../rules/remedies { Remedy }
import ../rules/warnings { Warning }
import ../wording

// Finding a remedy tries every move, which would be slow for each warning of a long list.
const warnings_with_remedies = 4

pub view WarningList() {
  <section class="warnings" aria-label="Warnings">
    <header class="panel-title">
      <h2>"Warnings"</h2>
      <span class="badge" class.danger={not plan.all_warnings.is_empty()}>
        "{plan.all_warnings.size}"
      </span>
    </header>
    if warnings.is_all_clear(plan.kitchen) {
      <p class="all-clear">
        <Icon name={icons.circle_check}/>"No dough waits too long, and no door opens too soon."
      </p>
    }
    <Unplaced/>
    <ul tabindex="-1">
      for i, warning in plan.all_warnings key i {
        <li>
          <h3><WarningIcon warning={warning}/>{wording.heading(warning)}</h3>
          <p>{wording.warning(warning, plan.kitchen.lesson)}</p>
          if i < warnings_with_remedies { <Remedies warning={warning}/> }
        </li>
      }
    </ul>
  </section>
}

// This isn't a warning, so it isn't counted as one, and has no remedy.
pub view Unplaced() {
  live count = plan.kitchen.bench.size

  if @count > 0 {
    <p class="unplaced">
      <Icon name={icons.circle_alert}/>"{@count.with_noun("tray has", "trays have")} no oven yet."
    </p>
  }
}

view Remedies(warning: Warning) {
  live offers = remedies.for_warning(plan.kitchen, warning)

  // The next warning's remedy slides under the pointer, so a double click's second half is ignored.
  fn accept(remedy: Remedy, click: PointerEvent) {
    if click.click_count > 1 { return }
    hand.let_go()
    plan.apply(remedy) catch _ { panic("a remedy is tried before it's offered") }
  }

  for i, remedy in @offers key i {
    <button class="small" on.click={accept(remedy, event)}>
      <Icon name={icons.corner_down_right}/>
      {wording.remedy(remedy, warning, plan.kitchen)}
    </button>
  }
}

pub view WarningIcon(warning: Warning) {
  <Icon
    name={match warning {
      :door(..) => icons.door_open
      :left_too_long(_) => icons.hourglass
      :after_closing(_) | :before_opening(_) => icons.clock
      :two_at_once(_) => icons.hand
    }}
  />
}
