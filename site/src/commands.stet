// Changes to the whole plan. Each empties the hand first, and says how it went.
import widgets/toasts
import ./hand
import ./plan

pub fn place_waiting() {
  hand.let_go()
  plan.place_waiting()
  report_placing()
}

pub fn plan_afresh() {
  hand.let_go()
  plan.plan_afresh()
  report_placing()
}

fn report_placing() {
  (left, warnings) = (plan.kitchen.bench.size, plan.all_warnings.size)
  if left > 0 {
    toasts.show(
      "No oven can take {left.with_noun("tray", "trays")}. Is there one with steam?",
      kind: :warning,
    )
  } else if warnings > 0 {
    toasts.show(
      "Every tray has an oven, with {warnings.with_noun("warning", "warnings")} to look at."
    )
  } else {
    toasts.show("Every tray has an oven, and there are no warnings.", kind: :success)
  }
}

pub fn empty_ovens() {
  hand.let_go()
  plan.empty_ovens()
}
