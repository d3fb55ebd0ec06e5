// Changes to the whole plan.
import browser
import json
import widgets/dialog
import widgets/toasts
import ./example
import ./hand
import ./plan
import ./rules/kitchen { Kitchen, Lesson }
import ./views/setup_dialog

pub fn place_waiting() {
  hand.let_go()
  plan.place_waiting()
  report_placing()
}

pub fn plan_afresh() {
  hand.let_go()
  plan.plan_afresh()
  report_placing()
}

fn report_placing() {
  (left, warnings) = (plan.kitchen.bench.size, plan.all_warnings.size)
  if left > 0 {
    toasts.show(
      "No oven can take {left.with_noun("tray", "trays")}. Is there one with steam?",
      kind: :warning,
    )
  } else if warnings > 0 {
    announce_all_placed(
      "Every tray has an oven, with {warnings.with_noun("warning", "warnings")} to look at."
    )
  } else {
    announce_all_placed("Every tray has an oven, and there are no warnings.", kind: :success)
  }
}

// Only a toast that has a button can be taken back, which stopping this action does.
action announce_all_placed(text: Text, kind: toasts.Kind = :info) {
  restart if running

  _ = await toasts.show_with_button(text, "OK", kind: kind, duration: 5s)
}

task take_back_announcement {
  run while not plan.kitchen.bench.is_empty()

  announce_all_placed.stop()
}

pub fn empty_ovens() {
  hand.let_go()
  plan.empty_ovens()
}

// Undo doesn't outlast a reload, so this asks first.
fn may_start_over(question: Str) -> Bool {
  hand.let_go()
  detail = "It takes the place of “{plan.kitchen.lesson.title}”, so download that first to keep it."
  await dialog.confirm(question, detail: detail, accept: "Start over", is_destructive: true)
}

// The kitchen is likely to be the same one, so its ovens and its hours are kept.
pub action new_class() {
  skip if running

  if not await may_start_over("Start a new class?") { return }
  lesson = Lesson { ..plan.kitchen.lesson, title: "New class" }
  plan.replace_with(Kitchen(lesson, plan.kitchen.ovens.map(oven => oven.model)))
  setup_dialog.open()
}

pub action show_example() {
  skip if running

  if await may_start_over("Go back to the example class?") { plan.replace_with(example.class()) }
}

pub fn download() {
  Files.download(File([json.encode(plan.kitchen)], "{plan.kitchen.lesson.title}.json"))
}
