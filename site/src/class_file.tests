import json
import ./rules/oven { Model }
import ./rules/samples { a_crowd, a_kitchen, a_tray, deck }
import ./rules/tray { Step, Tray }

// `reads_as` is what someone would take the name for on a slip.
table Name | text: Str | reads_as: Str {
  deck     | "Deck"    | "deck"
  shouted  | " DECK"   | "deck"
  rack     | "Rack"    | "rack"
  empty    | ""        | ""
  blank    | " "       | ""
}

test "a file opens just if everything in it has a name, and the ovens' names differ" {
  ovens = [each(Name.all), each(Name.all)]
  var others = [Name.rack; 4]
  others[each(0..4)] = each(Name.rack, Name.empty, Name.blank)
  [title, student, pastry, step] = others
  steps: List<Step> = [Step { name: step.text, minutes: 5 }]
  tray = Tray { ..a_tray(1), student: student.text, pastry: pastry.text, steps }
  var plan = a_kitchen([[tray]])
  if each(true, false) { plan.send_to_bench(1) }
  plan.lesson.title = title.text
  for number, name in ovens { plan.refit_oven(number, Model { ..deck, name: name.text }) }

  is_named = ovens.all(name => name.reads_as != "") and others.all(name => name.reads_as != "")
  if is_named and ovens[0].reads_as != ovens[1].reads_as {
    expect open(json.encode(plan)) == plan
  } else {
    expect open(json.encode(plan)) fails _
  }

  // A plan that the browser already has is never lost over a name.
  expect plan_file.read(json.encode(plan)) == plan
}

test "any class that's downloaded opens as it was" (seed: u32) {
  plan = a_crowd(seed, 20)
  expect open(json.encode(plan)) == plan
}

test "a free tray still opens once the lesson has become too short for it" {
  var plan = a_kitchen([], bench: [Tray { ..a_tray(1), is_free: true }])
  plan.lesson.closes = 490
  expect open(json.encode(plan)) == plan
}
