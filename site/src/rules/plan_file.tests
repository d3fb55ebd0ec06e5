import ./samples { a_crowd, a_kitchen, a_tray }

fn small_plan() -> Kitchen {
  a_kitchen([[a_tray(1, steam: :needed), a_tray(2, coolest: 195)]], bench: [a_tray(3)])
}

expect read(json.encode(small_plan())) == small_plan()

test "any class reads back as it was saved" (seed: u32, title: Text) {
  var plan = a_crowd(seed, 20)
  plan.lesson.title = title
  expect read(json.encode(plan)) == plan
}

test "a plan that was edited to break a rule isn't read" {
  (sound, broken) = each(
    (`"coolest":195,"hottest":200`, `"coolest":201,"hottest":210`),
    (`"either"`, `"dry"`),
    (`"shelf":1`, `"shelf":0`),
    (`"shelf":1`, `"shelf":3`),
    (`"has_steam":true`, `"has_steam":false`),
    (`"closed_minutes":0`, `"closed_minutes":21`),
    (`"id":3`, `"id":1`),
    (`"id":2`, `"id":1`),
    (`"id":3`, `"id":9223372036854775807`),
  )
  text = json.encode(small_plan())
  expect text.contains(sound)
  expect read(text.replace(sound, broken)) is none
}

test "a tray that's added after the highest id leaves a plan that can still be read" {
  var plan =
    read(json.encode(a_kitchen([[a_tray(0)]], bench: [a_tray(4294967295)]))) else panic("unread")
  plan.save(a_tray(plan.unused_id()))
  expect plan.trays().size == 3
  expect read(json.encode(plan)) == plan
}
