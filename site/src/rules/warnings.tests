import ./samples { a_kitchen, a_tray, gist }

fn summary(kitchen: Kitchen) -> List<Text> { in_kitchen(kitchen).map(gist) }

test "a removal disturbs a tray up to the last minute of its closed-door time" {
  choux = a_tray(1, minutes: 35, closed: 25)
  expect summary(a_kitchen([[choux, a_tray(2, minutes: 24)]])) == ["removal of 2 disturbs 1"]
  expect summary(a_kitchen([[choux, a_tray(2, minutes: 25)]])).is_empty()
}

test "a later loading disturbs a tray, and going in together doesn't" {
  var kitchen = a_kitchen([[a_tray(1, closed: 15), a_tray(2, closed: 15, ready: 601)]])
  expect summary(kitchen).is_empty()
  kitchen.set_loading(0, 0, :as_ready)
  expect summary(kitchen) == ["loading of 2 disturbs 1"]
}

test "a tray that's shut in to the end isn't disturbed by itself or by the next round" {
  expect summary(a_kitchen([[a_tray(1, closed: 20)], [a_tray(2, closed: 20)]])).is_empty()
}

test "a turn disturbs a tray up to the last minute of its closed-door time" {
  (minutes, is_too_soon) = each((1, false), (2, true), (19, true), (20, false))
  turned = a_tray(2, minutes: minutes, turn_halfway: true)
  found = summary(a_kitchen([[a_tray(1, closed: 10), turned]]))
  expect found.has("turn of 2 disturbs 1") == is_too_soon
}

test "a turn never disturbs its own tray" {
  turned = a_tray(1, closed: each(0..21), turn_halfway: true)
  expect summary(a_kitchen([[turned]])).is_empty()
  expect summary(a_kitchen([], bench: [turned])).is_empty()
}

test "a turn that waits for its own tray disturbs one that's shut in for longer" {
  (closed, expected) = each<(Int, List<Text>)>((15, []), (16, ["turn of 1 disturbs 2"]))
  turned = a_tray(1, closed: 15, turn_halfway: true)
  expect summary(a_kitchen([[turned, a_tray(2, closed: closed)]])) == expected
}

test "a turn doesn't disturb a tray in the minute that it goes in" {
  (ready, expected) = each<(Int, List<Text>)>((610, []), (609, ["turn of 1 disturbs 2"]))
  var kitchen = a_kitchen([[a_tray(1, turn_halfway: true), a_tray(2, closed: 5, ready: ready)]])
  kitchen.set_loading(0, 0, :as_ready)
  expect summary(kitchen) == expected
}

test "dough is late from the minute after its window" {
  expect summary(a_kitchen([[a_tray(1)], [a_tray(2, keeps: 20)]])).is_empty()
  expect summary(a_kitchen([[a_tray(1)], [a_tray(2, keeps: 19)]])) == ["2 is late"]
}

test "the lesson's hours are kept at both ends" {
  expect summary(a_kitchen([[a_tray(1, ready: 540)], [a_tray(2, ready: 760)]])).is_empty()
  expect summary(a_kitchen([[a_tray(2, ready: 761)]], bench: [a_tray(1, ready: 539)]))
    == ["2 overruns", "1 starts early"]
}

test "a dough that's begun the day before is too early only if a step that morning is" {
  (ready, minutes, is_early) = each<(Int, List<Int>, Bool)>(
    (540, [15, 720, 60], false),
    (539, [15, 720, 60], true),
    (540, [15, 541], false),
    (540, [15, 540], true),
    (59, [15, 45], true),
    (44, [15, 45], false),
  )
  steps = minutes.map(length => Step { name: "Step", minutes: length })
  kitchen = a_kitchen([], bench: [Tray { ..a_tray(1, ready: ready), steps }])
  expect summary(kitchen) == if is_early { ["1 starts early"] } else { [] }
}
