import ../recipes { Recipe }
import ./samples { a_tray }

test "the steps run back from the moment that the dough is ready" {
  expect timed_steps(a_tray(1, ready: 600)).map(timed => (timed.starts, timed.step.name))
    == [(540, "Mix"), (555, "Prove")]
}

test "a tray with no steps starts when it's ready" {
  expect for_class([Tray { ..a_tray(1), steps: [] }]).map(slip => slip.starts) == [600]
}

test "a student with two trays gets one slip, which starts with the longer preparation" {
  quick = Tray { ..a_tray(1, ready: 600), student: "zoë" }
  slow = Tray {
    ..a_tray(2, ready: 660),
    student: "Zoë",
    steps: [Step { name: "Chill", minutes: 720 }],
  }

  slips = for_class([a_tray(3), quick, slow])
  expect slips.map(slip => (slip.student, slip.starts)) == [("Zoë", -60), ("Student 3", 540)]
  expect slips[0].trays.map(tray => tray.id) == [2, 1]
}

test "a student's trays share a slip whatever they are, and an accent makes another student" {
  baguettes = Recipe.baguettes.tray(1, "Zoë", 660)
  eclairs = Recipe.eclairs.tray(2, each("Zoë", " ZOË ", "Zoe\u{308}"), 600)
  slips = for_class([eclairs, Recipe.baguettes.tray(3, "Zoe", 670), baguettes])
  expect slips.map(slip => (slip.student, slip.starts, slip.trays.map(tray => tray.id)))
    == [("Zoë", 525, [1, 2]), ("Zoe", 535, [3])]
}

expect for_class([]).is_empty()
