fn brioche() -> TrayDraft { TrayDraft.of(Recipe.brioche.tray(1, "Ada", 600)) }

test "a tray that's opened and saved is unchanged" {
  saved = each(Recipe.all).tray(7, "Ada", each(0, 605, 1439))
  expect TrayDraft.of(saved).tray(7) == saved
  expect TrayDraft.of(saved).starts_at() == saved.starts_at()
}

test "any tray comes back from its form, with every step in order" (any_tray: Tray) {
  steps = List.filled_by(any_tray.steps.size, i => Step { ..any_tray.steps[i], name: "Step {i}" })
  saved = Tray { ..any_tray, student: "Ada", pastry: "buns", steps }
  expect TrayDraft.of(saved).tray(saved.id) == saved
  expect TrayDraft.of(saved).starts_at() == saved.starts_at()
}

test "each mistake names its field" {
  (wrong, field) = each(
    (TrayDraft { ..brioche(), student: "  " }, "student"),
    (TrayDraft { ..brioche(), coolest: 39 }, "coolest"),
    (TrayDraft { ..brioche(), hottest: 169 }, "hottest"),
    (TrayDraft { ..brioche(), minutes: 0 }, "minutes"),
    (TrayDraft { ..brioche(), closed_minutes: 29 }, "closed"),
    (TrayDraft { ..brioche(), ready_at: none }, "ready"),
    (TrayDraft { ..brioche(), keeps: 840 }, "keeps"),
    (
      TrayDraft { ..brioche(), steps: [StepDraft { id: 4, name: "Rest", minutes: none }] },
      "step-minutes-4",
    ),
    (TrayDraft { ..brioche(), steps: [StepDraft { id: 4, name: "", minutes: 5 }] }, "step-4"),
  )
  _ = wrong.tray(1) catch problem {
    expect problem.field == field
    return
  }

  panic("the mistake was accepted")
}

test "a step that's wholly blank is left out" {
  var form = brioche()
  _ = form.add_step()
  expect form.tray(1).steps.size == 4
}

test "no form makes the check panic" (form: TrayDraft) {
  _ = form.starts_at()
  _ = form.tray(1) catch _ { return }
}

test "following another recipe keeps the student and the time" {
  var form = brioche()
  form.follow(:macarons)
  expect form.tray(1) == Recipe.macarons.tray(1, "Ada", 600)
}
