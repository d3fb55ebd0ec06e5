const morning = Lesson { title: "Test", opens: 480, closes: 750 }

fn brioche() -> TrayDraft { TrayDraft.of(Recipe.brioche.tray(1, "Ada", 600)) }

test "a tray that's opened and saved is unchanged" {
  saved = each(Recipe.all).tray(7, "Ada", each(0, 605, 1439))
  expect TrayDraft.of(saved).tray(7, morning) == saved
  expect TrayDraft.of(saved).starts_at(morning) == saved.starts_at()
}

test "any fixed tray comes back from its form, with every step in order" (any_tray: Tray) {
  steps = List.filled_by(any_tray.steps.size, i => Step { ..any_tray.steps[i], name: "Step {i}" })
  saved = Tray { ..any_tray, student: "Ada", pastry: "buns", steps, is_free: false }
  expect TrayDraft.of(saved).tray(saved.id, morning) == saved
  expect TrayDraft.of(saved).starts_at(morning) == saved.starts_at()
}

test "each mistake names its field" {
  (wrong, field) = each(
    (TrayDraft { ..brioche(), student: "  " }, "student"),
    (TrayDraft { ..brioche(), coolest: 39 }, "coolest"),
    (TrayDraft { ..brioche(), hottest: 169 }, "hottest"),
    (TrayDraft { ..brioche(), minutes: 0 }, "minutes"),
    (TrayDraft { ..brioche(), closed_minutes: 29 }, "closed"),
    (TrayDraft { ..brioche(), ready_at: none, minutes: 121 }, "ready"),
    (TrayDraft { ..brioche(), keeps: 840 }, "keeps"),
    (
      TrayDraft { ..brioche(), steps: [StepDraft { id: 4, name: "Rest", minutes: none }] },
      "step-minutes-4",
    ),
    (TrayDraft { ..brioche(), steps: [StepDraft { id: 4, name: "", minutes: 5 }] }, "step-4"),
  )
  _ = wrong.tray(1, morning) catch problem {
    expect problem.field == field
    return
  }

  panic("the mistake was accepted")
}

test "a step that's wholly blank is left out" {
  var form = brioche()
  _ = form.add_step()
  expect form.tray(1, morning).steps.size == 4
}

test "no form makes the check panic" (form: TrayDraft) {
  _ = form.starts_at(morning)
  _ = form.tray(1, morning) catch _ { return }
}

test "following another recipe keeps the student and the time" {
  var form = brioche()
  form.follow(:macarons)
  expect form.tray(1, morning) == Recipe.macarons.tray(1, "Ada", 600)
}

test "a blank starts with the lesson, or keeps a later start" {
  form = TrayDraft { ..brioche(), ready_at: none }
  (kept_start, starts) =
    each<(Int?, Int)>((none, 480), (-60, 480), (479, 480), (481, 481), (1264, 1264))
  saved = form.tray(1, morning, kept_start: kept_start)
  expect saved == Tray { ..Recipe.brioche.tray(1, "Ada", starts + 150), is_free: true }
  expect form.starts_at(morning, kept_start: kept_start) == starts
  expect TrayDraft.of(saved) == form
}

test "a blank is refused if its start would take the window past midnight" {
  form = TrayDraft { ..brioche(), ready_at: none }
  expect form.tray(1, morning, kept_start: 1265) fails Problem { field: "keeps", .. }
  expect form.tray(1, morning, kept_start: 1290) fails Problem { field: "ready", .. }
}
