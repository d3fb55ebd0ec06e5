import ./samples { a_tray }

const morning = Lesson { title: "Test", opens: 480, closes: 750 }

// It keeps its student busy for the hour before it's ready.
fn free(waits: Int) -> Tray {
  Tray { ..a_tray(1, ready: 100, keeps: waits), is_free: true }
}

test "a chosen start is in the lesson, and its window ends by 23:59" {
  (wanted, from) = each((0, 540), (541, 541), (1409, 1409), (1410, 1409))
  expect ready_near(free(30), wanted, morning).ready == Window { from, until: from + 30 }
}

test "a tray keeps its time if it's fixed, or if no start would do" {
  expect ready_near(a_tray(1), 700, morning) == a_tray(1)
  expect ready_near(free(899), 700, morning).ready.from == 540
  expect ready_near(free(900), 700, morning) == free(900)
}

test "dough waits only if that frees the student's hands, within the lesson and its window" {
  (goes_in, busy_from, ready) = each(
    (700, 700, 700),
    (700, 699, 699),
    (700, 670, 670),
    (700, 669, 700),
    (550, 540, 540),
    (550, 539, 550),
  )
  busy = [Stint { step: 0, starts: busy_from, ends: busy_from + 5 }]
  expect ready_for(free(30), goes_in, busy, morning).ready.from == ready
}
