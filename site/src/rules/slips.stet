// What each student is told: when to start, and when to do each step.
import unicode
import ./tray { Step, Tray }

pub data TimedStep { starts: Int, step: Step }

// One student's trays, in the order that they're begun.
pub data Slip { student: Text, starts: Int, trays: List<Tray> }

spec fn total_minutes(steps: [Step]) -> Int { steps.sum(step => Int(step.minutes)) }

// Every step is listed, in order. Each starts just early enough for it and all the later ones to be
// done when the dough is due.
pub fn timed_steps(tray: Tray) -> List<TimedStep> {
  claim result.size == tray.steps.size
  claim every i, timed in result {
    timed.step == tray.steps[i] and timed.starts + total_minutes(tray.steps[i..]) == tray.ready.from
  }

  var timed = List<TimedStep>(), starts = tray.starts_at()
  for i, step in tray.steps {
    invariant starts + total_minutes(tray.steps[i..]) == tray.ready.from

    timed.push(TimedStep { starts, step })
    starts += step.minutes
  }

  timed
}

// "Zoë" and " zoë" are one student.
pub fn student_key(tray: Tray) -> Text { unicode.name_key(tray.student) }

// The start leaves time for every step of every tray, and is no earlier than it has to be.
spec fn starts_in_time(slip: Slip) -> Bool {
  slip.trays.all(tray => slip.starts + total_minutes(tray.steps) <= tray.ready.from)
    and slip.trays.any(tray => slip.starts + total_minutes(tray.steps) == tray.ready.from)
}

fn slip_for(trays: [Tray]) -> Slip {
  require not trays.is_empty()
  claim starts_in_time(result)
  claim every tray in trays { result.trays.has(tray) }
  claim every tray in result.trays { trays.has(tray) }
  claim trays.any(tray => tray.student == result.student)

  in_order = trays.sorted_by(tray => tray.starts_at())
  Slip { student: in_order[0].student, starts: in_order[0].starts_at(), trays: in_order }
}

// A slip for each student, with the first to start first.
pub fn for_class(trays: [Tray]) -> List<Slip> {
  claim result.all(starts_in_time)
  claim every tray in trays { result.any(slip => slip.trays.has(tray)) }

  // Nobody is handed someone else's start time.
  claim every slip in result {
    slip.trays.all(tray => student_key(tray) == unicode.name_key(slip.student))
  }

  slips = trays.group_by(student_key).values().map(theirs => slip_for(theirs))
  slips.sorted_by(slip => (slip.starts, slip.student[..]))
}
