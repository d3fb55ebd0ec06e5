// What each student is told: when to start, and when to do each step.
import unicode
import ./tray { Step, Tray }

pub data TimedStep { starts: Int, step: Step }

// One student's trays, in the order that they're begun.
pub data Slip { student: Text, starts: Int, trays: List<Tray> }

spec fn total_minutes(steps: [Step]) -> Int { steps.sum(step => Int(step.minutes)) }

// Every step is listed, in order. Each starts just early enough for it and all the later ones to be
// done when the dough is due.
pub fn timed_steps(tray: Tray) -> List<TimedStep> {
  claim result.size == tray.steps.size
  claim every i, timed in result {
    timed.step == tray.steps[i] and timed.starts + total_minutes(tray.steps[i..]) == tray.ready.from
  }

  var timed = List<TimedStep>(), starts = tray.starts_at()
  for i, step in tray.steps {
    invariant starts + total_minutes(tray.steps[i..]) == tray.ready.from

    timed.push(TimedStep { starts, step })
    starts += step.minutes
  }

  timed
}

// For a dough that's begun on an earlier day, its first step on the day of the class.
pub fn morning_step(tray: Tray) -> TimedStep? {
  if tray.starts_at() >= 0 { return none }
  timed_steps(tray).first_where(timed => timed.starts >= 0)
}

// When the student starts on the day of the class. It's negative if no step is begun that day.
pub fn starts_on_the_day(tray: Tray) -> Int { morning_step(tray)?.starts else tray.starts_at() }

// "Zoë" and " zoë" are one student.
pub fn student_key(tray: Tray) -> Text { unicode.name_key(tray.student) }

// The start leaves time for every step of every tray, and is no earlier than it has to be.
spec fn starts_in_time(slip: Slip) -> Bool {
  slip.trays.all(tray => slip.starts + total_minutes(tray.steps) <= tray.ready.from)
    and slip.trays.any(tray => slip.starts + total_minutes(tray.steps) == tray.ready.from)
}

spec fn is_for(slip: Slip, tray: Tray) -> Bool {
  unicode.name_key(tray.student) == unicode.name_key(slip.student)
}

fn slip_for(trays: [Tray]) -> Slip {
  require not trays.is_empty()
  claim starts_in_time(result)
  claim every tray in trays { result.trays.has(tray) }
  claim every tray in result.trays { trays.has(tray) }
  claim trays.any(tray => tray.student == result.student)
  claim is_permutation(result.trays, trays)

  in_order = trays.sorted_by(tray => tray.starts_at())
  Slip { student: in_order[0].student, starts: in_order[0].starts_at(), trays: in_order }
}

// A slip for each student, with the first to start first.
pub fn for_class(trays: [Tray]) -> List<Slip> {
  claim result.all(starts_in_time)
  claim every tray in trays { result.any(slip => slip.trays.has(tray)) }
  claim every i in 1..result.size { result[i - 1].starts <= result[i].starts }

  // Nobody is handed someone else's start time.
  claim every slip in result {
    slip.trays.all(tray => student_key(tray) == unicode.name_key(slip.student))
  }

  // A student has just one slip, and it has each of their trays once.
  claim result.all_distinct(slip => unicode.name_key(slip.student))
  claim every slip in result {
    is_permutation(slip.trays, trays.filter(tray => is_for(slip, tray)))
  }

  // The harm to rule out: a student follows a slip with their name, and one of their doughs is
  // late.
  claim every slip in result {
    every tray in trays {
      if is_for(slip, tray) { slip.starts + total_minutes(tray.steps) <= tray.ready.from }
    }
  }

  groups = trays.group_by(student_key)
  slips = groups.values().map(theirs => slip_for(theirs))

  // Each slip is named for its group, and no two groups have one key.
  prove every i, slip in slips { unicode.name_key(slip.student) == groups.keys()[i] }
  prove slips.all_distinct(slip => unicode.name_key(slip.student))

  slips.sorted_by(slip => (slip.starts, slip.student[..]))
}
