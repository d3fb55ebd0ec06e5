// The harms that the run sheet is proved to avoid, and then the lemmas that its proofs use.
part of run_sheet

// The harm to rule out: the instructor is told to turn a tray that isn't in the oven, or at another
// time than its slip gives. A slip is drawn from the tray's booking.
pub proof fn turns_when_the_slip_says(plan: Kitchen, oven: Oven, firing: Firing, bake: Bake) {
  require plan.ovens.has(oven) and timetable.firings(oven, plan.lesson.opens).has(firing)
  require firing.bakes.has(bake)

  (sheet, tray) = (of(plan).jobs, bake.tray)

  claim bookings.by_tray(plan).get(tray.id) is some(booking) and booking.bake == bake
  claim bake.is_turned() == (times_done(sheet, Errand { tray, opening: :turn }) > 0)
  claim if bake.is_turned() {
    is_done_at(sheet, tray, :loading, bake.goes_in)
      and is_done_at(sheet, tray, :turn, bake.turn_time())
      and is_done_at(sheet, tray, :removal, bake.comes_out)
      and bake.goes_in < bake.turn_time() < bake.comes_out
  }

  // Nor is it turned while it needs the door shut itself.
  claim if bake.is_turned() { bake.turn_time() - bake.goes_in >= tray.needs.closed_minutes }

  found = warnings.in_oven(oven, plan.lesson)
  prove has_job(sheet, oven, found, firing, bake, :loading)
  prove has_job(sheet, oven, found, firing, bake, :removal)
  prove if bake.is_turned() { has_job(sheet, oven, found, firing, bake, :turn) }
}

// The harm to rule out: line `i` loads a tray and says to keep the door shut, and a later line,
// `j`, opens that door too soon with no caution. An oven is known on the sheet by its name.
pub proof fn shut_door_stays_shut(
  plan: Kitchen,
  oven: Oven,
  i: Size,
  firing: Firing,
  bake: Bake,
  j: Size,
  its_firing: Firing,
  opener: Bake,
  opening: Opening,
) {
  (sheet, firings) = (of(plan).jobs, timetable.firings(oven, plan.lesson.opens))

  require plan.ovens.all_distinct(it => it.model.name) and plan.ovens.has(oven)
  require firings.has(firing) and firing.bakes.has(bake)
  require firings.has(its_firing) and its_firing.bakes.has(opener)
  require i < j < sheet.size
  require sheet[i].errand == Errand { tray: bake.tray, opening: :loading }
  require sheet[j].errand == Errand { tray: opener.tray, opening }
  require firing.oven_shut_until(bake) is some(until) and sheet[j].time < until

  found = warnings.in_oven(oven, plan.lesson)

  claim is_job(sheet[i], oven.model.name, found, firing, bake, :loading)
    and is_job(sheet[j], oven.model.name, found, its_firing, opener, opening)
    and (not sheet[j].caution.is_empty()
      or (opening == :loading and sheet[j].time == sheet[i].time))

  line_is_job(plan, oven, firing, bake, :loading, i)
  line_is_job(plan, oven, its_firing, opener, opening, j)
  prove sheet[i].time <= sheet[j].time
  prove not reopens(sheet[i], sheet[j])
  if sheet[i].time < sheet[j].time {
    warned_until(oven, plan.lesson, firing, bake, opener, opening)
  }
}

proof fn is_only_line(sheet: [Job], errand: Errand, at: Size) {
  require at < sheet.size and sheet[at].errand == errand
  claim times_done(sheet, errand) >= 1
  claim times_done(sheet, errand) > 1
    or every job in sheet { job.errand != errand or job == sheet[at] }
}

// A tray has just one line for each errand, so any line that has the errand is that job.
proof fn line_is_job(
  plan: Kitchen,
  oven: Oven,
  firing: Firing,
  bake: Bake,
  opening: Opening,
  at: Size,
) {
  (sheet, errand) = (of(plan).jobs, Errand { tray: bake.tray, opening })

  require plan.ovens.has(oven) and timetable.firings(oven, plan.lesson.opens).has(firing)
  require firing.bakes.has(bake) and at < sheet.size and sheet[at].errand == errand

  found = warnings.in_oven(oven, plan.lesson)

  claim is_needed(bake.tray, opening)
    and is_job(sheet[at], oven.model.name, found, firing, bake, opening)

  is_only_line(sheet, errand, at)
  prove has_job(sheet, oven, found, firing, bake, opening)
}

// Any opening after a loading's minute, and before the time that it gives, has a warning.
proof fn warned_until(
  oven: Oven,
  lesson: Lesson,
  firing: Firing,
  bake: Bake,
  opener: Bake,
  opening: Opening,
) {
  (firings, time) = (timetable.firings(oven, lesson.opens), opener.opening_time(opening))

  require firings.has(firing) and firing.bakes.has(bake)
  require firings.any(it => it.bakes.has(opener)) and is_needed(opener.tray, opening)
  require firing.oven_shut_until(bake) is some(until) and bake.goes_in < time < until

  claim warnings.in_oven(oven, lesson).any(warning => is_about(warning, opener, opening))

  prove firing.bakes.any(it => it.is_disturbed_at(time))
  prove every shut in firing.bakes {
    if shut.is_disturbed_at(time) {
      warnings.in_oven(oven, lesson).has(:door(opener, opening, shut))
    }
  } by {
    cases opening
  }
}

// The invariant of `jobs_at`, once it has listed this many rounds.
spec fn is_sound_so_far(sheet: [Job], oven: Oven, firings: [Firing], rounds: Size) -> Bool {
  require rounds <= firings.size == oven.rounds.size

  loads_last(sheet)
    and sheet.all(job => job.oven == oven.model.name)
    and (every job in sheet {
      if is_loading(job) { rounds > 0 and job.time < firings[rounds - 1].ends }
    })
    and every errand: Errand {
      times_done(sheet, errand)
        == if is_needed(errand.tray, errand.opening) {
          oven.rounds[..rounds].sum(it => it.copies(errand.tray))
        } else {
          0
        }
    }
}

proof fn bakes_its_round(oven: Oven, lesson: Lesson, round: Size) {
  require round < oven.rounds.size

  firing = timetable.firings(oven, lesson.opens)[round]

  claim every tray: Tray {
    firing.bakes.count(bake => bake.tray == tray) == oven.rounds[round].copies(tray)
  }
}
