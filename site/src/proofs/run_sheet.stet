// Shows that a line of the sheet is its errand's job, and that an opening in a closed-door time has
// a warning.
part of run_sheet

proof fn is_only_line(sheet: [Job], errand: Errand, at: Size) {
  require at < sheet.size and sheet[at].errand == errand
  claim times_done(sheet, errand) >= 1
  claim times_done(sheet, errand) > 1
    or every job in sheet { job.errand != errand or job == sheet[at] }
}

// A tray has just one line for each errand, so any line that has the errand is that job.
proof fn line_is_job(
  plan: Kitchen,
  oven: Oven,
  firing: Firing,
  bake: Bake,
  opening: Opening,
  at: Size,
) {
  (sheet, errand) = (of(plan).jobs, Errand { tray: bake.tray, opening })

  require plan.ovens.has(oven) and timetable.firings(oven, plan.lesson.opens).has(firing)
  require firing.bakes.has(bake) and at < sheet.size and sheet[at].errand == errand

  found = warnings.in_oven(oven, plan.lesson)

  claim is_needed(bake.tray, opening)
    and is_job(sheet[at], oven.model.name, found, firing, bake, opening)

  is_only_line(sheet, errand, at)
  prove has_job(sheet, oven, found, firing, bake, opening)
}

// Any opening after a loading's minute, and before the time that it gives, has a warning.
proof fn warned_until(
  oven: Oven,
  lesson: Lesson,
  firing: Firing,
  bake: Bake,
  opener: Bake,
  opening: Opening,
) {
  (firings, time) = (timetable.firings(oven, lesson.opens), warnings.opening_time(opener, opening))

  require firings.has(firing) and firing.bakes.has(bake)
  require firings.any(it => it.bakes.has(opener)) and is_needed(opener.tray, opening)
  require warnings.shut_until(firing, bake) is some(until) and bake.goes_in < time < until

  claim warnings.in_oven(oven, lesson).any(warning => is_about(warning, opener, opening))

  prove firing.bakes.any(it => warnings.is_disturbed_at(it, time))
  prove every shut in firing.bakes {
    if warnings.is_disturbed_at(shut, time) {
      warnings.in_oven(oven, lesson).has(:door(opener, opening, shut))
    }
  } by {
    cases opening
  }
}
