// The terms in which the run sheet's claims are made. These repeat its rules on purpose, so keep
// them apart from the code that they check.
part of run_sheet

// Every tray in an oven goes in and comes out, but only some are turned.
spec fn is_needed(tray: Tray, opening: Opening) -> Bool {
  opening != :turn or (tray.turn_halfway and tray.needs.minutes > max(1, tray.needs.closed_minutes))
}

spec fn is_about(warning: Warning, bake: Bake, opening: Opening) -> Bool {
  match warning {
    :door(opener, when, _) => opener == bake and when == opening
    :left_too_long(late) => late == bake and opening == :loading
    else => false
  }
}

// The job is this loading, turn or removal, at its time, with a caution just if there's a warning
// of it.
spec fn is_job(
  job: Job,
  oven: Str,
  found: [Warning],
  firing: Firing,
  bake: Bake,
  opening: Opening,
) -> Bool {
  time = match opening {
    :loading => bake.goes_in
    :turn => bake.goes_in + max(bake.tray.needs.minutes / 2, bake.tray.needs.closed_minutes)
    :removal => bake.comes_out
  }

  job.oven == oven
    and job.errand == Errand { tray: bake.tray, opening }
    and job.time == time
    and job.task == task(firing, bake, opening)
    and job.caution.is_empty() == not found.any(warning => is_about(warning, bake, opening))
}

spec fn has_job(
  sheet: [Job],
  oven: Oven,
  found: [Warning],
  firing: Firing,
  bake: Bake,
  opening: Opening,
) -> Bool {
  sheet.any(job => is_job(job, oven.model.name, found, firing, bake, opening))
}

spec fn has_jobs(sheet: [Job], oven: Oven, found: [Warning], firings: [Firing]) -> Bool {
  every firing in firings {
    every bake in firing.bakes {
      has_job(sheet, oven, found, firing, bake, :loading)
        and (if is_needed(bake.tray, :turn) { has_job(sheet, oven, found, firing, bake, :turn) })
        and has_job(sheet, oven, found, firing, bake, :removal)
    }
  }
}

spec fn has_jobs_at(sheet: [Job], oven: Oven, lesson: Lesson) -> Bool {
  has_jobs(sheet, oven, warnings.in_oven(oven, lesson), timetable.firings(oven, lesson.opens))
}

spec fn is_done_at(sheet: [Job], tray: Tray, opening: Opening, time: Int) -> Bool {
  sheet.any(job => job.errand == Errand { tray, opening } and job.time == time)
}

spec fn times_done(sheet: [Job], errand: Errand) -> Int { sheet.count(job => job.errand == errand) }

spec fn is_loading(job: Job) -> Bool { job.errand?.opening == :loading }

// The later job turns or takes out a tray, at the oven and in the minute of the earlier's loading.
spec fn reopens(earlier: Job, later: Job) -> Bool {
  earlier.oven == later.oven
    and earlier.time == later.time
    and is_loading(earlier)
    and later.errand is not none
    and not is_loading(later)
}

spec fn loads_last(sheet: [Job]) -> Bool {
  every j, later in sheet {
    every i in 0..j { not reopens(sheet[i], later) }
  }
}

// The sheet has every loading, turn and removal of the plan, and no other.
spec fn has_errands_of(sheet: [Job], plan: Kitchen) -> Bool {
  (every oven in plan.ovens { has_jobs_at(sheet, oven, plan.lesson) }) and every errand: Errand {
    times_done(sheet, errand)
      == if is_needed(errand.tray, errand.opening) {
        plan.ovens.sum(oven => oven.copies(errand.tray))
      } else {
        0
      }
  }
}
