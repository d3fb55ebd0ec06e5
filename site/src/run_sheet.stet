// The trays that have no oven yet, and the instructor's jobs at the ovens, in the order that they
// come.
import fields
import ./rules/bookings
import ./rules/clock
import ./rules/kitchen { Kitchen, Lesson }
import ./rules/oven { Oven }
import ./rules/timetable { Bake, Firing }
import ./rules/tray { Tray }
import ./rules/warnings { Opening, Warning }

part proofs/run_sheet

// A tray's going in, its turn, or its coming out.
pub data Errand { tray: Tray, opening: Opening }

// `caution` is empty unless the job would spoil something.
pub data Job {
  number: Int = 0,
  time: Int,
  oven: Text,
  task: Text,
  caution: Text = "",
  errand: Errand? = none,
}

pub Job is fields.Fields

pub data Sheet { no_oven: List<Tray>, jobs: List<Job> }

fn setting(firing: Firing, is_first: Bool) -> Text {
  start = if is_first {
    "Switch on and set"
  } else if firing.changeover.vents {
    "Vent, and set"
  } else {
    "Set"
  }

  "{start} to {firing.celsius}°C, {if firing.has_steam { "with steam" } else { "no steam" }}"
}

spec fn is_about(warning: Warning, bake: Bake, opening: Opening) -> Bool {
  match warning {
    :door(opener, when, _) => opener == bake and when == opening
    :left_too_long(late) => late == bake and opening == :loading
    else => false
  }
}

fn caution(found: [Warning], bake: Bake, opening: Opening) -> Text {
  claim result.is_empty() == not found.any(warning => is_about(warning, bake, opening))

  notes = found.filter_map(warning => match warning {
    :door(opener, when, disturbed) if opener == bake and when == opening => {
      some("Too soon for {disturbed.tray.title()}.")
    }
    :left_too_long(late) if late == bake and opening == :loading => {
      some("{clock.length(bake.goes_in - bake.tray.ready.until)} late.")
    }
    else => none
  })

  notes.join(" ")
}

fn task(firing: Firing, bake: Bake, opening: Opening) -> Text {
  if opening == :removal { return "Take out {bake.tray.title()}" }
  if opening == :turn { return "Turn {bake.tray.title()} on shelf {bake.shelf + 1}" }
  loading = "Put {bake.tray.title()} on shelf {bake.shelf + 1}"
  until = warnings.shut_until(firing, bake) else return loading
  "{loading}, door shut until {clock.text(until)}"
}

// The job is this loading, turn or removal, at its time, with a caution just if there's a warning
// of it.
spec fn is_job(
  job: Job,
  oven: Str,
  found: [Warning],
  firing: Firing,
  bake: Bake,
  opening: Opening,
) -> Bool {
  time = match opening {
    :loading => bake.goes_in
    :turn => bake.goes_in + max(bake.tray.needs.minutes / 2, bake.tray.needs.closed_minutes)
    :removal => bake.comes_out
  }

  job.oven == oven
    and job.errand == Errand { tray: bake.tray, opening }
    and job.time == time
    and job.task == task(firing, bake, opening)
    and job.caution.is_empty() == not found.any(warning => is_about(warning, bake, opening))
}

fn door_job(oven: Str, found: [Warning], firing: Firing, bake: Bake, opening: Opening) -> Job {
  claim is_job(result, oven, found, firing, bake, opening)

  time = warnings.opening_time(bake, opening)
  errand = Errand { tray: bake.tray, opening }
  Job {
    time,
    oven,
    task: task(firing, bake, opening),
    caution: caution(found, bake, opening),
    errand,
  }
}

spec fn times_done(sheet: [Job], errand: Errand) -> Int { sheet.count(job => job.errand == errand) }

// Every tray in an oven goes in and comes out, but only some are turned.
spec fn is_needed(tray: Tray, opening: Opening) -> Bool {
  opening != :turn or (tray.turn_halfway and tray.needs.minutes > max(1, tray.needs.closed_minutes))
}

// The round's trays that are turned, with the lowest shelf number first.
fn turned_bakes(firing: Firing) -> List<Bake> {
  claim every bake in firing.bakes {
    if is_needed(bake.tray, :turn) { result.has(bake) }
  }

  claim every tray: Tray {
    result.count(bake => bake.tray == tray)
      == if is_needed(tray, :turn) { firing.bakes.count(bake => bake.tray == tray) } else { 0 }
  }

  claim every bake in result { firing.bakes.has(bake) }

  firing.bakes.filter(bake => bake.is_turned()).sorted_by(bake => bake.shelf)
}

fn door_jobs(oven: Str, found: [Warning], firing: Firing, opening: Opening) -> List<Job> {
  claim every errand: Errand {
    times_done(result, errand)
      == if errand.opening == opening and is_needed(errand.tray, opening) {
        firing.bakes.count(bake => bake.tray == errand.tray)
      } else {
        0
      }
  }

  claim every bake in firing.bakes {
    if is_needed(bake.tray, opening) {
      result.any(job => is_job(job, oven, found, firing, bake, opening))
    }
  }

  claim every job in result {
    job.oven == oven
      and job.errand?.opening == opening
      and firing.bakes.any(bake => job.time == warnings.opening_time(bake, opening))
  }

  bakes = if opening == :turn { turned_bakes(firing) } else { firing.bakes }
  bakes.map(bake => door_job(oven, found, firing, bake, opening))
}

spec fn has_job(
  sheet: [Job],
  oven: Oven,
  found: [Warning],
  firing: Firing,
  bake: Bake,
  opening: Opening,
) -> Bool {
  sheet.any(job => is_job(job, oven.model.name, found, firing, bake, opening))
}

spec fn has_jobs(sheet: [Job], oven: Oven, found: [Warning], firings: [Firing]) -> Bool {
  every firing in firings {
    every bake in firing.bakes {
      has_job(sheet, oven, found, firing, bake, :loading)
        and (if is_needed(bake.tray, :turn) { has_job(sheet, oven, found, firing, bake, :turn) })
        and has_job(sheet, oven, found, firing, bake, :removal)
    }
  }
}

spec fn is_loading(job: Job) -> Bool { job.errand?.opening == :loading }

// The later job turns or takes out a tray, at the oven and in the minute of the earlier's loading.
spec fn reopens(earlier: Job, later: Job) -> Bool {
  earlier.oven == later.oven
    and earlier.time == later.time
    and is_loading(earlier)
    and later.errand is not none
    and not is_loading(later)
}

spec fn loads_last(sheet: [Job]) -> Bool {
  every j, later in sheet {
    every i in 0..j { not reopens(sheet[i], later) }
  }
}

fn jobs_at(oven: Oven, lesson: Lesson) -> List<Job> {
  claim loads_last(result) and result.all(job => job.oven == oven.model.name)
  claim every errand: Errand {
    times_done(result, errand)
      == if is_needed(errand.tray, errand.opening) { oven.copies(errand.tray) } else { 0 }
  }

  claim has_jobs(
    result,
    oven,
    warnings.in_oven(oven, lesson),
    timetable.firings(oven, lesson.opens),
  )

  found = warnings.in_oven(oven, lesson)
  name = oven.model.name
  firings = timetable.firings(oven, lesson.opens)
  var jobs = List<Job>()
  for round, firing in firings {
    invariant has_jobs(jobs, oven, found, firings[..round])
    invariant loads_last(jobs) and jobs.all(job => job.oven == name)
    invariant every job in jobs {
      if is_loading(job) { round > 0 and job.time < firings[round - 1].ends }
    }

    invariant every errand: Errand {
      times_done(jobs, errand)
        == if is_needed(errand.tray, errand.opening) {
          oven.rounds[..round].sum(it => it.copies(errand.tray))
        } else {
          0
        }
    }

    prove every tray: Tray {
      firing.bakes.count(bake => bake.tray == tray) == oven.rounds[round].copies(tray)
    }

    jobs.push(Job { time: firing.changeover.starts, oven: name, task: setting(firing, round == 0) })

    // Within a minute, loadings come last, since the door may have to stay shut after one.
    jobs.append(door_jobs(name, found, firing, :turn))
    jobs.append(door_jobs(name, found, firing, :removal))
    jobs.append(door_jobs(name, found, firing, :loading))
  }

  if firings.last() is some(last) {
    jobs.push(Job { time: last.ends, oven: name, task: "Switch off" })
  }

  jobs
}

// The sort is stable, so within a minute an oven is emptied, then set, and then filled again.
fn jobs(plan: Kitchen) -> List<Job> {
  claim every errand: Errand {
    times_done(result, errand)
      == if is_needed(errand.tray, errand.opening) {
        plan.ovens.sum(oven => oven.copies(errand.tray))
      } else {
        0
      }
  }

  claim every oven in plan.ovens {
    has_jobs(
      result,
      oven,
      warnings.in_oven(oven, plan.lesson),
      timetable.firings(oven, plan.lesson.opens),
    )
  }

  claim every i in 1..result.size { result[i - 1].time <= result[i].time }

  claim if plan.ovens.all_distinct(oven => oven.model.name) { loads_last(result) }

  by_oven = plan.ovens.flat_map(oven => jobs_at(oven, plan.lesson))
  spec unsorted = by_oven
  in_order = by_oven.sorted_by(job => job.time)
  prove if plan.ovens.all_distinct(oven => oven.model.name) { loads_last(unsorted) }
  prove if loads_last(unsorted) { loads_last(in_order) }

  // Sorting loses no job, and numbering them changes nothing else.
  prove every oven in plan.ovens {
    has_jobs(
      in_order,
      oven,
      warnings.in_oven(oven, plan.lesson),
      timetable.firings(oven, plan.lesson.opens),
    )
  }

  prove every errand: Errand {
    times_done(in_order, errand)
      == if is_needed(errand.tray, errand.opening) {
        plan.ovens.sum(oven => oven.copies(errand.tray))
      } else {
        0
      }
  }

  List.filled_by(in_order.size, number => Job { ..in_order[number], number })
}

pub fn of(plan: Kitchen) -> Sheet {
  claim result.jobs == jobs(plan)

  // The harm to rule out: a dough that the instructor isn't told of, or is told of in two ways.
  claim every tray: Tray {
    ways = (
      times_done(result.jobs, Errand { tray, opening: :loading }),
      times_done(result.jobs, Errand { tray, opening: :removal }),
      result.no_oven.count(other => other == tray),
    )
    if plan.copies(tray) > 0 { ways == (1, 1, 0) or ways == (0, 0, 1) } else { ways == (0, 0, 0) }
  }

  // A ticked tray that has an oven is turned once, if it bakes for two minutes or more and isn't
  // shut in for all of them. No other is.
  claim every tray: Tray {
    has_oven = plan.ovens.any(oven => oven.copies(tray) > 0)
    (minutes, closed) = (tray.needs.minutes, tray.needs.closed_minutes)
    times_done(result.jobs, Errand { tray, opening: :turn })
      == Int(tray.turn_halfway and has_oven and minutes >= 2 and closed < minutes)
  }

  Sheet { no_oven: plan.waiting(), jobs: jobs(plan) }
}

spec fn is_done_at(sheet: [Job], tray: Tray, opening: Opening, time: Int) -> Bool {
  sheet.any(job => job.errand == Errand { tray, opening } and job.time == time)
}

// The harm to rule out: the instructor is told to turn a tray that isn't in the oven, or at another
// time than its slip gives. A slip is drawn from the tray's booking.
pub proof fn turns_when_the_slip_says(plan: Kitchen, oven: Oven, firing: Firing, bake: Bake) {
  require plan.ovens.has(oven) and timetable.firings(oven, plan.lesson.opens).has(firing)
  require firing.bakes.has(bake)

  (sheet, tray) = (of(plan).jobs, bake.tray)

  claim bookings.by_tray(plan).get(tray.id) is some(booking) and booking.bake == bake
  claim bake.is_turned() == (times_done(sheet, Errand { tray, opening: :turn }) > 0)
  claim if bake.is_turned() {
    is_done_at(sheet, tray, :loading, bake.goes_in)
      and is_done_at(sheet, tray, :turn, bake.turn_time())
      and is_done_at(sheet, tray, :removal, bake.comes_out)
      and bake.goes_in < bake.turn_time() < bake.comes_out
  }

  // Nor is it turned while it needs the door shut itself.
  claim if bake.is_turned() { bake.turn_time() - bake.goes_in >= tray.needs.closed_minutes }

  found = warnings.in_oven(oven, plan.lesson)
  prove has_job(sheet, oven, found, firing, bake, :loading)
  prove has_job(sheet, oven, found, firing, bake, :removal)
  prove if bake.is_turned() { has_job(sheet, oven, found, firing, bake, :turn) }
}

// The harm to rule out: line `i` loads a tray and says to keep the door shut, and a later line,
// `j`, opens that door too soon with no caution. An oven is known on the sheet by its name.
pub proof fn shut_door_stays_shut(
  plan: Kitchen,
  oven: Oven,
  i: Size,
  firing: Firing,
  bake: Bake,
  j: Size,
  its_firing: Firing,
  opener: Bake,
  opening: Opening,
) {
  (sheet, firings) = (of(plan).jobs, timetable.firings(oven, plan.lesson.opens))

  require plan.ovens.all_distinct(it => it.model.name) and plan.ovens.has(oven)
  require firings.has(firing) and firing.bakes.has(bake)
  require firings.has(its_firing) and its_firing.bakes.has(opener)
  require i < j < sheet.size
  require sheet[i].errand == Errand { tray: bake.tray, opening: :loading }
  require sheet[j].errand == Errand { tray: opener.tray, opening }
  require warnings.shut_until(firing, bake) is some(until) and sheet[j].time < until

  found = warnings.in_oven(oven, plan.lesson)

  claim is_job(sheet[i], oven.model.name, found, firing, bake, :loading)
    and is_job(sheet[j], oven.model.name, found, its_firing, opener, opening)
    and (not sheet[j].caution.is_empty()
      or (opening == :loading and sheet[j].time == sheet[i].time))

  line_is_job(plan, oven, firing, bake, :loading, i)
  line_is_job(plan, oven, its_firing, opener, opening, j)
  prove sheet[i].time <= sheet[j].time
  prove not reopens(sheet[i], sheet[j])
  if sheet[i].time < sheet[j].time {
    warned_until(oven, plan.lesson, firing, bake, opener, opening)
  }
}
