// The trays that have no oven yet, and the instructor's jobs at the ovens, in the order that they
// come.
import fields
import ./rules/bookings
import ./rules/clock
import ./rules/kitchen { Kitchen, Lesson }
import ./rules/oven { Oven }
import ./rules/timetable { Bake, Firing, Opening }
import ./rules/tray { Tray }
import ./rules/warnings { Warning }

// The claims below are worded in the first part's terms. The second has the harms that are ruled
// out, and the lemmas.
part specs/run_sheet, proofs/run_sheet

// A tray's going in, its turn, or its coming out.
pub data Errand { tray: Tray, opening: Opening }

// One line of the sheet.
pub data Job {
  // Its position on the whole sheet. The table needs a key for each row, and two may read alike.
  number: Int = 0,
  time: Int,
  oven: Text,
  task: Text,
  // This is empty unless the job would spoil something.
  caution: Text = "",
  errand: Errand? = none,
}

pub Job is fields.Fields

pub data Sheet { no_oven: List<Tray>, jobs: List<Job> }

pub fn of(plan: Kitchen) -> Sheet {
  claim result.jobs == jobs(plan)

  // The harm to rule out: a dough that the instructor isn't told of, or is told of in two ways.
  claim every tray: Tray {
    ways = (
      times_done(result.jobs, Errand { tray, opening: :loading }),
      times_done(result.jobs, Errand { tray, opening: :removal }),
      result.no_oven.count(other => other == tray),
    )
    if plan.copies(tray) > 0 { ways == (1, 1, 0) or ways == (0, 0, 1) } else { ways == (0, 0, 0) }
  }

  // A ticked tray that has an oven is turned once, if it bakes for two minutes or more and isn't
  // shut in for all of them. No other is.
  claim every tray: Tray {
    has_oven = plan.ovens.any(oven => oven.copies(tray) > 0)
    (minutes, closed) = (tray.needs.minutes, tray.needs.closed_minutes)
    times_done(result.jobs, Errand { tray, opening: :turn })
      == Int(tray.turn_halfway and has_oven and minutes >= 2 and closed < minutes)
  }

  Sheet { no_oven: plan.waiting(), jobs: jobs(plan) }
}

// The lines are in order of time. The sort is stable, so within a minute they stay as `jobs_at`
// lists them: oven by oven, and round by round. A round's setting comes first, then its turns from
// the lowest shelf number, then its removals, and last its loadings, since the door may have to
// stay shut after one. Removals and loadings are in the order that their trays joined the round.
fn jobs(plan: Kitchen) -> List<Job> {
  claim has_errands_of(result, plan)
  claim every i in 1..result.size { result[i - 1].time <= result[i].time }
  claim if plan.ovens.all_distinct(oven => oven.model.name) { loads_last(result) }

  by_oven = plan.ovens.flat_map(oven => jobs_at(oven, plan.lesson))
  spec unsorted = by_oven
  in_order = by_oven.sorted_by(job => job.time)
  prove if plan.ovens.all_distinct(oven => oven.model.name) { loads_last(unsorted) }
  prove if loads_last(unsorted) { loads_last(in_order) }
  prove has_errands_of(in_order, plan)
  List.filled_by(in_order.size, number => Job { ..in_order[number], number })
}

fn jobs_at(oven: Oven, lesson: Lesson) -> List<Job> {
  claim has_jobs_at(result, oven, lesson)
  claim every errand: Errand {
    times_done(result, errand)
      == if is_needed(errand.tray, errand.opening) { oven.copies(errand.tray) } else { 0 }
  }

  claim loads_last(result) and result.all(job => job.oven == oven.model.name)

  found = warnings.in_oven(oven, lesson)
  name = oven.model.name
  firings = timetable.firings(oven, lesson.opens)
  var jobs = List<Job>()
  for round, firing in firings {
    invariant has_jobs(jobs, oven, found, firings[..round])
    invariant is_sound_so_far(jobs, oven, firings, round)

    proof bakes_its_round(oven, lesson, round)
    jobs.push(Job { time: firing.changeover.starts, oven: name, task: setting(firing, round == 0) })
    jobs.append(door_jobs(name, found, firing, turned_bakes(firing), :turn))
    jobs.append(door_jobs(name, found, firing, firing.bakes, :removal))
    jobs.append(door_jobs(name, found, firing, firing.bakes, :loading))
  }

  if firings.last() is some(last) {
    jobs.push(Job { time: last.ends, oven: name, task: "Switch off" })
  }

  jobs
}

fn turned_bakes(firing: Firing) -> List<Bake> {
  claim every bake in firing.bakes {
    if is_needed(bake.tray, :turn) { result.has(bake) }
  }

  claim every tray: Tray {
    result.count(bake => bake.tray == tray)
      == if is_needed(tray, :turn) { firing.bakes.count(bake => bake.tray == tray) } else { 0 }
  }

  claim every bake in result { firing.bakes.has(bake) }

  firing.bakes.filter(bake => bake.is_turned()).sorted_by(bake => bake.shelf)
}

fn door_jobs(
  oven: Str,
  found: [Warning],
  firing: Firing,
  bakes: [Bake],
  opening: Opening,
) -> List<Job> {
  claim every errand: Errand {
    times_done(result, errand)
      == if errand.opening == opening { bakes.count(bake => bake.tray == errand.tray) } else { 0 }
  }

  claim every bake in bakes {
    result.any(job => is_job(job, oven, found, firing, bake, opening))
  }

  claim every job in result {
    job.oven == oven
      and job.errand?.opening == opening
      and bakes.any(bake => job.time == bake.opening_time(opening))
  }

  bakes.map(bake => door_job(oven, found, firing, bake, opening))
}

fn door_job(oven: Str, found: [Warning], firing: Firing, bake: Bake, opening: Opening) -> Job {
  claim is_job(result, oven, found, firing, bake, opening)

  time = bake.opening_time(opening)
  errand = Errand { tray: bake.tray, opening }
  Job {
    time,
    oven,
    task: task(firing, bake, opening),
    caution: caution(found, bake, opening),
    errand,
  }
}

fn setting(firing: Firing, is_first: Bool) -> Text {
  start = if is_first {
    "Switch on and set"
  } else if firing.changeover.vents {
    "Vent, and set"
  } else {
    "Set"
  }

  "{start} to {firing.celsius}°C, {if firing.has_steam { "with steam" } else { "no steam" }}"
}

fn task(firing: Firing, bake: Bake, opening: Opening) -> Text {
  if opening == :removal { return "Take out {bake.tray.title()}" }
  if opening == :turn { return "Turn {bake.tray.title()} on shelf {bake.shelf + 1}" }
  loading = "Put {bake.tray.title()} on shelf {bake.shelf + 1}"
  until = firing.oven_shut_until(bake) else return loading
  "{loading}, door shut until {clock.text(until)}"
}

fn caution(found: [Warning], bake: Bake, opening: Opening) -> Text {
  claim result.is_empty() == not found.any(warning => is_about(warning, bake, opening))

  notes = found.filter_map(warning => match warning {
    :door(opener, when, disturbed) if opener == bake and when == opening => {
      some("Too soon for {disturbed.tray.title()}.")
    }
    :left_too_long(late) if late == bake and opening == :loading => {
      some("{clock.length(bake.goes_in - bake.tray.ready.until)} late.")
    }
    else => none
  })

  notes.join(" ")
}
