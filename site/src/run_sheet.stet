// The instructor's jobs at the ovens, in the order that they come.
import fields
import ./rules/clock
import ./rules/kitchen { Kitchen, Lesson }
import ./rules/oven { Oven }
import ./rules/timetable { Bake, Firing }
import ./rules/warnings { Opening, Warning }

// `caution` is empty unless the job would spoil something.
pub data Job { number: Int = 0, time: Int, oven: Text, task: Text, caution: Text = "" }
pub Job is fields.Fields

fn setting(firing: Firing, is_first: Bool) -> Text {
  start = if is_first {
    "Switch on and set"
  } else if firing.changeover.vents {
    "Vent, and set"
  } else {
    "Set"
  }

  "{start} to {firing.celsius}°C, {if firing.has_steam { "with steam" } else { "no steam" }}"
}

fn caution(found: [Warning], bake: Bake, opening: Opening) -> Text {
  notes = found.filter_map(warning => match warning {
    :door(opener, when, disturbed) if opener == bake and when == opening => {
      some("Too soon for {disturbed.tray.title()}.")
    }
    :left_too_long(late) if late == bake and opening == :loading => {
      some("{clock.length(bake.goes_in - bake.tray.ready.until)} late.")
    }
    else => none
  })

  notes.join(" ")
}

fn task(bake: Bake, opening: Opening) -> Text {
  if opening == :removal { return "Take out {bake.tray.title()}" }
  loading = "Put {bake.tray.title()} on shelf {bake.shelf + 1}"
  if bake.tray.needs.closed_minutes == 0 { return loading }
  "{loading}, door shut until {clock.text(warnings.closed_until(bake))}"
}

fn jobs_at(oven: Oven, lesson: Lesson) -> List<Job> {
  found = warnings.in_oven(oven, lesson)
  name = oven.model.name
  firings = timetable.firings(oven, lesson.opens)
  var jobs = List<Job>()
  for round, firing in firings {
    jobs.push(Job { time: firing.changeover.starts, oven: name, task: setting(firing, round == 0) })
    for opening in Opening.all {
      for bake in firing.bakes {
        time = warnings.opening_time(bake, opening)
        jobs.push(Job {
          time,
          oven: name,
          task: task(bake, opening),
          caution: caution(found, bake, opening),
        })
      }
    }
  }

  if firings.last() is some(last) {
    jobs.push(Job { time: last.ends, oven: name, task: "Switch off" })
  }

  jobs
}

// The sort is stable, so within a minute an oven is emptied, then set, and then filled again.
pub fn jobs(plan: Kitchen) -> List<Job> {
  in_order = plan.ovens.flat_map(oven => jobs_at(oven, plan.lesson)).sorted_by(job => job.time)
  List.filled_by(in_order.size, number => Job { ..in_order[number], number })
}
