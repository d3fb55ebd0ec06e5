// What an oven is doing at one minute of the lesson.
import ./timetable { Bake, Firing }

pub type Activity =
  | not_yet_on(until: Int)
  | changing(to_celsius: Int, until: Int)
  | waiting(until: Int)
  | door_open(disturbed: Bake?)
  | door_shut(until: Int)
  | baking
  | finished

// `celsius` is none while the oven is off.
pub data Snapshot {
  activity: Activity,
  celsius: Int? = none,
  has_steam: Bool = false,
  inside: List<Bake> = [],
}

pub fn snapshot(firings: [Firing], time: Int) -> Snapshot {
  firing = firings.first_where(it => time <= it.ends) else return Snapshot { activity: :finished }
  change = firing.changeover
  if time < change.starts { return Snapshot { activity: :not_yet_on(change.starts) } }
  if time < change.ends {
    moved = (firing.celsius - change.from_celsius) * (time - change.starts)
      / (change.ends - change.starts)
    return Snapshot {
      activity: :changing(firing.celsius, change.ends),
      celsius: change.from_celsius + moved,
    }
  }

  // One round may come out in the very minute that the next goes in.
  inside = timetable.bakes_in(firings).filter(bake => bake.goes_in <= time <= bake.comes_out)
  has_steam = firing.has_steam and not inside.is_empty()
  Snapshot { activity: activity(firing, inside, time), celsius: firing.celsius, has_steam, inside }
}

fn activity(firing: Firing, inside: [Bake], time: Int) -> Activity {
  if inside.is_empty() {
    next = firing.bakes.map(bake => bake.goes_in).filter(goes_in => goes_in > time).min()
    return :waiting(next else panic("a round ends with its last tray"))
  }

  shut_in = inside.filter(bake => bake.is_disturbed_at(time))
  if inside.any(bake => bake.goes_in == time or bake.comes_out == time) {
    return :door_open(shut_in.first())
  }

  if shut_in.map(bake => bake.tray_shut_until()).max() is some(until) {
    :door_shut(until)
  } else {
    :baking
  }
}

// The corners of a graph of the temperature, as (time, degrees).
pub fn curve(firings: [Firing]) -> List<(Int, Int)> {
  firings.flat_map(firing => {
    change = firing.changeover
    [
      (change.starts, change.from_celsius),
      (change.ends, firing.celsius),
      (firing.ends, firing.celsius),
    ]
  })
}

// The part of the day that a chart shows, with a mark every `step` minutes.
pub data Axis { from: Int, until: Int, step: Int } where from < until and step > 0

// Returns none if no oven has a tray.
pub fn Axis.around(firings: [Firing]) -> Axis? {
  ready_times = timetable.bakes_in(firings).map(bake => Int(bake.tray.ready.from))
  first = try (firings.map(firing => firing.changeover.starts) + ready_times).min()
  last = try firings.map(firing => firing.ends).max()

  // There's a mark each half hour, until that would make more than about twelve.
  step = 30 * (last - first).ceil_div(12 * 30)
  Axis { from: first.floor_div(step) * step, until: (last + 1).ceil_div(step) * step, step }
}

pub fn Axis.percent(self, time: Int) -> F64 {
  100.0 * F64(time.clamp(@from, @until) - @from) / F64(@until - @from)
}

// The first minute when the most trays are baking, just after the door has shut on them.
pub fn busiest_time(bakes: [Bake]) -> Int? {
  times = bakes.map(bake => bake.goes_in + 1)
  times.min_by(time => (-bakes.count(bake => bake.goes_in < time < bake.comes_out), time))
}
