// When the door opens for a bake, and how long it has to stay shut.
part of timetable

pub type Opening = loading | turn | removal

// A turn comes halfway, unless the tray itself still needs the door shut then.
pub fn Bake.turn_time(self) -> Int {
  @goes_in + max(@tray.needs.minutes / 2, @tray.needs.closed_minutes)
}

// A bake of one minute has no minute to be turned in, and nor has one that's shut in to the end.
pub fn Bake.is_turned(self) -> Bool {
  needs = @tray.needs
  @tray.turn_halfway and needs.minutes >= 2 and needs.closed_minutes < needs.minutes
}

pub fn Bake.opening_time(self, opening: Opening) -> Int {
  match opening {
    :loading => @goes_in
    :turn => @turn_time()
    :removal => @comes_out
  }
}

// When this one tray's closed-door time ends.
pub fn Bake.tray_shut_until(self) -> Int { @goes_in + @tray.needs.closed_minutes }

// The door is open anyway in the minute that a tray goes in, so that minute doesn't count. The run
// sheet has its turns and removals done first.
pub fn Bake.is_disturbed_at(self, time: Int) -> Bool { @goes_in < time < @tray_shut_until() }

// When the door may open again for every tray that's inside, once this one of the round's has gone
// in. It's none if the door needn't stay shut at all.
pub fn Firing.oven_shut_until(self, bake: Bake) -> Int? {
  // Any minute from the loading on is free just if it's no earlier than the result.
  claim every time: Int {
    if @bakes.has(bake) and time >= bake.goes_in {
      (time >= (result else bake.goes_in)) == are_done_by(@bakes, bake.goes_in, time)
    }
  }

  claim if result is some(until) { until > bake.goes_in }

  loaded = @bakes.filter(other => other.goes_in <= bake.goes_in)
  loaded.map(other => other.tray_shut_until()).filter(until => until > bake.goes_in).max()
}

// No tray that was in by `loaded_at` needs the door shut after `time`.
spec fn are_done_by(bakes: [Bake], loaded_at: Int, time: Int) -> Bool {
  bakes.all(
    bake => bake.goes_in > loaded_at or bake.goes_in + bake.tray.needs.closed_minutes <= time
  )
}

// The harm to rule out: a student opens the door when their slip allows, and spoils a tray of any
// round that went in before theirs or with it.
pub proof fn opening_when_told_spoils_nothing(
  oven: Oven,
  opens_at: Int,
  round: Size,
  bake: Bake,
  time: Int,
) {
  all = firings(oven, opens_at)

  require round < all.size and all[round].bakes.has(bake)
  require time >= (all[round].oven_shut_until(bake) else bake.goes_in)

  claim every firing in all {
    every other in firing.bakes {
      if other.goes_in <= bake.goes_in { time - other.goes_in >= other.tray.needs.closed_minutes }
    }
  }
}
