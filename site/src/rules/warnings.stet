// What's allowed in a plan, but would spoil a bake or the lesson.
import ./hands { Clash }
import ./kitchen { Kitchen, Lesson }
import ./oven { Oven }
import ./slips
import ./timetable { Bake, Opening, bakes_in }
import ./tray { Step, Tray }

pub type Warning =
  | door(opener: Bake, opening: Opening, disturbed: Bake)
  | left_too_long(Bake)
  | after_closing(Bake)
  | before_opening(Tray)
  | two_at_once(Clash)

// The trays that a warning is about. The one that would suffer comes first.
pub fn Warning.trays(self) -> List<Tray> {
  match self {
    :door(opener, _, disturbed) => [disturbed.tray, opener.tray]
    :left_too_long(bake) | :after_closing(bake) => [bake.tray]
    :before_opening(tray) => [tray]
    :two_at_once(clash) => [clash.one, clash.other]
  }
}

pub fn Warning.involves(self, id: Int) -> Bool { @trays().any(tray => tray.id == id) }

// This weighs the most, since it leaves a student with a slip that can't be followed at all.
pub fn weight_of_overlap(minutes: Int) -> Int {
  if minutes > 0 { 500 + minutes } else { 0 }
}

// How bad it is, for comparing plans. Having a warning at all counts for more than its minutes do.
pub fn Warning.weight(self, lesson: Lesson) -> Int {
  match self {
    :door(..) => 100
    :left_too_long(bake) => 100 + bake.goes_in - bake.tray.ready.until
    :after_closing(bake) => 50 + bake.comes_out - lesson.closes
    :before_opening(tray) => 50 + lesson.opens - slips.starts_on_the_day(tray)
    :two_at_once(clash) => weight_of_overlap(clash.minutes)
  }
}

// These two give the rules again, without the helpers that the code uses.
spec fn warns_of_door(warnings: [Warning], opener: Bake, bake: Bake) -> Bool {
  (shut, until) = (bake.goes_in, bake.goes_in + bake.tray.needs.closed_minutes)
  (minutes, closed) = (opener.tray.needs.minutes, opener.tray.needs.closed_minutes)
  (if shut < opener.goes_in < until { warnings.has(:door(opener, :loading, bake)) })
    and (if opener.tray.turn_halfway
        and minutes > max(1, closed)
        and shut < opener.goes_in + max(minutes / 2, closed) < until {
          warnings.has(:door(opener, :turn, bake))
        })
    and (if shut < opener.comes_out < until { warnings.has(:door(opener, :removal, bake)) })
}

spec fn is_real(warning: Warning, bakes: [Bake], lesson: Lesson) -> Bool {
  match warning {
    :door(opener, opening, bake) => {
      (minutes, closed) = (opener.tray.needs.minutes, opener.tray.needs.closed_minutes)
      time = match opening {
        :loading => opener.goes_in
        :turn => opener.goes_in + max(minutes / 2, closed)
        :removal => opener.comes_out
      }

      bakes.has(opener)
        and (opening != :turn or (opener.tray.turn_halfway and minutes > max(1, closed)))
        and bakes.has(bake)
        and 0 < time - bake.goes_in < bake.tray.needs.closed_minutes
    }
    :left_too_long(bake) => bakes.has(bake) and bake.goes_in > bake.tray.ready.until
    :after_closing(bake) => bakes.has(bake) and bake.comes_out > lesson.closes
    :before_opening(_) | :two_at_once(_) => false
  }
}

// The warnings about one bake, among all those in its oven.
fn about(bake: Bake, bakes: [Bake], lesson: Lesson) -> List<Warning> {
  claim every opener in bakes { warns_of_door(result, opener, bake) }
  claim if bake.goes_in > bake.tray.ready.until { result.has(:left_too_long(bake)) }
  claim if bake.comes_out > lesson.closes { result.has(:after_closing(bake)) }
  claim if bakes.has(bake) { result.all(warning => is_real(warning, bakes, lesson)) }

  var found = List<Warning>()
  for opener in bakes {
    if bake.is_disturbed_at(opener.goes_in) { found.push(:door(opener, :loading, bake)) }
    if opener.is_turned() and bake.is_disturbed_at(opener.turn_time()) {
      found.push(:door(opener, :turn, bake))
    }

    if bake.is_disturbed_at(opener.comes_out) { found.push(:door(opener, :removal, bake)) }
  }

  if bake.goes_in > bake.tray.ready.until { found.push(:left_too_long(bake)) }
  if bake.comes_out > lesson.closes { found.push(:after_closing(bake)) }
  found
}

// Every bake in an oven is compared with every other, so this doesn't rest on rounds being apart.
pub fn among(bakes: [Bake], lesson: Lesson) -> List<Warning> {
  claim every bake in bakes {
    every opener in bakes { warns_of_door(result, opener, bake) }
  }

  claim every bake in bakes {
    (bake.goes_in <= bake.tray.ready.until or result.has(:left_too_long(bake)))
      and (bake.comes_out <= lesson.closes or result.has(:after_closing(bake)))
  }

  bakes.flat_map(bake => about(bake, bakes, lesson))
}

pub fn in_oven(oven: Oven, lesson: Lesson) -> List<Warning> {
  spec all = bakes_in(timetable.firings(oven, lesson.opens))
  claim every bake in all {
    every opener in all { warns_of_door(result, opener, bake) }
  }

  claim every bake in all {
    bake.goes_in <= bake.tray.ready.until or result.has(:left_too_long(bake))
  }

  claim every bake in all {
    bake.comes_out <= lesson.closes or result.has(:after_closing(bake))
  }

  claim result.all(warning => is_real(warning, all, lesson))

  among(bakes_in(timetable.firings(oven, lesson.opens)), lesson)
}

// A step that's begun on an earlier day is taken to be meant, as for a night in the fridge.
fn starts_too_early(tray: Tray, lesson: Lesson) -> Bool {
  claim result == needs_longer(tray, lesson)

  0 <= slips.starts_on_the_day(tray) < lesson.opens
}

// These steps don't fit between the lesson's start and the dough's time, but do fit into that day.
spec fn overflow(steps: [Step], tray: Tray, lesson: Lesson) -> Bool {
  minutes = steps.sum(step => Int(step.minutes))
  tray.ready.from - lesson.opens < minutes <= tray.ready.from
}

// That's so of all the tray's steps, or of those from any one of them on.
spec fn needs_longer(tray: Tray, lesson: Lesson) -> Bool {
  overflow(tray.steps, tray, lesson)
    or any first in 0..tray.steps.size { overflow(tray.steps[first..], tray, lesson) }
}

// The warnings that a move can change. No choice of oven changes when a student does a step.
pub fn in_ovens(kitchen: Kitchen) -> List<Warning> {
  kitchen.ovens.flat_map(oven => in_oven(oven, kitchen.lesson))
}

pub fn in_kitchen(kitchen: Kitchen) -> List<Warning> {
  claim every oven in kitchen.ovens {
    every warning in in_oven(oven, kitchen.lesson) { result.has(warning) }
  }

  claim every tray: Tray {
    if kitchen.copies(tray) > 0 and needs_longer(tray, kitchen.lesson) {
      result.has(:before_opening(tray))
    }
  }

  // The harm to rule out: a student is given two hands-on steps at once, and nobody is told.
  claim every one: Tray, other: Tray {
    if kitchen.copies(one) > 0
        and kitchen.copies(other) > 0
        and hands.are_a_pair(one, other)
        and hands.are_ever_both_in_hand(one, other) {
      result.any(
        warning => warning is :two_at_once(clash) and clash.one == one and clash.other == other
      )
    }
  }

  // There are no false alarms.
  claim every warning in result {
    if warning is :before_opening(tray) {
      kitchen.copies(tray) > 0 and needs_longer(tray, kitchen.lesson)
    } else if warning is :two_at_once(clash) {
      kitchen.copies(clash.one) > 0
        and kitchen.copies(clash.other) > 0
        and hands.are_a_pair(clash.one, clash.other)
        and hands.is_real(clash)
    } else {
      any oven in kitchen.ovens { in_oven(oven, kitchen.lesson).has(warning) }
    }
  }

  trays = kitchen.trays()
  early = trays.filter(tray => starts_too_early(tray, kitchen.lesson))
  clashes = hands.clashes(trays)
  prove every clash in clashes {
    kitchen.copies(clash.one) > 0 and kitchen.copies(clash.other) > 0
  }

  in_ovens(kitchen)
    + early.map(tray => Warning.before_opening(tray))
    + clashes.map(clash => Warning.two_at_once(clash))
}

// Whether the instructor may be told that all is well.
pub fn is_all_clear(kitchen: Kitchen) -> Bool {
  claim result
    == (in_kitchen(kitchen).is_empty() and every tray: Tray {
      if kitchen.copies(tray) > 0 { kitchen.ovens.any(oven => oven.copies(tray) > 0) }
    })

  kitchen.bench.is_empty() and in_kitchen(kitchen).is_empty()
}
