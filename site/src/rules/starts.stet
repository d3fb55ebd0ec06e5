// When a free tray starts, given when it goes into the oven and what else its student is doing.
import ./clock { minutes_a_day }
import ./hands { Stint }
import ./kitchen { Lesson }
import ./tray { Tray, Window, preparation_minutes }

fn earliest_ready(tray: Tray, lesson: Lesson) -> Int {
  lesson.opens + preparation_minutes(tray.steps)
}

fn latest_ready(tray: Tray) -> Int { minutes_a_day - 1 - tray.keeps() }

pub fn can_choose(tray: Tray, lesson: Lesson) -> Bool {
  claim result
    == (tray.is_free
      and lesson.opens
          + tray.steps.sum(step => Int(step.minutes))
          + tray.ready.until
          - tray.ready.from
        <= 23 * 60 + 59)

  tray.is_free and earliest_ready(tray, lesson) <= latest_ready(tray)
}

// All that the page may do to a tray: slide a free one's window to where every step fits between
// the lesson's start and the dough's time.
pub spec fn is_chosen_for(tray: Tray, was: Tray, lesson: Lesson) -> Bool {
  was.is_free
    and tray == Tray { ..was, ready: tray.ready }
    and tray.ready.until - tray.ready.from == was.ready.until - was.ready.from
    and lesson.opens + was.steps.sum(step => Int(step.minutes)) <= tray.ready.from
}

// The tray, ready as near to `wanted` as it can be if it starts in the lesson and its window ends
// that day. One whose start can't be chosen keeps its time.
pub fn ready_near(tray: Tray, wanted: Int, lesson: Lesson) -> Tray {
  claim if can_choose(tray, lesson) { is_chosen_for(result, tray, lesson) } else { result == tray }

  if not can_choose(tray, lesson) { return tray }
  from = wanted.clamp(earliest_ready(tray, lesson), latest_ready(tray))
  Tray { ..tray, ready: Window { from, until: from + tray.keeps() } }
}

// The tray, ready in the minute that it goes in. If that needs hands that are `busy`, it's ready
// just enough earlier not to, so long as the dough can wait that long.
pub fn ready_for(tray: Tray, goes_in: Int, busy: [Stint], lesson: Lesson) -> Tray {
  prompt = ready_near(tray, goes_in, lesson)

  // Starting this tray earlier comes to the same as putting the others off.
  advance = hands.delay_to_clear(busy, hands.stints(prompt))
  early = ready_near(tray, prompt.ready.from - advance, lesson)
  is_clear = early.ready.from + advance == prompt.ready.from
  if is_clear and goes_in <= early.ready.until { early } else { prompt }
}
