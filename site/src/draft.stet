// A tray's form while it's being filled in, when any field may be blank or wrong.
import time { TimeOfDay }
import ./forms { Problem, filled, minutes_of, time_of_day, within }
import ./recipes { Recipe }
import ./rules/clock { Time }
import ./rules/kitchen { Kitchen, Lesson }
import ./rules/round { Refusal }
import ./rules/tray { Celsius, Minutes, Needs, Picture, Steam, Step, StepKind, Tray, Window }
import ./rules/tray { max_celsius, max_minutes, min_celsius, preparation_minutes }

// The id keeps a row's fields with it when the steps are reordered.
pub data StepDraft { key id: Int, name: Text, minutes: Int?, kind: StepKind = :hands_on }

pub data TrayDraft {
  student: Text = "",
  pastry: Text = "",
  picture: Picture = :loaf,
  coolest: Int? = none,
  hottest: Int? = none,
  steam: Steam = :either,
  minutes: Int? = none,
  closed_minutes: Int? = 0,
  turn_halfway: Bool = false,
  ready_at: TimeOfDay? = none,
  keeps: Int? = none,
  steps: List<StepDraft> = [StepDraft { id: 0, name: "Mix", minutes: none }],
}

pub fn TrayDraft.of(saved: Tray) -> TrayDraft {
  TrayDraft {
    student: saved.student,
    pastry: saved.pastry,
    picture: saved.picture,
    coolest: saved.needs.coolest,
    hottest: saved.needs.hottest,
    steam: saved.needs.steam,
    minutes: saved.needs.minutes,
    closed_minutes: saved.needs.closed_minutes,
    turn_halfway: saved.turn_halfway,
    ready_at: if saved.is_free { none } else { time_of_day(saved.ready.from) },
    keeps: saved.keeps(),
    steps: List.filled_by(saved.steps.size, id => {
      step = saved.steps[id]
      StepDraft { id, name: step.name, minutes: step.minutes, kind: step.kind }
    }),
  }
}

// Fills in all that a recipe knows, which leaves whose tray it is, when it's ready and whether it's
// turned.
pub fn TrayDraft.follow(edit self, recipe: Recipe) {
  self = TrayDraft {
    ..TrayDraft.of(recipe.tray(0, @student, 0)),
    ready_at: @ready_at,
    turn_halfway: @turn_halfway,
  }
}

// Whether the figures that have been entered leave no time at which the door may open.
pub fn TrayDraft.is_shut_throughout(self) -> Bool {
  (@minutes, @closed_minutes) is (some(minutes), some(closed)) and 1 <= minutes <= closed
}

pub fn TrayDraft.add_step(edit self) -> Int {
  id = (@steps.map(step => step.id).max() else 0) + 1
  @steps.push(StepDraft { id, name: "", minutes: none })
  id
}

fn TrayDraft.needs(self) -> Needs {
  coolest = within(@coolest, min_celsius, max_celsius, "coolest", "The lowest temperature")
  hottest = within(@hottest, coolest, max_celsius, "hottest", "The highest temperature")
  minutes = within(@minutes, 1, max_minutes, "minutes", "The baking time")
  closed_minutes = within(@closed_minutes, 0, minutes, "closed", "The closed-door time")
  Needs { coolest, hottest, steam: @steam, minutes, closed_minutes }
}

// A blank is worked out from the steps. They begin with the lesson, or at `kept_start` if that's
// later, which is the start of the tray that's being edited.
fn TrayDraft.ready_from(self, lesson: Lesson, kept_start: Int?) -> Time {
  if @ready_at is some(entered) { return minutes_of(entered) }

  preparing = preparation_minutes(@checked_steps())
  fits = preparing + @needs().minutes <= lesson.closes - lesson.opens
  starts = max(kept_start else lesson.opens, lesson.opens)
  if fits and Time.of(starts + preparing) is some(from) { return from }
  fail Problem { field: "ready", message: "Say when the dough is ready." }
}

fn TrayDraft.window(self, from: Time) -> Window {
  keeps = within(@keeps, 0, clock.minutes_a_day - 1 - from, "keeps", "The time that it can wait")
  Window { from, until: from + keeps }
}

spec fn TrayDraft.typed_minutes(self) -> Int { @steps.sum(step => step.minutes else 0) }

// A step that's half filled in is refused, since leaving it out would make the student start late.
fn TrayDraft.checked_steps(self) -> List<Step> {
  claim if succeeds { result.sum(step => Int(step.minutes)) == @typed_minutes() }
  claim if succeeds {
    every step in @steps { step.name.is_blank() or step.minutes is not none }
  }

  begun = @steps.filter(step => not step.name.is_blank() or step.minutes is not none)
  begun.map(step => {
    name = filled(step.name, "step-{step.id}", "Give each step a name.")
    minutes =
      within(step.minutes, 0, max_minutes, "step-minutes-{step.id}", "The time for “{name}”")
    Step { name, minutes, kind: step.kind }
  })
}

// Fails with the first problem, in the order of the form's fields. A blank time needs the steps
// first.
pub fn TrayDraft.tray(self, id: Int, lesson: Lesson, kept_start: Int? = none) -> Tray {
  // Every minute that's typed for a step counts toward the start, and the figures are as typed.
  claim if succeeds {
    result.steps.sum(step => Int(step.minutes)) == @typed_minutes()
  }

  claim if succeeds {
    (needs, ready) = (result.needs, result.ready)
    result.id == id
      and @coolest == Int(needs.coolest)
      and @hottest == Int(needs.hottest)
      and @steam == needs.steam
      and @minutes == Int(needs.minutes)
      and @closed_minutes == Int(needs.closed_minutes)
      and @turn_halfway == result.turn_halfway
      and @keeps == ready.until - ready.from
      and result.is_free == (@ready_at is none)
  }

  claim if succeeds and @ready_at is some(entered) {
    result.ready.from == entered.hour * 60 + entered.minute
  }

  claim if succeeds and @ready_at is none {
    result.ready.from - @typed_minutes() == max(kept_start else lesson.opens, lesson.opens)
      and @typed_minutes() + result.needs.minutes <= lesson.closes - lesson.opens
  }

  student = filled(@student, "student", "Say whose tray this is.")
  pastry = filled(@pastry, "pastry", "Say what’s on the tray.")
  needs = @needs()
  ready = @window(@ready_from(lesson, kept_start))
  is_free = @ready_at is none
  Tray {
    id,
    student,
    pastry,
    picture: @picture,
    needs,
    ready,
    steps: @checked_steps(),
    is_free,
    turn_halfway: @turn_halfway,
  }
}

// Another tab may change the tray, or delete it and use its id again. The form then adds a tray, so
// that neither tab's work is lost.
pub fn edited_id(plan: Kitchen, shown: Tray?) -> Int? {
  tray = try shown
  if plan.find(tray.id) == tray { tray.id } else { none }
}

pub fn edited_start(plan: Kitchen, shown: Tray?) -> Int? {
  if edited_id(plan, shown) is none { none } else { shown?.starts_at() }
}

// `shown` is the tray that the form was filled from, if there was one. Returns the tray as it's
// saved, and the reason if it has lost its place.
pub fn TrayDraft.save_to(self, edit plan: Kitchen, shown: Tray?) -> (Tray, Refusal?) {
  claim if succeeds { plan.copies(result.0) == 1 } else { identical(plan, old plan) }

  // The harm to rule out: a form erases or changes a tray that it never showed.
  claim every tray: Tray {
    if shown != tray and (old plan).copies(tray) > 0 { plan.copies(tray) == 1 }
  }

  // An edit takes the place of the tray that it was made to, and nothing else is added.
  claim every tray: Tray {
    if succeeds and tray != result.0 and plan.copies(tray) > 0 {
      shown != tray and (old plan).copies(tray) > 0
    }
  }

  id = edited_id(plan, shown) else plan.unused_id()
  tray = @tray(id, plan.lesson, kept_start: edited_start(plan, shown))
  refusal = plan.save(tray)
  (tray, refusal)
}

// When the student would start, once enough has been filled in to tell.
pub fn TrayDraft.starts_at(self, lesson: Lesson, kept_start: Int? = none) -> Int? {
  claim if result is some(starts) {
    if @ready_at is some(entered) {
      starts + @typed_minutes() == entered.hour * 60 + entered.minute
    } else {
      starts == max(kept_start else lesson.opens, lesson.opens)
    }
  }

  steps = @checked_steps() catch _ { return none }
  from = @ready_from(lesson, kept_start) catch _ { return none }
  from - preparation_minutes(steps)
}
