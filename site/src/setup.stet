// The form for the lesson and its ovens, while it's being filled in.
import time { TimeOfDay }
import unicode
import ./forms { Problem, filled, minutes_of, time_of_day, within }
import ./rules/kitchen { Kitchen, Lesson }
import ./rules/oven { Model, max_rate, max_shelves }

// An oven that's already in the plan has its number there as its id, and a new one a higher id.
pub data OvenDraft {
  key id: Int,
  name: Text = "",
  shelves: Int? = 3,
  has_steam: Bool = false,
  heats: Int? = 8,
  cools: Int? = 4,
}

// All that the form sets.
pub data Settings { lesson: Lesson, models: List<Model> }

fn Settings.of(plan: Kitchen) -> Settings {
  Settings { lesson: plan.lesson, models: plan.ovens.map(oven => oven.model) }
}

// `shown` is what the form was filled from.
pub data SetupDraft {
  shown: Settings,
  title: Text,
  opens: TimeOfDay?,
  closes: TimeOfDay?,
  ovens: List<OvenDraft>,
  next_id: Int,
}

pub fn SetupDraft.of(plan: Kitchen) -> SetupDraft {
  ovens = List.filled_by(plan.ovens.size, id => {
    Model { name, shelves, has_steam, heats, cools } = plan.ovens[id].model
    OvenDraft { id, name, shelves, has_steam, heats, cools }
  })

  (opens, closes) = (time_of_day(plan.lesson.opens), time_of_day(plan.lesson.closes))
  SetupDraft {
    shown: Settings.of(plan),
    title: plan.lesson.title,
    opens,
    closes,
    ovens,
    next_id: plan.ovens.size,
  }
}

pub fn SetupDraft.add_oven(edit self) -> Int {
  @ovens.push(OvenDraft { id: @next_id })
  @next_id += 1
  @next_id - 1
}

fn SetupDraft.lesson(self) -> Lesson {
  title = filled(@title, "title", "Give the class a name.")
  opens =
    minutes_of(@opens else fail Problem { field: "opens", message: "Say when the lesson starts." })
  closes =
    minutes_of(@closes else fail Problem { field: "closes", message: "Say when the lesson ends." })
  if closes <= opens {
    fail Problem { field: "closes", message: "The lesson has to end after it starts." }
  }

  Lesson { title, opens, closes }
}

// A slip gives an oven by its name alone, so no two may have the same one.
fn OvenDraft.model(self, earlier: [OvenDraft]) -> Model {
  name = filled(@name, "name-{@id}", "Give each oven a name.")
  if earlier.any(other => unicode.name_key(other.name) == unicode.name_key(name)) {
    fail Problem { field: "name-{@id}", message: "Two ovens are called “{name}”." }
  }

  shelves = within(@shelves, 1, max_shelves, "shelves-{@id}", "The number of shelves")
  heats = within(@heats, 1, max_rate, "heats-{@id}", "The heating rate")
  cools = within(@cools, 1, max_rate, "cools-{@id}", "The cooling rate")
  Model { name, shelves, has_steam: @has_steam, heats, cools }
}

// The plan with these settings. A tray that loses its shelf, its steam or its oven goes to the
// bench.
pub fn SetupDraft.applied_to(self, plan: Kitchen) -> Kitchen {
  claim if succeeds { result.has_same_trays_as(plan) }

  // The form sets every field, and knows an oven by its number, so it only suits what it showed.
  if Settings.of(plan) != @shown {
    message = "Another tab has changed the lesson or the ovens. Cancel, and open this again."
    fail Problem { field: "title", message }
  }

  var changed = copy plan
  changed.lesson = @lesson()
  for i, form in @ovens {
    model = form.model(@ovens[..i])
    if 0 <= form.id < plan.ovens.size {
      changed.refit_oven(form.id, model)
    } else {
      changed.add_oven(model)
    }
  }

  for number in reverse 0..plan.ovens.size {
    if not @ovens.any(form => form.id == number) { changed.remove_oven(number) }
  }

  changed
}
