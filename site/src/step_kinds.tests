// Hands-on and waiting steps: in the recipes, the form, the slips and older classes.
import test_tabs { BrowserTab, css, open_tab }
import ./example
import ./page_helpers { choose, edit_tray, on_bench, open_file, warning_texts }
import ./recipes { Recipe }
import ./rules/plan_file

with test_tabs

// The example class, as the page wrote it before steps had kinds.
const older_example: Str = embed "example_before_step_kinds.json"

fn hands_free(tab: BrowserTab, student: Str) -> List<Text> {
  tab.click("Slips")
  tab.texts(css("[aria-label={student}] li")).filter(line => line.contains("hands free"))
}

test "the recipes have six waiting steps" {
  waiting = Recipe.all.flat_map(recipe => recipe.steps()).filter(step => step.kind == :waiting)
  expect waiting.group_by(step => step.name).keys().sorted()
    == ["Chill", "Cool", "Final proof", "First rise", "Let skins form", "Proof"]
}

test "a step's kind is set in the form whatever its name, and is kept after a reload" {
  tab = open_tab("/")
  edit_tray(tab, "Priya")
  tab.type("Kind of step 2", "Hands-on")
  tab.type("Kind of step 3", "Waiting")
  tab.click("Add a step")
  tab.type("Step 5", "Chill")
  tab.type("Minutes for step 5", "5")
  tab.click("Save")
  tab.reload()
  expect hands_free(tab, "Priya")
    == ["10:20 Shape 15 min, hands free", "10:35 Final proof 40 min, hands free"]
}

test "an older class opens as it was, whether it was saved or downloaded" {
  set_time_limit(120s)
  tab = open_tab("/")
  choose(tab, "Empty the ovens")
  if each(true, false) {
    tab.store(:local, "kitchen", older_example)
    tab.reload()
  } else {
    open_file(tab, "older.json", older_example.bytes)
  }

  expect tab.count(css(".alert")) == 0
  expect warning_texts(tab).size == 2 and on_bench(tab).size == 3
  expect hands_free(tab, "Amara")
    == ["08:25 First rise 1 h, hands free", "09:40 Final proof 40 min, hands free"]

  starts = tab.texts(css(".slip > header"))
  choose(tab, "Plan every tray afresh")
  expect starts.size == 16 and tab.texts(css(".slip > header")) == starts
}

test "an older step is waiting only if it has exactly one of the six names" {
  expect plan_file.read(older_example) == example.class()

  name = each("first rise", "First rise ", "First rise again", "Rest")
  plan = plan_file.read(older_example.replace("First rise", name)) else panic("unread")
  expect plan.trays()[0].steps.map(step => step.kind) == [:hands_on, :hands_on, :hands_on, :waiting]
}
