// Hands-on and waiting steps: in the recipes, the form and the slips.
import test_tabs { open_tab }
import ./page_helpers { edit_tray, hands_free }
import ./recipes { Recipe }

with test_tabs

test "the recipes have six waiting steps" {
  waiting = Recipe.all.flat_map(recipe => recipe.steps()).filter(step => step.kind == :waiting)
  expect waiting.group_by(step => step.name).keys().sorted()
    == ["Chill", "Cool", "Final proof", "First rise", "Let skins form", "Proof"]
}

test "a step's kind is set in the form whatever its name, and is kept after a reload" {
  tab = open_tab("/")
  edit_tray(tab, "Priya")
  tab.type("Kind of step 2", "Hands-on")
  tab.type("Kind of step 3", "Waiting")
  tab.click("Add a step")
  tab.type("Step 5", "Chill")
  tab.type("Minutes for step 5", "5")
  tab.click("Save")
  tab.reload()
  expect hands_free(tab, "Priya")
    == ["10:20 Shape 15 min, hands free", "10:35 Final proof 40 min, hands free"]
}
