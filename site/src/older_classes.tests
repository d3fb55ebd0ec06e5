// Classes that earlier versions of the page saved or downloaded.
import test_tabs { css, open_tab }
import ./example
import ./page_helpers {
  choose, class_with_only, hands_free, on_bench, open_file, open_with, saved_plan, turn_jobs,
  turns_on_slips, warning_texts,
}
import ./rules/plan_file
import ./rules/samples { a_kitchen, a_tray }

with test_tabs

// The example class, as the page wrote it before steps had kinds.
const example_before_step_kinds: Str = embed "example_before_step_kinds.json"

// The example class, as the page wrote it before a tray could be turned.
const example_before_turns: Str = embed "example_before_turns.json"

test "a plan that the first version saved is read as it was" {
  saved = """
    \{"lesson":\{"title":"Test","opens":480,"closes":780},"ovens":[
    \{"model":\{"name":"Deck","shelves":3,"has_steam":true,"heats":10,"cools":4},"rounds":[
    \{"load":[\{"shelf":0,"tray":\{"id":1,"student":"Student 1","pastry":"buns","picture":"brioche",
    "needs":\{"coolest":180,"hottest":200,"steam":"needed","minutes":20,"closed_minutes":5},
    "ready":\{"from":600,"until":630},
    "steps":[\{"name":"Mix","minutes":15},\{"name":"Prove","minutes":45}]}}],"loading":"as_ready"}]},
    \{"model":\{"name":"Spare","shelves":3,"has_steam":true,"heats":10,"cools":4},"rounds":[]}],
    "bench":[]}
    """
  plan = a_kitchen([[a_tray(1, steam: :needed, closed: 5)]], loading: :as_ready)
  expect plan_file.read(saved) == plan
}

test "a class from before step kinds opens as it was, whether it was saved or downloaded" {
  set_time_limit(120s)
  tab = open_tab("/")
  choose(tab, "Empty the ovens")
  if each(true, false) {
    tab.store(:local, "kitchen", example_before_step_kinds)
    tab.reload()
  } else {
    open_file(tab, "older.json", example_before_step_kinds.bytes)
  }

  expect tab.count(css(".alert")) == 0
  expect warning_texts(tab).size == 2 and on_bench(tab).size == 3
  expect hands_free(tab, "Amara")
    == ["08:25 First rise 1 h, hands free", "09:40 Final proof 40 min, hands free"]

  starts = tab.texts(css(".slip > header"))
  choose(tab, "Plan every tray afresh")
  expect starts.size == 16 and tab.texts(css(".slip > header")) == starts
}

test "an older step is waiting only if it has exactly one of the six names" {
  expect plan_file.read(example_before_step_kinds) == example.class()

  name = each("first rise", "First rise ", "First rise again", "Rest")
  plan = plan_file.read(example_before_step_kinds.replace("First rise", name)) else panic("unread")
  expect plan.trays()[0].steps.map(step => step.kind) == [:hands_on, :hands_on, :hands_on, :waiting]
}

test "the example has nothing ticked, nor has one that was saved or downloaded before turns" {
  set_time_limit(120s)
  tab = open_with(class_with_only("Deck"))
  if each(true, false) {
    tab.store(:local, "kitchen", example_before_turns)
    tab.reload()
  } else {
    open_file(tab, "older.json", example_before_turns.bytes)
  }

  expect tab.count(css(".alert")) == 0 and tab.count(css(".oven")) == 3
  expect warning_texts(tab).size == 2 and on_bench(tab).size == 3
  expect saved_plan(tab) == example.class()
  expect turn_jobs(tab).is_empty() and turns_on_slips(tab).is_empty()
  expect not example.class().trays().any(tray => tray.turn_halfway)
}
