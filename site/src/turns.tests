// Trays that are turned halfway through their bake.
import test_tabs { BrowserTab, css, open_tab }
import ./page_helpers {
  baked_for, choose, class_with_only, deck_class, edit_tray, open_file, open_with, pick_up,
  sheet_lines, ticked, turn_jobs, turns_on_slips, warning_texts,
}
import ./recipes { Recipe }
import ./rules/clock { at }
import ./rules/tray { Tray }

with test_tabs

// The lines of a slip that come after "Ready".
fn oven_lines(tab: BrowserTab, student: Str) -> List<Text> {
  tab.click("Slips")
  lines = tab.texts(css("[aria-label={student}] li"))
  ready = lines.find_where(line => line.contains("Ready")) else panic("no such slip")
  lines[ready + 1..]
}

fn is_ticked(tab: BrowserTab, student: Str) -> Bool {
  edit_tray(tab, student)
  is_checked = tab.is_checked("Turn halfway")
  tab.click("Cancel")
  is_checked
}

test "the tick outlasts a recipe, adding another, a reload and a download" {
  set_time_limit(120s)
  tab = open_with(class_with_only("Deck"))
  tab.click("Add a tray")
  expect not tab.is_checked("Turn halfway")
  tab.type("Student", "Amara")
  tab.click("Turn halfway")
  tab.click("baguettes")
  expect tab.is_checked("Turn halfway")
  tab.click("Save and add another")
  tab.type("Student", "Bruno")
  tab.click("Save")
  expect is_ticked(tab, "Amara") and is_ticked(tab, "Bruno")

  tab.click("Add a tray")
  expect not tab.is_checked("Turn halfway")
  tab.reload()
  expect is_ticked(tab, "Amara") and is_ticked(tab, "Bruno")

  choose(tab, "Download this class")
  [file] = tab.downloads() else panic("one download")
  other = open_tab("/", browser: "home")
  open_file(other, file.name, file.body)
  expect is_ticked(other, "Amara") and is_ticked(other, "Bruno")
}

test "a turn that opens the door too soon is warned of, until the tray is unticked" {
  set_time_limit(120s)
  tab = open_tab("/")
  before = warning_texts(tab)
  edit_tray(tab, "Amara")
  tab.click("Turn halfway")
  tab.click("Save")
  warning = "The door opens at 10:46 to turn Amara’s baguettes, but has to stay shut until 10:55 for Chloé’s country loaf."
  expect warning_texts(tab) == [warning] + before
  expect turn_jobs(tab)
    == ["10:46 Deck Turn Amara’s baguettes on shelf 1 Too soon for Chloé’s country loaf."]
  expect turns_on_slips(tab) == ["10:46 Turn"]
  expect tab.texts(css("[aria-label=Amara] .caution")) == [warning]

  tab.click("Plan")
  edit_tray(tab, "Amara")
  tab.click("Turn halfway")
  tab.click("Save")
  expect warning_texts(tab) == before
}

fn place_for_me(trays: [Tray]) -> BrowserTab {
  tab = open_with(deck_class([], bench: trays))
  tab.click("Place them for me")
  tab
}

fn times_of(lines: [Text]) -> List<Text> { lines.map(line => line.first_bytes(5)) }

test "ticked éclairs share a round, and are turned when their closed-door time ends" {
  set_time_limit(120s)
  students = ["Amara", "Bruno", "Chloé"]
  tab = place_for_me(List.filled_by(3, i => ticked(:eclairs, i, students[i], at(9, 0))))
  expect warning_texts(tab).is_empty() and tab.count(css(".round")) == 1
  expect tab.texts(css(".times")) == ["09:00–09:32", "09:00–09:32", "09:00–09:32"]
  expect times_of(turn_jobs(tab)) == ["09:25", "09:25", "09:25"]
  for student in students {
    expect oven_lines(tab, student)[1..] == ["09:25 Turn", "09:32 Out"]
  }
}

test "six ticked, free loaves take two rounds of three" {
  set_time_limit(120s)
  loaves = List.filled_by(6, i => ticked(:loaf, i, "Student {i}", at(10, 35)))
  tab = place_for_me(loaves.map(loaf => Tray { ..loaf, is_free: true }))
  expect warning_texts(tab).is_empty()
  expect tab.texts(css(".times"))
    == ["10:35–11:13", "10:35–11:13", "10:35–11:13", "11:13–11:51", "11:13–11:51", "11:13–11:51"]
  expect times_of(turn_jobs(tab)) == ["10:55", "10:55", "10:55", "11:33", "11:33", "11:33"]
}

const not_turned = "The door stays shut for the whole bake, so this tray isn’t turned."

test "a tray that's shut in for its whole bake keeps its tick, and its form says it isn't turned" {
  set_time_limit(120s)
  tab = open_with(deck_class([[ticked(:souffles, 1, "Noor", at(10, 0))]]))
  expect warning_texts(tab).is_empty()
  expect turn_jobs(tab).is_empty() and turns_on_slips(tab).is_empty()

  tab.click("Plan")
  edit_tray(tab, "Noor")
  expect tab.is_checked("Turn halfway") and tab.is_visible(not_turned)
  tab.click("Turn halfway")
  expect not tab.is_visible(not_turned)
  tab.click("Turn halfway")

  (closed, time) = each((13, "10:13"), (7, "10:07"), (0, "10:07"))
  tab.type("Door shut for first (min)", "{closed}")
  expect not tab.is_visible(not_turned)
  tab.click("Save")
  expect warning_texts(tab).is_empty()
  expect turn_jobs(tab) == ["{time} Deck Turn Noor’s soufflés on shelf 1"]
  expect turns_on_slips(tab) == ["{time} Turn"]
}

test "the form says that a tray isn't turned just when its figures keep the door shut throughout" {
  set_time_limit(120s)
  tab = open_tab("/")
  tab.click("Add a tray")
  tab.click("Turn halfway")
  (minutes, closed, is_said) =
    each(("1", "1", true), ("1", "0", false), ("0", "0", false), ("", "5", false), ("5", "", false))
  tab.type("Bakes for (min)", minutes)
  tab.type("Door shut for first (min)", closed)
  expect tab.is_visible(not_turned) == is_said
}

test "a turn in another tray's closed-door time isn't moved, and keeps its warning" {
  set_time_limit(120s)
  trays = [ticked(:tart, 1, "Léa", at(10, 0)), Recipe.eclairs.tray(2, "Mateo", at(10, 0))]
  tab = open_with(deck_class([trays]))
  expect warning_texts(tab) == [
    "The door opens at 10:12 to turn Léa’s lemon tart, but has to stay shut until 10:25 for Mateo’s éclairs.",
  ]
  expect turn_jobs(tab)
    == ["10:12 Deck Turn Léa’s lemon tart on shelf 1 Too soon for Mateo’s éclairs."]
}

test "a turn is on the run sheet and the slip, and changes no other time" {
  set_time_limit(120s)
  tab = open_with(deck_class([[ticked(:baguettes, 1, "Amara", at(10, 15))]]))
  expect warning_texts(tab).is_empty()
  expect sheet_lines(tab).map(line => line.text()) == [
    "09:38 Deck Switch on and set to 240°C, with steam",
    "10:15 Deck Put Amara’s baguettes on shelf 1, door shut until 10:25",
    "10:26 Deck Turn Amara’s baguettes on shelf 1",
    "10:37 Deck Take out Amara’s baguettes",
    "10:37 Deck Switch off",
  ]
  expect oven_lines(tab, "Amara") == [
    "10:15 In: Deck, round 1, shelf 1 240°C with steam, door shut until 10:25",
    "10:26 Turn",
    "10:37 Out",
  ]
  expect tab.texts(css(".start strong")) == ["08:00"]
}

test "a turn moves with its round, and goes when its tray is back on the bench" {
  set_time_limit(120s)
  var plan = deck_class([[ticked(:baguettes, 1, "Amara", at(10, 15))]])
  plan.save(Recipe.baguettes.tray(2, "Bruno", at(10, 20)))
  tab = open_with(plan)
  pick_up(tab, "Bruno")
  tab.click("Deck, round 1, shelf 2")
  expect tab.texts(css(".times")) == ["10:20–10:42", "10:20–10:42"]
  expect turn_jobs(tab) == ["10:31 Deck Turn Amara’s baguettes on shelf 1"]
  expect oven_lines(tab, "Amara")[1..] == ["10:31 Turn", "10:42 Out"]
  expect oven_lines(tab, "Bruno")[1..] == ["10:42 Out"]

  tab.click("Plan")
  pick_up(tab, "Amara")
  tab.click("Back to the bench")
  expect is_ticked(tab, "Amara")
  expect turn_jobs(tab).is_empty() and turns_on_slips(tab).is_empty()
}

test "halfway is rounded down, and a bake of one minute has no turn" {
  set_time_limit(120s)
  (minutes, times) = each<(Int, List<Text>)>((25, ["10:12"]), (2, ["10:01"]), (1, []))
  tab = open_with(deck_class([[baked_for(ticked(:tart, 1, "Léa", at(10, 0)), minutes)]]))
  expect turn_jobs(tab) == times.map(time => "{time} Deck Turn Léa’s lemon tart on shelf 1")
  expect turns_on_slips(tab) == times.map(time => "{time} Turn")
}

test "a turn doesn't take its student's hands" {
  var plan = deck_class([[ticked(:baguettes, 1, "Amara", at(10, 15))]])
  plan.save(Recipe.eclairs.tray(2, "Amara", at(11, 0)))
  tab = open_with(plan)
  expect warning_texts(tab).is_empty() and turns_on_slips(tab) == ["10:26 Turn"]
  expect tab.texts(css(".slip li")).has("10:20 Cook the panade 15 min")
}
