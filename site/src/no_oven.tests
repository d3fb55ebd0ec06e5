// What the instructor is told of the trays that are still on the bench.
import test_tabs { BrowserTab, css, open_tab, wait }
import ./page_helpers {
  choose, class_with_only, edit_tray, on_bench, open_with, pick_up, sheet_lines,
}
import ./recipes { Recipe }
import ./rules/clock { at }

with test_tabs

const all_clear = "No dough waits too long, and no door opens too soon."

const example_list: List<Text> = [
  "No oven yet",
  "Oskar’s cinnamon swirls, ready 10:35–11:00",
  "Noor’s soufflés, ready 11:00–11:05",
  "Priya’s baguettes, ready 11:20–11:40",
]

// The line in the warnings panel, which Rehearse has to have too.
fn reminder(tab: BrowserTab) -> List<Text> {
  tab.click("Rehearse")
  rehearsed = tab.texts(css(".unplaced"))
  tab.click("Plan")
  expect tab.texts(css(".warnings .unplaced")) == rehearsed
  rehearsed
}

fn listed(tab: BrowserTab) -> List<Text> { tab.texts(css(".run-sheet :is(h2, .no-oven li)")) }

test "the example's three trays with no oven are counted, but not as warnings" {
  tab = open_tab("/")
  expect reminder(tab) == ["3 trays have no oven yet."]
  expect tab.texts(css(".warnings .badge")) == ["2"] and tab.count(css(".warnings li")) == 2
  expect tab.count(css(".warnings button")) == 3
}

test "the run sheet names them in the bench's order, for any oven and in print" {
  set_time_limit(120s)
  tab = open_tab("/")
  tab.click("Run sheet")
  if each(false, true) {
    tab.click("Filter by Oven")
    tab.click(css("label:has(input)", showing: "Deck"))
    expect sheet_lines(tab).map(line => line.oven) == List.filled(13, Text("Deck"))
  }

  expect listed(tab) == example_list
  tab.set_printing(true)
  expect listed(tab) == example_list
}

test "placing them takes the line and the list away, and Undo brings both back" {
  set_time_limit(120s)
  tab = open_tab("/")
  tab.click("Place them for me")
  expect reminder(tab).is_empty()
  lines = sheet_lines(tab, is_printed: true)
  expect lines.count(line => line.task.starts_with("Put ")) == 16
  expect lines.count(line => line.task.starts_with("Take out ")) == 16
  tab.set_printing(true)
  expect listed(tab).is_empty()

  tab.set_printing(false)
  tab.click("Undo")
  expect listed(tab) == example_list
  expect reminder(tab) == ["3 trays have no oven yet."]
}

test "empty ovens get no all-clear, and a run sheet that names everyone" {
  set_time_limit(120s)
  tab = open_tab("/")
  choose(tab, "Empty the ovens")
  expect reminder(tab) == ["16 trays have no oven yet."] and not tab.is_visible(all_clear)
  tab.click("Run sheet")
  tab.set_printing(each(false, true))
  expect listed(tab)[..2] == ["No oven yet", "Jun’s macarons, ready 09:20–09:40"]

  // Of two that are ready in one minute, the one that was added first comes first.
  expect listed(tab)[1..].map(line => Text(line.cut_text("’").0)).join(" ")
    == "Jun Greta Kofi Farid Mateo Léa Amara Bruno Ivo Chloé Oskar Hana Noor Dev Elif Priya"
}

test "a tray that no oven can take holds back the all-clear until it's removed" {
  set_time_limit(120s)
  var plan = class_with_only("Convection")
  plan.save(Recipe.eclairs.tray(1, "Farid", at(9, 30)))
  plan.save(Recipe.baguettes.tray(2, "Amara", at(10, 20)))
  tab = open_with(plan)
  tab.click("Place them for me")
  expect reminder(tab) == ["1 tray has no oven yet."] and not tab.is_visible(all_clear)
  expect tab.texts(css(".warnings .badge")) == ["0"]
  tab.click("Run sheet")
  expect tab.texts(css(".no-oven li, tbody td:nth-child(3)")) == [
    "Amara’s baguettes, ready 10:20–10:40",
    "Switch on and set to 190°C, no steam",
    "Put Farid’s éclairs on shelf 1, door shut until 09:55",
    "Take out Farid’s éclairs",
    "Switch off",
  ]

  tab.click("Plan")
  edit_tray(tab, "Amara")
  tab.click("Delete")
  expect reminder(tab).is_empty() and tab.is_visible(all_clear)
  expect sheet_lines(tab).size == 4 and listed(tab).is_empty()
}

test "a toast doesn't go on giving the all-clear after an undo" {
  tab = open_tab("/")
  choose(tab, "Plan every tray afresh")
  expect tab.is_visible("Every tray has an oven, and there are no warnings.")
  tab.click("Undo")
  expect tab.is_visible("3 trays have no oven yet.")
  expect not tab.is_visible("Every tray has an oven, and there are no warnings.")
}

type Benching = undo | by_hand | emptying | new_tray | another_tab

test "however a tray comes to the bench, nothing on the page says that all have ovens" {
  set_time_limit(120s)
  tab = open_tab("/")
  if each(true, false) {
    choose(tab, "Plan every tray afresh")
  } else {
    tab.click("Place them for me")
  }

  expect tab.has_text(css(".toast"), "Every tray has an oven")
  match each(Benching.all) {
    :undo => tab.click("Undo")
    :by_hand => {
      pick_up(tab, "Amara")
      tab.click("Back to the bench")
    }
    :emptying => choose(tab, "Empty the ovens")
    :new_tray => {
      tab.click("Add a tray")
      tab.type("Student", "Quinn")
      tab.click("lemon tart")
      tab.type("Dough is ready at", "10:00")
      tab.click("Save")
    }
    :another_tab => choose(open_tab("/"), "Empty the ovens")
  }

  expect not on_bench(tab).is_empty()
  expect not tab.screen().contains("Every tray has an oven") and not tab.is_visible(all_clear)
}

test "otherwise the toast stays for its five seconds" {
  tab = open_tab("/")
  choose(tab, "Plan every tray afresh")
  wait(4s)
  expect tab.count(css(".toast")) == 1
  wait(2s)
  expect tab.count(css(".toast")) == 0
}
