// Adding, changing and deleting trays.
import test_tabs { css, open_tab, role }
import ./page_helpers { edit_tray, in_round, on_bench, pick_up, saved_plan }
import ./rules/tray { Needs, Step, Tray, Window }

with test_tabs

test "a tray is added from a recipe, and its start time follows the steps" {
  tab = open_tab("/")
  tab.click("Add a tray")
  tab.type("Student", "Quinn")
  tab.click("macarons")
  tab.type("Dough is ready at", "10:45")
  expect tab.is_visible("Start mixing at 09:30")

  tab.click("Add a step")
  expect tab.is_focused("Step 5")
  tab.type("Step 5", "Tap out the bubbles")
  tab.type("Minutes for step 5", "2")
  tab.click("Remove step 2")
  expect tab.is_visible("Start mixing at 09:43")

  tab.click("Save")
  expect on_bench(tab) == ["Oskar", "Quinn", "Noor", "Priya"]
  expect tab.texts(css(".bench li:nth-child(2) .wants span"))
    == ["Ready 10:45–11:05", "145–155° · dry · 16 min"]
}

test "each field of a tray that's typed from nothing is saved as that figure" {
  set_time_limit(120s)
  tab = open_tab("/")
  tab.click("Add a tray")
  for (field, typed) in [
    ("Student", "Quinn"),
    ("Pastry", "panettone"),
    ("Lowest °C", "161"),
    ("Highest °C", "173"),
    ("Bakes for (min)", "55"),
    ("Door shut for first (min)", "35"),
    (role(:field, "Steam"), "Must stay dry"),
    ("Dough is ready at", "11:07"),
    ("Can then wait (min)", "13"),
  ] {
    tab.type(field, typed)
  }

  steps = List.filled_by(9, i => Step { name: "Fold {i + 1}", minutes: 10 + i })
  for i, step in steps {
    if i > 0 { tab.click("Add a step") }
    tab.type("Step {i + 1}", step.name)
    tab.type("Minutes for step {i + 1}", "{step.minutes}")
  }

  expect tab.is_visible("Start mixing at 09:01")
  tab.click("Save")
  expect saved_plan(tab).find(17) == Tray {
    id: 17,
    student: "Quinn",
    pastry: "panettone",
    picture: :loaf,
    needs: Needs { coolest: 161, hottest: 173, steam: :dry, minutes: 55, closed_minutes: 35 },
    ready: Window { from: 667, until: 680 },
    steps,
  }
}

test "a half-filled form says what's missing, and saves nothing" {
  tab = open_tab("/")
  tab.click("Add a tray")
  tab.click("brioche")
  tab.type("Student", "Quinn")
  tab.type("Minutes for step 2", "720")
  tab.click("Save")
  expect tab.texts(css(".outcome")) == ["Say when the dough is ready."]
  expect tab.is_focused("Dough is ready at")

  tab.press("escape")
  expect on_bench(tab).size == 3
  tab.click("Add a tray")
  expect tab.value("Student") == ""
}

test "saving and adding another keeps all but the name, so a second press adds no twin" {
  tab = open_tab("/")
  tab.click("Add a tray")
  tab.click("brioche")
  tab.type("Student", "Quinn")
  tab.type("Dough is ready at", "12:00")
  tab.click("Save and add another")
  tab.click("Save and add another")
  expect tab.texts(css(".outcome")) == ["Say whose tray this is."]
  tab.type("Student", "Rosa")
  tab.click("Save")
  expect on_bench(tab) == ["Oskar", "Noor", "Priya", "Quinn", "Rosa"]
}

test "a longer bake keeps its shelf, and moves the round's end" {
  tab = open_tab("/")
  edit_tray(tab, "Greta")
  tab.type("Bakes for (min)", "40")
  tab.click("Save")
  expect in_round(tab, "Combi", 1) == ["Farid", "Greta"]
  expect tab.texts(css("[aria-label=Combi] .when"))[0] == "09:30–10:10"
}

test "a tray that's changed to need steam leaves its dry round" {
  tab = open_tab("/")
  edit_tray(tab, "Greta")
  tab.type(role(:field, "Steam"), "Needs steam")
  tab.click("Save")
  expect tab.is_visible(
    "Moved to the bench. The steam for Greta’s madeleines would spoil Farid’s éclairs."
  )
  expect in_round(tab, "Combi", 1) == ["Farid"] and on_bench(tab)[0] == "Greta"
}

test "a deleted tray comes back with Undo" {
  tab = open_tab("/")
  edit_tray(tab, "Jun")
  tab.click("Delete")
  expect in_round(tab, "Convection", 1) == ["Kofi"]
  tab.click("Undo")
  expect in_round(tab, "Convection", 1) == ["Jun", "Kofi"]
}

test "a mistyped closed-door time is never taken for none" {
  tab = open_tab("/")
  tab.click("Add a tray")
  tab.click("éclairs")
  tab.type("Student", "Quinn")
  tab.type("Dough is ready at", "12:00")
  tab.type("Door shut for first (min)", "2o")
  tab.click(each("Save", "Save and add another"))
  expect on_bench(tab).size == 3
}

test "a dry tray is refused by a round that has steam" {
  tab = open_tab("/")
  edit_tray(tab, "Hana")
  tab.type(role(:field, "Steam"), "Needs steam")
  tab.click("Save")
  pick_up(tab, "Noor")
  expect tab.has_text("Combi, round 2, shelf 3", "This round has steam")
  tab.click("Combi, round 2, shelf 3")
  expect tab.is_visible("The steam for Hana’s brioche would spoil Noor’s soufflés.")
}

test "the table has a tray's figures, and follows an edit" {
  tab = open_tab("/")
  tab.click("Trays")
  expect tab.texts(css("tbody b"))[..3] == ["Amara", "Bruno", "Chloé"]
  tab.type(css("input[type=search]"), "lea")
  tab.click("Edit Léa’s lemon tart")
  tab.type("Door shut for first (min)", "12")
  tab.click("Save")
  expect tab.texts(css("tbody td:not(:last-child)")) == [
    "Léa",
    "lemon tart",
    "165–185°",
    "Must stay dry",
    "25 min",
    "12 min",
    "08:30",
    "10:00–11:00",
    "Convection, round 2, shelf 1",
  ]
}

test "a form that's left open never overwrites another tab's new tray" {
  (slow, quick) = (open_tab("/"), open_tab("/"))
  for tab in [slow, quick] { edit_tray(tab, "Priya") }
  quick.click("Delete")
  quick.click("Add a tray")
  quick.click("brioche")
  quick.type("Student", "Quinn")
  quick.type("Dough is ready at", "12:00")
  quick.click("Save")
  slow.click("Save")
  expect on_bench(slow) == ["Oskar", "Noor", "Priya", "Quinn"]
}

test "a tray that another tab has deleted is added again, and the next one doesn't overwrite it" {
  (slow, quick) = (open_tab("/"), open_tab("/"))
  for tab in [slow, quick] { edit_tray(tab, "Priya") }
  quick.click("Delete")
  slow.click("Save and add another")
  slow.type("Student", "Quinn")
  slow.click("Save")
  expect on_bench(slow) == ["Oskar", "Noor", "Priya", "Quinn"]
}

test "a form that's left open doesn't erase a step that another tab has added" {
  (slow, quick) = (open_tab("/"), open_tab("/"))
  for tab in [slow, quick] { edit_tray(tab, "Priya") }
  slow.type("Bakes for (min)", "24")
  quick.click("Add a step")
  quick.type("Step 5", "Score")
  quick.type("Minutes for step 5", "5")
  quick.click("Save")
  slow.click("Save")
  theirs = saved_plan(slow).trays().filter(tray => tray.student == "Priya")
  expect theirs.map(tray => (tray.steps.size, Int(tray.needs.minutes))) == [(5, 22), (4, 24)]
}

test "a form says so when another tab has renamed its tray, since saving would add a second" {
  (slow, quick) = (open_tab("/"), open_tab("/"))
  for tab in [slow, quick] { edit_tray(tab, "Priya") }
  expect slow.count(css(".editor .alert")) == 0
  quick.type("Student", "Priya K")
  quick.click("Save")
  expect slow.texts(css(".editor .alert"))
    == ["Another tab has changed or deleted this tray, so saving will add this one as a new tray."]
  slow.click("Cancel")
  expect on_bench(slow) == ["Oskar", "Noor", "Priya K"]
}

test "minutes that can't be read stop either button, even in a step that has no name yet" {
  set_time_limit(120s)
  tab = open_tab("/")
  tab.click("Add a tray")
  tab.click("brioche")
  tab.type("Student", "Quinn")
  tab.type("Dough is ready at", "12:00")
  tab.click("Add a step")
  tab.type("Minutes for step 5", "1h")
  tab.click(each("Save", "Save and add another"))
  expect on_bench(tab).size == 3
  expect tab.is_focused("Minutes for step 5") and tab.value("Minutes for step 5") == "1h"
}
