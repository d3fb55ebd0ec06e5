// What the students are handed.
import test_tabs { css, open_tab }
import ./page_helpers { deck_class, edit_tray, open_with, warning_texts }
import ./recipes { Recipe }
import ./rules/clock { at }

with test_tabs

test "every student has a slip, in the order that they start" {
  tab = open_tab("/")
  tab.click("Slips")
  expect tab.texts(css(".slip h2")).join(" ")
    == "Chloé Dev Amara Greta Jun Bruno Elif Hana Kofi Ivo Léa Oskar Farid Priya Mateo Noor"
  expect tab.texts(css(".start strong")).join(" ")
    == "08:00 08:00 08:05 08:05 08:05 08:10 08:10 08:10 08:10 08:30 08:30 08:35 08:50 09:05 09:15 10:15"
}

test "a slip lists every step, and then the oven" {
  tab = open_tab("/")
  tab.click("Slips")
  expect tab.texts(css("[aria-label=Bruno] li")) == [
    "08:10 Mix and knead 20 min",
    "08:30 First rise 1 h, hands free",
    "09:30 Shape 15 min",
    "09:45 Final proof 40 min, hands free",
    "10:25 Ready can wait until 10:45",
    "10:35 In: Deck, round 1, shelf 2 235°C with steam, door shut until 10:55",
    "10:57 Out",
  ]
  expect tab.count(css("[aria-label=Bruno] .caution")) == 0
}

test "a student's second bake is printed on the same slip, under the earlier start" {
  tab = open_tab("/")
  tab.click("Add a tray")
  tab.type("Student", "farid")
  tab.click("lemon tart")
  tab.type("Dough is ready at", "10:00")
  tab.click("Save")
  tab.click("Slips")
  tab.set_printing(true)
  expect tab.count(css(".slip")) == 16
  expect tab.texts(css("[aria-label=farid] .start strong")) == ["08:30"]
  expect tab.texts(css("[aria-label=farid] :is(h3, li, .caution)")) == [
    "lemon tart",
    "08:30 Mix the pastry 15 min",
    "08:45 Chill 45 min, hands free",
    "09:30 Line the tin 15 min",
    "09:45 Cook the curd 15 min",
    "10:00 Ready can wait until 11:00",
    "No oven yet. Ask before you start.",
    "éclairs",
    "08:50 Cook the panade 15 min",
    "09:05 Beat in the eggs 10 min",
    "09:15 Pipe 15 min",
    "09:30 Ready can wait until 10:00",
    "09:30 In: Combi, round 1, shelf 1 195°C, door shut until 09:55",
    "10:02 Out",
    "The door opens at 09:41 to take out Greta’s madeleines, but has to stay shut until 09:55 for Farid’s éclairs.",
  ]
}

test "both students in a door clash are told, and so is one who has no oven" {
  tab = open_tab("/")
  tab.click("Slips")
  expect tab.has_text(
    css("[aria-label={each("Farid", "Greta")}] .caution"),
    "The door opens at 09:41",
  )
  expect tab.texts(css("[aria-label=Noor] .caution")) == ["No oven yet. Ask before you start."]
}

test "a night in the fridge moves the start to the day before" {
  tab = open_tab("/")
  edit_tray(tab, "Hana")
  tab.type("Minutes for step 2", "720")
  tab.click("Save")
  tab.click("Slips")
  expect tab.texts(css(".start strong"))[0] == "21:10 the day before"
}

test "only the slips are printed" {
  tab = open_tab("/")
  tab.click("Slips")
  expect tab.is_visible("Print the slips") and tab.is_visible("Add a tray")
  tab.set_printing(true)
  expect not tab.is_visible("Print the slips") and not tab.is_visible("Add a tray")
  expect tab.is_visible("Chloé")
}

test "a dry round in an oven that can steam says nothing of steam" {
  tab = open_tab("/")
  tab.click("Slips")
  expect tab.texts(css("[aria-label=Farid] .setting")) == ["195°C, door shut until 09:55"]
}

test "steps that are reordered get new times, from the same start" {
  tab = open_tab("/")
  edit_tray(tab, "Farid")
  tab.focus(css(".editor li:first-child button:not(.ghost)"))
  for key in ["space", "down", "space"] { tab.press(key) }
  tab.click("Save")
  tab.click("Slips")
  expect tab.texts(css("[aria-label=Farid] li"))[..3]
    == ["08:50 Beat in the eggs 10 min", "09:00 Cook the panade 15 min", "09:15 Pipe 15 min"]
}

test "an overnight dough is flagged if its shaping falls before the lesson, and can start later" {
  tab = open_tab("/")
  edit_tray(tab, "Oskar")
  tab.type("Minutes for step 2", "720")
  tab.type("Dough is ready at", "08:30")
  tab.click("Save")
  tab.click("Slips")
  expect tab.texts(css("[aria-label=Oskar] .caution")) == [
    "No oven yet. Ask before you start.",
    "Oskar’s cinnamon swirls would need “Fill and roll” begun at 07:40, and the lesson starts at 08:00.",
  ]

  tab.click("Plan")
  tab.click("Start Oskar 20 min later")
  tab.click("Slips")
  expect tab.texts(css("[aria-label=Oskar] li"))[2] == "08:00 Fill and roll 15 min"
  expect tab.count(css("[aria-label=Oskar] .caution")) == 1
}

test "names that differ in an apostrophe or an inner space are different students" {
  students = ["O'Neil", "O’Neil", "Anna Lee", "Anna  Lee"]
  bench = List.filled_by(4, i => Recipe.brioche.tray(i + 1, students[i], at(10, 30)))
  tab = open_with(deck_class([], bench: bench))
  expect warning_texts(tab).is_empty()
  tab.click("Slips")
  expect tab.texts(css(".slip .start strong")) == ["08:00", "08:00", "08:00", "08:00"]
}
