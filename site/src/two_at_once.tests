// What the page says when a student would have to do two things at once.
import test_tabs { BrowserTab, css, role }
import ./page_helpers { deck_class, empty_class, open_with, warning_texts }
import ./recipes { Recipe }
import ./rules/clock { Time, at }
import ./rules/tray { Tray }

with test_tabs

const both_at_eight = "At 08:00 Amara would be doing both “Mix and knead” for baguettes and “Cook the panade” for éclairs."

fn open_amaras(eclairs_at: Time) -> BrowserTab {
  var plan = empty_class()
  plan.save(Recipe.baguettes.tray(1, "Amara", at(10, 15)))
  plan.save(Recipe.eclairs.tray(2, "Amara", eclairs_at))
  open_with(plan)
}

test "two trays that are begun together get one warning, on the bench and in the ovens" {
  tab = open_amaras(at(8, 40))
  if each(false, true) { tab.click("Place them for me") }
  expect warning_texts(tab) == [both_at_eight]
  expect tab.texts(css(".warnings :is(.badge, h3, .all-clear)")) == ["1", "Two things at once"]

  tab.click("Slips")
  for section in 1..=2 {
    expect tab.texts(css(".slip section:nth-of-type({section}) .caution")).has(both_at_eight)
  }
}

test "its remedy starts the later tray as soon as her hands are free" {
  tab = open_amaras(at(8, 40))
  if each(false, true) { tab.click("Place them for me") }
  tab.click("Start Amara’s éclairs 20 min later")
  expect warning_texts(tab).is_empty()
  tab.click("Trays")
  expect tab.texts(css("tbody td:nth-child(8)")).sorted() == ["09:00–09:30", "10:15–10:35"]
}

test "éclairs that are piped just as the shaping begins get no warning" {
  expect warning_texts(open_amaras(at(9, 20))).is_empty()
}

test "a minute later they do, unless the step is waiting or the student is another" {
  set_time_limit(120s)
  tab = open_amaras(at(9, 21))
  sentence = "At 09:20 Amara would be doing both “Shape” for baguettes and “Pipe” for éclairs."
  expect warning_texts(tab) == [sentence]
  expect tab.texts(css(".warnings button")) == ["Start Amara’s éclairs 54 min later"]

  (pastry, field, typed, is_cleared) = each(
    ("baguettes", "Kind of step 3", "Waiting", true),
    ("éclairs", "Student", "Bruno", true),
    ("éclairs", "Student", "AMARA", false),
  )
  tab.click("Trays")
  tab.click("Edit Amara’s {pastry}")
  tab.type(role(:field, field), typed)
  tab.click("Save")
  tab.click("Plan")
  expect warning_texts(tab) == if is_cleared { [] } else { [sentence] }
}

test "a shelf's forecast leaves the warning out" {
  tab = open_amaras(at(8, 40))
  tab.click(css("#tray-1"))
  expect tab.texts("Deck, new round 1") == ["New round: In at 10:15, 240°"]
}

fn risen_overnight(take tray: Tray) -> Tray {
  for edit step in tray.steps {
    if step.name == "First rise" { step.minutes = 720 }
  }

  tray
}

test "two things at once on the day before are listed, put on the slip and remedied" {
  set_time_limit(120s)
  tab = open_with(deck_class([], bench: [
    risen_overnight(Recipe.baguettes.tray(1, "Amara", at(10, 15))),
    risen_overnight(Recipe.brioche.tray(2, "Amara", at(10, 45))),
  ]))
  sentence = "At 21:15 the day before Amara would be doing both “Mix and knead” for baguettes and “Mix in the butter” for brioche."
  expect warning_texts(tab) == [sentence]

  tab.click("Slips")
  expect tab.texts(css(".start strong")) == ["21:00 the day before"]
  for section in 1..=2 {
    expect tab.texts(css(".slip section:nth-of-type({section}) .caution"))
      == ["No oven yet. Ask before you start.", sentence]
  }

  tab.click("Plan")
  tab.click("Start Amara’s brioche 5 min later")
  expect warning_texts(tab).is_empty()
  expect tab.texts(css("#tray-2 .wants span:first-child")) == ["Ready 10:50–11:15"]
}
