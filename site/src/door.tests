// When the slips and the run sheet say that the door may open.
import test_tabs { BrowserTab, css, open_tab }
import ./page_helpers { deck_class, open_with, sheet_lines, warning_texts }
import ./recipes { Recipe }
import ./rules/clock { at }

with test_tabs

fn time_in(line: Str) -> Text {
  if not line.contains("door") { return "nothing" }
  line.cut_text(", door shut until ").1?.first_bytes(5) else panic("other words of the door")
}

// The time on each student's slip, which the run sheet has to give too.
fn oven_shut_until(tab: BrowserTab, students: [Str]) -> List<Text> {
  tab.click("Slips")
  on_slips = students.flat_map(student => tab.texts(css("[aria-label={student}] .setting")))
  tasks = sheet_lines(tab, is_printed: true).map(line => line.task)
  loadings = students.flat_map(student => tasks.filter(task => task.starts_with("Put {student}’s")))
  expect loadings.map(line => time_in(line)) == on_slips.map(line => time_in(line))
  on_slips.map(line => time_in(line))
}

test "in the example, those who go in together are given one time" {
  set_time_limit(120s)
  tab = open_tab("/")
  expect oven_shut_until(tab, ["Amara", "Bruno", "Chloé"]) == ["10:55", "10:55", "10:55"]
  expect oven_shut_until(tab, ["Hana", "Ivo", "Léa", "Mateo"])
    == ["10:50", "10:50", "10:25", "10:25"]
  expect oven_shut_until(tab, ["Farid", "Greta", "Jun", "Kofi"])
    == ["09:55", "09:55", "09:33", "09:33"]
}

test "a tray that went in earlier counts" {
  set_time_limit(120s)
  (first, second) =
    (Recipe.loaf.tray(1, "Chloé", at(10, 40)), Recipe.baguettes.tray(2, "Amara", at(10, 45)))
  tab = open_with(deck_class([[first, second]], loading: :as_ready))
  expect warning_texts(tab) == [
    "The door opens at 10:45 to put in Amara’s baguettes, but has to stay shut until 11:00 for Chloé’s country loaf.",
  ]
  expect oven_shut_until(tab, ["Chloé", "Amara"]) == ["11:00", "11:00"]
}

test "a tray that goes in later doesn't count" {
  set_time_limit(120s)
  (first, second) =
    (Recipe.baguettes.tray(1, "Amara", at(10, 30)), Recipe.loaf.tray(2, "Chloé", at(10, 40)))
  tab = open_with(deck_class([[first, second]], loading: :as_ready))
  warning = "The door opens at 10:52 to take out Amara’s baguettes, but has to stay shut until 11:00 for Chloé’s country loaf."
  expect warning_texts(tab) == [warning]
  expect oven_shut_until(tab, ["Amara", "Chloé"]) == ["10:40", "11:00"]
  tab.click("Slips")
  expect tab.texts(css(".slip .caution")) == [warning, warning]
}

test "nothing is said of the door once the time has run out" {
  set_time_limit(120s)
  (minute, ivos) = each((50, "nothing"), (49, "10:50"))
  (first, second) =
    (Recipe.brioche.tray(1, "Hana", at(10, 40)), Recipe.swirls.tray(2, "Ivo", at(10, minute)))
  tab = open_with(deck_class([[first, second]], loading: :as_ready))
  expect oven_shut_until(tab, ["Hana", "Ivo"]) == ["10:50", ivos]
}
