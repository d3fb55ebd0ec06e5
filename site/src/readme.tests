// The class that README.md plans. If this has to change, so does that.
import test_tabs { css, open_tab }
import ./page_helpers { choose, on_bench, sheet_lines, warning_texts }

with test_tabs

test "README.md's class of three is planned as it says, and has the times that it gives" {
  set_time_limit(120s)
  tab = open_tab("/")
  choose(tab, "New class")
  tab.click("Start over")
  expect (tab.value("Starts"), tab.value("Ends")) == ("08:00", "12:30")
  tab.click("Save")

  tab.click("Add a tray")
  tab.click("baguettes")
  for (student, ready_at) in [("Amara", "10:15"), ("Bruno", "10:25")] {
    tab.type("Student", student)
    tab.type("Dough is ready at", ready_at)
    tab.click("Save and add another")
  }

  tab.click("éclairs")
  tab.type("Student", "Chloé")
  tab.type("Dough is ready at", "")
  tab.click("Save")
  expect on_bench(tab).size == 3

  tab.click("Place them for me")
  expect on_bench(tab).is_empty() and warning_texts(tab).is_empty()
  expect sheet_lines(tab)[0].text() == "08:11 Deck Switch on and set to 190°C, no steam"
  expect tab.is_visible("Print the run sheet")

  tab.click("Slips")
  expect tab.is_visible("Print the slips")
  tab.set_printing(true)
  expect tab.texts(css(".slip :is(h2, .start strong, li:nth-last-child(-n + 2))")) == [
    "Amara",
    "08:00",
    "10:25 In: Deck, round 2, shelf 1 240°C with steam, door shut until 10:35",
    "10:47 Out",
    "Chloé",
    "08:00",
    "08:40 In: Deck, round 1, shelf 1 190°C, door shut until 09:05",
    "09:12 Out",
    "Bruno",
    "08:10",
    "10:25 In: Deck, round 2, shelf 2 240°C with steam, door shut until 10:35",
    "10:47 Out",
  ]
}
