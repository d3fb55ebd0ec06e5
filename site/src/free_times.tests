// Trays whose ready time is left for the page to choose.
import test_tabs { BrowserTab, css, open_tab }
import ./steps { choose, empty_class, open_with, pick_up, saved_plan }

with test_tabs

fn add_free(tab: BrowserTab, student: Str, pastry: Str) {
  tab.click("Add a tray")
  tab.type("Student", student)
  tab.click(css(".recipe", text: pastry))
  tab.click("Save")
}

// Each tray's student, start and window, as Trays has them.
fn times(tab: BrowserTab) -> List<Text> {
  tab.click("Trays")
  cells = tab.texts(css("tbody td:is(:nth-child(1), :nth-child(7), :nth-child(8))"))
  tab.click("Plan")
  cells.chunks(3).map(row => row.join(" "))
}

test "the form says that the time may be blank, and such a tray starts with the lesson" {
  tab = open_with(empty_class())
  add_free(tab, "Amara", "baguettes")
  expect times(tab) == ["Amara 08:00 10:15–10:35 chosen by the page"]

  pick_up(tab, "Amara")
  tab.click("Edit")
  expect tab.value("Dough is ready at") == "" and tab.is_visible("Start mixing at 08:00")
  expect tab.is_visible("Leave the time blank, and the page chooses it when it places the tray.")
  tab.type("Dough is ready at", "10:30")
  tab.click("Save")
  expect times(tab) == ["Amara 08:15 10:30–10:50"]
}

test "a fixed tray that's saved blank keeps its start, unless it has become a new tray" {
  set_time_limit(120s)
  tab = open_tab("/")
  pick_up(tab, "Priya")
  tab.click("Edit")
  tab.type("Dough is ready at", "")
  tab.type("Minutes for step 1", "25")
  is_new = each(false, true)
  if is_new { _ = open_with(empty_class()) }
  tab.click("Save")
  expected = if is_new { "08:00 10:20–10:40" } else { "09:05 11:25–11:45" }
  expect times(tab).last() == "Priya {expected} chosen by the page"
}

test "a remedy delays either kind of tray, and leaves its kind alone" {
  set_time_limit(120s)
  tab = open_with(empty_class())
  add_free(tab, "Amara", "baguettes")
  tab.click("Add a tray")
  tab.type("Student", "Amara")
  tab.click("éclairs")
  (typed, mark) = each(("", " chosen by the page"), ("08:40", ""))
  tab.type("Dough is ready at", typed)
  tab.click("Save")
  tab.click("Start Amara’s éclairs 20 min later")
  expect times(tab)[1] == "Amara 08:20 09:00–09:30{mark}"
}

test "a free time and a step's kind are downloaded, and open in another browser" {
  set_time_limit(120s)
  tab = open_tab("/")
  pick_up(tab, "Priya")
  tab.click("Edit")
  tab.type("Dough is ready at", "")
  tab.type("Kind of step 2", "Hands-on")
  tab.type("Kind of step 3", "Waiting")
  tab.click("Save")
  choose(tab, "Download this class")
  [file] = tab.downloads() else panic("one download")

  other = open_tab("/", browser: "home")
  other.add_file(file.name, "application/json", file.body)
  choose(other, "Open a class")
  other.drop_files(css(".drop-zone"), [file.name])
  [free] = saved_plan(other).trays().filter(tray => tray.is_free) else panic("one is free")
  expect free.steps.map(step => step.kind) == [:hands_on, :hands_on, :waiting, :waiting]
}
