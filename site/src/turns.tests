// Trays that are turned halfway through their bake.
import test_tabs { BrowserTab, css, open_tab }
import ./example
import ./steps { choose, class_with_only, on_bench, open_with, pick_up, saved_plan, warning_texts }

with test_tabs

// The example class, as the page wrote it before a tray could be turned.
const example_before_turns: Str = embed "example_before_turns.json"

fn is_ticked(tab: BrowserTab, student: Str) -> Bool {
  pick_up(tab, student)
  tab.click("Edit")
  is_checked = tab.is_checked("Turn halfway")
  tab.click("Cancel")
  is_checked
}

fn open_file(tab: BrowserTab, body: [u8]) {
  tab.add_file("class.json", "application/json", body)
  choose(tab, "Open a class")
  tab.drop_files(css(".drop-zone"), ["class.json"])
}

test "the tick outlasts a recipe, adding another, a reload and a download" {
  set_time_limit(120s)
  tab = open_with(class_with_only("Deck"))
  tab.click("Add a tray")
  expect not tab.is_checked("Turn halfway")
  tab.type("Student", "Amara")
  tab.click("Turn halfway")
  tab.click("baguettes")
  expect tab.is_checked("Turn halfway")
  tab.click("Save and add another")
  tab.type("Student", "Bruno")
  tab.click("Save")
  expect is_ticked(tab, "Amara") and is_ticked(tab, "Bruno")

  tab.click("Add a tray")
  expect not tab.is_checked("Turn halfway")
  tab.reload()
  expect is_ticked(tab, "Amara") and is_ticked(tab, "Bruno")

  choose(tab, "Download this class")
  [file] = tab.downloads() else panic("one download")
  other = open_tab("/", browser: "home")
  open_file(other, file.body)
  expect is_ticked(other, "Amara") and is_ticked(other, "Bruno")
}

test "the example has nothing ticked, nor has one that was saved or downloaded before turns" {
  set_time_limit(120s)
  tab = open_with(class_with_only("Deck"))
  if each(true, false) {
    tab.store(:local, "kitchen", example_before_turns)
    tab.reload()
  } else {
    open_file(tab, example_before_turns.bytes)
  }

  expect tab.count(css(".alert")) == 0 and tab.count(css(".oven")) == 3
  expect warning_texts(tab).size == 2 and on_bench(tab).size == 3
  expect saved_plan(tab) == example.class()
  expect not example.class().trays().any(tray => tray.turn_halfway)
}

test "a turn that opens the door too soon is warned of, until the tray is unticked" {
  set_time_limit(120s)
  tab = open_tab("/")
  before = warning_texts(tab)
  pick_up(tab, "Amara")
  tab.click("Edit")
  tab.click("Turn halfway")
  tab.click("Save")
  warning = "The door opens at 10:46 to turn Amara’s baguettes, but has to stay shut until 10:55 for Chloé’s country loaf."
  expect warning_texts(tab) == [warning] + before

  pick_up(tab, "Amara")
  tab.click("Edit")
  tab.click("Turn halfway")
  tab.click("Save")
  expect warning_texts(tab) == before
}
