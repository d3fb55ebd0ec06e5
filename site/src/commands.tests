// Starting over, and keeping a class in a file.
import test_tabs { css, open_tab }
import ./page_helpers { choose, in_round, on_bench, open_file, open_with, saved_plan }
import ./rules/samples { a_kitchen, a_tray }

with test_tabs

test "a new class keeps the ovens, and asks first" {
  tab = open_tab("/")
  choose(tab, "New class")
  tab.click("Cancel")
  expect tab.count(css(".tray")) == 16

  choose(tab, "New class")
  tab.click("Start over")
  tab.type("Class", "Monday breads")
  tab.click("Save")
  expect tab.count(css(".tray")) == 0 and tab.count(css(".oven")) == 3
  expect tab.is_visible("There are no trays yet. Add one for each bake.")
  tab.click("Slips")
  expect tab.is_visible("There are no slips yet. Add a tray, and its student gets one.")

  choose(tab, "Example class")
  tab.click("Start over")
  expect tab.count(css(".slip")) == 16
}

test "a new class keeps the hours and the ovens as they've been changed" {
  before = a_kitchen([[a_tray(1)]])
  tab = open_with(before)
  choose(tab, "New class")
  tab.click("Start over")
  after = saved_plan(tab)
  expect (after.lesson.opens, after.lesson.closes) == (480, 780)
  expect after.ovens.map(oven => oven.model) == before.ovens.map(oven => oven.model)
}

test "a class that's downloaded opens in another browser" {
  tab = open_tab("/")
  tab.click("Place them for me")
  choose(tab, "Download this class")
  [file] = tab.downloads() else panic("one download")
  expect file.name == "Friday pastry class.json"

  other = open_tab("/", browser: "home")
  open_file(other, file.name, file.body)
  expect on_bench(other).is_empty() and other.texts(css(".round")) == tab.texts(css(".round"))
}

test "a file whose trays can't share their round is refused" {
  sound = json.encode(a_kitchen([[a_tray(1, steam: :needed), a_tray(2)]]))
  tab = open_tab("/")
  open_file(tab, "edited.json", sound.replace("either", "dry").bytes)
  expect tab.has_text(css("dialog [role=alert]"), "That isn’t a class from this page")
  expect in_round(tab, "Deck", 1) == ["Amara", "Bruno", "Chloé"]
}

test "a file that gives two ovens one name is refused, and says why" {
  sound = json.encode(a_kitchen([[a_tray(1)]]))
  tab = open_tab("/")
  open_file(tab, "edited.json", sound.replace("Spare", "Deck").bytes)
  expect tab.texts(css("dialog [role=alert]")) == [
    "That file has been changed in a way that the page doesn’t allow. Two ovens are called “Deck”.",
  ]
  expect in_round(tab, "Deck", 1) == ["Amara", "Bruno", "Chloé"]
}
