// What the page's tests share: classes to open, things to do, and ways to read the screen.
import json
import test_tabs { BrowserTab, css, open_tab }
import ./example
import ./recipes { Recipe }
import ./rules/clock { Time }
import ./rules/kitchen { Kitchen }
import ./rules/round { Loading }
import ./rules/samples { stocked }
import ./rules/tray { Needs, Tray }

pub fn ticked(recipe: Recipe, id: Int, student: Str, ready_at: Time) -> Tray {
  Tray { ..recipe.tray(id, student, ready_at), turn_halfway: true }
}

pub fn baked_for(tray: Tray, minutes: Int) -> Tray {
  Tray { ..tray, needs: Needs { ..tray.needs, minutes } }
}

// The example's lesson and ovens, with no trays.
pub fn empty_class() -> Kitchen {
  whole = example.class()
  Kitchen(whole.lesson, whole.ovens.map(it => it.model))
}

// The example's lesson and one of its ovens, with no trays.
pub fn class_with_only(oven: Str) -> Kitchen {
  whole = example.class()
  Kitchen(whole.lesson, whole.ovens.map(it => it.model).filter(model => model.name == oven))
}

// The example's lesson and its Deck, with these rounds in it.
pub fn deck_class(
  rounds: [List<Tray>],
  bench: [Tray] = [],
  loading: Loading = :together,
) -> Kitchen {
  stocked(class_with_only("Deck"), rounds, bench, loading)
}

pub fn open_with(plan: Kitchen) -> BrowserTab {
  tab = open_tab("/")
  tab.store(:local, "kitchen", json.encode(plan))
  tab
}

pub fn saved_plan(tab: BrowserTab) -> Kitchen {
  json.decode<Kitchen>(tab.stored(:local, "kitchen") else panic("nothing is saved"))
}

pub fn choose(tab: BrowserTab, item: Str) {
  tab.click("More")
  tab.click(item)
}

pub fn open_file(tab: BrowserTab, name: Str, body: [u8]) {
  tab.add_file(name, "application/json", body)
  choose(tab, "Open a class")
  tab.drop_files(css(".drop-zone"), [name])
}

pub fn pick_up(tab: BrowserTab, student: Str) { tab.click(css(".tray strong", text: student)) }

// Leaves the tray's form open.
pub fn edit_tray(tab: BrowserTab, student: Str) {
  pick_up(tab, student)
  tab.click("Edit")
}

pub fn on_bench(tab: BrowserTab) -> List<Text> { tab.texts(css(".bench .who strong")) }

pub fn in_round(tab: BrowserTab, oven: Str, round: Int) -> List<Text> {
  tab.texts(css("[aria-label='{oven}'] [aria-label='Round {round}'] .who strong"))
}

pub fn warning_texts(tab: BrowserTab) -> List<Text> { tab.texts(css(".warnings li p")) }

pub fn hands_free(tab: BrowserTab, student: Str) -> List<Text> {
  tab.click("Slips")
  tab.texts(css("[aria-label={student}] li")).filter(line => line.contains("hands free"))
}

pub fn turns_on_slips(tab: BrowserTab) -> List<Text> {
  tab.click("Slips")
  tab.texts(css(".slip li")).filter(line => line.contains("Turn"))
}

// A line of the run sheet. Its task ends with any caution.
pub data SheetLine { time: Text, oven: Text, task: Text }

pub fn SheetLine.text(self) -> Text { "{@time} {@oven} {@task}" }

// Goes to the run sheet and reads it. A screen has only the lines that are in view.
pub fn sheet_lines(tab: BrowserTab, is_printed: Bool = false) -> List<SheetLine> {
  tab.click("Run sheet")
  if is_printed { tab.set_printing(true) }
  cells = tab.texts(css("tbody td"))
  if is_printed { tab.set_printing(false) }
  cells.chunks(3).map(row => SheetLine { time: row[0], oven: row[1], task: row[2] })
}

pub fn turn_jobs(tab: BrowserTab) -> List<Text> {
  sheet_lines(tab).filter(line => line.task.contains("Turn")).map(line => line.text())
}
