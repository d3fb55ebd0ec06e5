// What Plan and Rehearse say of an oven between its rounds.
import test_tabs { BrowserTab, css }
import ./page_helpers { deck_class, open_with, warning_texts }
import ./recipes { Recipe }
import ./rules/clock { at }

with test_tabs

fn open_three_rounds() -> BrowserTab {
  open_with(deck_class([
    [Recipe.baguettes.tray(1, "Amara", at(10, 15))],
    [Recipe.baguettes.tray(2, "Bruno", at(10, 30))],
    [Recipe.madeleines.tray(3, "Greta", at(11, 20))],
  ]))
}

test "an oven heats for its first round, stays hot for a like one, and cools and vents for a dry one" {
  tab = open_three_rounds()
  expect warning_texts(tab).is_empty()
  expect tab.texts(css(".changeover"))
    == ["On at 09:38, heats for 37 min", "Stays at 240°", "Cools and vents for 14 min"]
  expect tab.texts(css(".round .when")) == ["10:15–10:37", "10:37–10:59", "11:20–11:31"]
}

test "the rehearsal shows it heating, baking, cooling and waiting" {
  tab = open_three_rounds()
  tab.click("Rehearse")
  for (time, celsius, doing) in [
    (at(10, 6), "186°", "Ready at 240° by 10:15"),
    (at(10, 30), "240°", "Baking"),
    (at(11, 6), "220°", "Ready at 200° by 11:13"),
    (at(11, 13), "200°", "Waiting for dough until 11:20"),
  ] {
    tab.type("Time", "{time}")
    expect tab.texts(css("[aria-label=Deck] :is(.readout, .doing)")) == [celsius, doing]
  }
}
