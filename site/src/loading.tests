// Whether a round's trays go in together, or each when it's ready.
import test_tabs { BrowserTab, css }
import ./page_helpers { choose, deck_class, edit_tray, in_round, open_with, pick_up, warning_texts }
import ./recipes { Recipe }
import ./rules/clock { at }

with test_tabs

fn remedies(tab: BrowserTab) -> List<Text> { tab.texts(css(".warnings button")) }

fn baking_times(tab: BrowserTab) -> List<Text> { tab.texts(css(".times")) }

test "dough that's late from waiting for another is mended by loading each when ready" {
  amaras = Recipe.swirls.tray(1, "Amara", at(10, 0))
  tab = open_with(deck_class([[amaras, Recipe.swirls.tray(2, "Bruno", at(10, 30))]]))
  expect warning_texts(tab) == [
    "Amara’s cinnamon swirls would go in at 10:30, 5 min after the dough’s window ends at 10:25.",
  ]
  expect remedies(tab) == ["Start Amara 30 min later", "Load each tray when it’s ready"]
  tab.click("Load each tray when it’s ready")
  expect baking_times(tab) == ["10:00–10:20", "10:30–10:50"] and warning_texts(tab).is_empty()
}

test "a second loading that opens the door too soon is mended by loading all together" {
  trays = [Recipe.macarons.tray(1, "Jun", at(9, 20)), Recipe.macarons.tray(2, "Kofi", at(9, 25))]
  tab = open_with(deck_class([trays], loading: :as_ready))
  expect warning_texts(tab) == [
    "The door opens at 09:25 to put in Kofi’s macarons, but has to stay shut until 09:28 for Jun’s macarons.",
  ]
  expect remedies(tab) == ["Load the round all together"]
  tab.click("Load the round all together")
  expect baking_times(tab) == ["09:25–09:41", "09:25–09:41"] and warning_texts(tab).is_empty()
}

test "placing the bench keeps a round's way of loading, and planning afresh doesn't" {
  amaras = Recipe.swirls.tray(1, "Amara", at(10, 0))
  brunos = Recipe.swirls.tray(2, "Bruno", at(10, 10))
  tab = open_with(deck_class([[amaras]], bench: [brunos], loading: :as_ready))
  tab.click("Place them for me")
  expect in_round(tab, "Deck", 1) == ["Amara", "Bruno"]
  expect tab.value("Loading of Deck, round 1") == "as_ready"
  expect baking_times(tab) == ["10:00–10:20", "10:10–10:30"]

  choose(tab, "Plan every tray afresh")
  expect in_round(tab, "Deck", 1) == ["Amara", "Bruno"]
  expect tab.value("Loading of Deck, round 1") == "together"
  expect baking_times(tab) == ["10:10–10:30", "10:10–10:30"]
}

type Touch = saved | reshelved | delayed

test "a round is still loaded each when ready, after its only tray is saved, reshelved or delayed" {
  set_time_limit(120s)
  touch = each(Touch.all)
  amaras = Recipe.swirls.tray(1, "Amara", if touch == :delayed { at(9, 50) } else { at(10, 0) })
  brunos = Recipe.swirls.tray(2, "Bruno", at(10, 30))
  tab = open_with(deck_class([[amaras, brunos]], loading: :as_ready))
  pick_up(tab, "Bruno")
  tab.click("Back to the bench")
  match touch {
    :saved => {
      edit_tray(tab, "Amara")
      tab.click("Save")
    }
    :reshelved => {
      pick_up(tab, "Amara")
      tab.click("Deck, round 1, shelf 3")
    }
    :delayed => tab.click("Start Amara 10 min later")
  }

  pick_up(tab, "Bruno")
  tab.click("Deck, round 1, shelf 2")
  expect tab.value("Loading of Deck, round 1") == "as_ready"
  expect tab.texts(css("#tray-1 .times")) == ["10:00–10:20"]
  expect tab.texts(css("#tray-2 .times")) == ["10:30–10:50"]
  expect warning_texts(tab).is_empty()
}
