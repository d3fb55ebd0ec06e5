import json
import test_tabs { css, open_tab }
import ./example
import ./page_helpers { empty_class, open_with }
import ./recipes { Recipe }
import ./rules/samples { a_kitchen, a_tray }

with test_tabs

test "the board shows each round's temperature, times and changeover" {
  tab = open_tab("/")
  expect tab.texts(css(".round .readout")) == ["235°", "195°", "195°", "185°", "150°", "180°"]
  expect tab.texts(css(".round .when"))
    == ["10:35–11:13", "11:27–11:45", "09:30–10:02", "10:40–11:08", "09:25–09:41", "10:00–10:32"]
  expect tab.texts(css(".changeover")) == [
    "On at 09:59, heats for 36 min",
    "Cools for 14 min",
    "On at 09:15, heats for 15 min",
    "Cools for 2 min",
    "On at 09:08, heats for 17 min",
    "Heats for 4 min",
  ]
  expect tab.count(css(".round .steam")) == 1
}

test "each tray shows its own times in its round" {
  tab = open_tab("/")
  expect tab.texts(css("[aria-label=Deck] .who strong"))
    == ["Amara", "Bruno", "Chloé", "Dev", "Elif"]
  expect tab.texts(css("[aria-label=Deck] .times"))
    == ["10:35–10:57", "10:35–10:57", "10:35–11:13", "11:27–11:45", "11:27–11:45"]
}

test "the bench lists the first dough to be ready first" {
  tab = open_tab("/")
  expect tab.texts(css(".bench .who strong")) == ["Oskar", "Noor", "Priya"]
  expect tab.texts(css(".bench li:first-child .wants span"))
    == ["Ready 10:35–11:00", "180–195° · 20 min"]
}

test "with 32 trays on the bench, the button that places them is in sight, above their cards" {
  set_time_limit(120s)
  var class = empty_class()
  for id in 1..=32 { class.save(Recipe.baguettes.tray(id, "Student {id}", 615)) }
  tab = open_with(class)
  tab.resize(1280, 800)
  button = tab.bounding_box("Place them for me")
  expect 0.0 <= button.y and button.y + button.height <= 800.0
  expect button.y + button.height <= tab.bounding_box(css(".bench li:first-child")).y
}

test "each warning is spelled out, and its trays are flagged" {
  tab = open_tab("/")
  expect tab.texts(css(".warnings li p")) == [
    "Dev’s croissants would go in at 11:27, 2 min after the dough’s window ends at 11:25.",
    "The door opens at 09:41 to take out Greta’s madeleines, but has to stay shut until 09:55 for Farid’s éclairs.",
  ]
  expect tab.texts(css(".troubled strong")) == ["Dev", "Farid", "Greta"]
}

test "loading each tray when it's ready changes the times, and is kept after a reload" {
  tab = open_tab("/")
  tab.type("Loading of Convection, round 1", "Each when ready")
  tab.reload()
  expect tab.texts(css("[aria-label=Convection] [aria-label='Round 1'] .times"))
    == ["09:20–09:36", "09:25–09:41"]
  expect tab.is_visible(
    "The door opens at 09:25 to put in Kofi’s macarons, but has to stay shut until 09:28 for Jun’s macarons."
  )
}

test "a change can be undone and redone, by button or by key" {
  tab = open_tab("/")
  expect tab.is_disabled("Undo")
  tab.type("Loading of Convection, round 1", "Each when ready")
  tab.click("Undo")
  expect tab.count(css(".warnings li")) == 2 and tab.is_disabled("Undo")
  tab.press("ctrl+shift+z")
  expect tab.count(css(".warnings li")) == 3 and tab.is_disabled("Redo")
}

test "the last 200 changes can be undone" {
  set_time_limit(120s)
  tab = open_with(a_kitchen([[a_tray(1), a_tray(2)]]))
  for change in 0..201 {
    tab.type("Loading of Deck, round 1", ["Each when ready", "All in together"][change % 2])
  }

  for _ in 0..200 { tab.click("Undo") }
  expect tab.is_disabled("Undo") and tab.value("Loading of Deck, round 1") == "as_ready"
}

test "two tabs build on each other's changes, and neither can undo the other's" {
  (one, other) = (open_tab("/"), open_tab("/"))
  one.type("Loading of Convection, round 1", "Each when ready")
  other.type("Loading of Combi, round 2", "Each when ready")
  expect one.value("Loading of Combi, round 2") == "as_ready"
  expect other.value("Loading of Convection, round 1") == "as_ready"
  expect one.is_disabled("Undo")
}

test "a saved plan that can't be read is reported" {
  tab = open_tab("/")
  expect tab.count(css(".alert")) == 0
  tab.store(:local, "kitchen", "[not a plan")
  tab.reload()
  expect tab.has_text(css(".alert"), "couldn’t be read")
}

test "a saved plan is checked as an opened one is" {
  (sound, broken) =
    each((`"either"`, `"dry"`), (`"id":2`, `"id":1`), (`"id":2`, `"id":9223372036854775807`))
  saved = json.encode(a_kitchen([[a_tray(1, steam: :needed), a_tray(2)]]))
  tab = open_tab("/")
  tab.store(:local, "kitchen", saved.replace(sound, broken))
  tab.reload()
  expect tab.has_text(css(".alert"), "couldn’t be read")
}

test "every screen fits a phone and a tablet" {
  set_time_limit(120s)
  tab = open_tab("/")
  tab.resize(each(360, 900), 800)
  for screen in ["Plan", "Trays", "Rehearse", "Run sheet", "Slips"] {
    tab.click(screen)
    expect not tab.overflows_horizontally(css("html"))
  }
}

test "a tray's bar sets its baking and its closed door against the round" {
  tab = open_tab("/")
  tab.type("Loading of Convection, round 1", "Each when ready")

  // The round runs for 21 minutes, and Kofi's macarons go in after 5 of them.
  track = tab.bounding_box(css("#tray-11 .track"))
  for (part, minutes) in [("baking", 16.0), ("shut", 8.0)] {
    bar = tab.bounding_box(css("#tray-11 .{part}"))
    expect ((bar.x - track.x) * 21.0 / track.width).round() == 5.0
    expect (bar.width * 21.0 / track.width).round() == minutes
  }
}

test "each round shows the range that all its trays share, and each oven when it's off" {
  tab = open_tab("/")
  expect tab.texts(css("[aria-label=Deck] .range")) == ["Good at 230–245°", "Good at 190–205°"]
  expect tab.texts(css(".last-word")) == ["Off at 11:45", "Off at 11:08", "Off at 10:32"]
}

test "a class that's far too large for its ovens is still placed, with warnings" {
  set_time_limit(120s)
  var crowd = example.class()
  for id in 17..=48 {
    crowd.save(Recipe.all[id % 10].tray(id, "Student {id}", 660 + id))
  }

  tab = open_tab("/")
  tab.store(:local, "kitchen", json.encode(crowd))
  tab.click("Place them for me")
  expect tab.count(css(".round .tray")) == 48 and tab.count(css(".warnings li")) > 0
}

test "no run of random presses makes the page panic" {
  set_time_limit(120s)
  open_tab("/").run_random_steps(120)
}
