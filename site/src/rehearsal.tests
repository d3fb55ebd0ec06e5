// Playing the lesson through.
import test_tabs { BrowserTab, css, open_tab, wait }
import ./rules/clock { at }

with test_tabs

fn open_rehearsal() -> BrowserTab {
  tab = open_tab("/")
  tab.click("Rehearse")
  tab
}

test "it opens at the busiest moment" {
  tab = open_rehearsal()
  expect tab.texts(css(".now")) == ["10:41"]
  expect tab.texts(css(".readout")) == ["235°", "185°", "Off"]
  expect tab.texts(css(".owner")) == [
    "Amara 16 min left", "Bruno 16 min left", "Chloé 32 min left", "Hana 27 min left",
    "Ivo 19 min left",
  ]
  expect tab.texts(css(".doing"))
    == ["Keep the door shut until 10:55", "Keep the door shut until 10:50", "Nothing more to bake"]
}

test "the slider finds the door that opens too soon" {
  tab = open_rehearsal()
  tab.type("Time", "{at(9, 41)}")
  expect tab.texts(css(".doing"))
    == ["Switch on at 09:59", "Door open too soon for Farid’s éclairs", "Door open"]
}

test "playing stops at a pause and at the end, and then starts over" {
  tab = open_rehearsal()
  tab.click("Play")
  wait(1700ms)
  tab.click("Pause")
  wait(5s)
  expect tab.texts(css(".now")) == ["10:51"]

  tab.click("Play")
  wait(1m)
  expect tab.texts(css(".now")) == ["12:00"]
  tab.click("Play")
  expect tab.texts(css(".now")) == ["09:00"]
}

test "emptying the ovens while it plays leaves a message" {
  tab = open_rehearsal()
  tab.click("Play")
  tab.click("More")
  tab.click("Empty the ovens")
  wait(1s)
  expect tab.is_visible("There’s nothing to rehearse until a tray has an oven.")
}
