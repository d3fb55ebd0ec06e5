// Playing the lesson through.
import test_tabs { BrowserTab, css, open_tab, wait }
import ./page_helpers { choose }
import ./rules/clock { at }

with test_tabs

fn open_rehearsal() -> BrowserTab {
  tab = open_tab("/")
  tab.click("Rehearse")
  tab
}

test "it opens at the busiest moment" {
  tab = open_rehearsal()
  expect tab.texts(css(".now")) == ["10:41"]
  expect tab.texts(css(".readout")) == ["235°", "185°", "Off"]
  expect tab.texts(css(".stove:has(.steaming) h2")) == ["Deck"]
  expect tab.texts(css(".owner")) == [
    "Amara 16 min left", "Bruno 16 min left", "Chloé 32 min left", "Hana 27 min left",
    "Ivo 19 min left",
  ]
  expect tab.texts(css(".doing"))
    == ["Keep the door shut until 10:55", "Keep the door shut until 10:50", "Nothing more to bake"]
}

test "the slider finds the door that opens too soon" {
  tab = open_rehearsal()
  tab.type("Time", "{at(9, 41)}")
  expect tab.texts(css(".doing"))
    == ["Switch on at 09:59", "Door open too soon for Farid’s éclairs", "Door open"]
}

test "playing stops at a pause and at the end, and then starts over" {
  tab = open_rehearsal()
  tab.click("Play")
  wait(1700ms)
  tab.click("Pause")
  wait(5s)
  expect tab.texts(css(".now")) == ["10:51"]

  tab.click("Play")
  wait(1m)
  expect tab.texts(css(".now")) == ["12:00"]
  tab.click("Play")
  expect tab.texts(css(".now")) == ["09:00"]
}

test "emptying the ovens while it plays leaves a message" {
  tab = open_rehearsal()
  tab.click("Play")
  choose(tab, "Empty the ovens")
  wait(1s)
  expect tab.is_visible("There’s nothing to rehearse until a tray has an oven.")
}

// The chart runs from 09:00 to 12:00, so a minute is 1/180 of its width.
fn minutes_covered(tab: BrowserTab, selector: Str) -> (Int, Int) {
  chart = tab.bounding_box(css(".overlay"))
  box = tab.bounding_box(css(selector))
  [from, until] = [box.x, box.x + box.width].map(x => {
    at(9, 0) + ((x - chart.x) * 180.0 / chart.width).round().to_int_clamped(0, 180)
  }) else panic("two edges")

  (from, until)
}

test "the chart draws each stretch of time where it belongs" {
  tab = open_rehearsal()
  expect tab.texts(css(".mark")) == ["09:00", "09:30", "10:00", "10:30", "11:00", "11:30", "12:00"]
  expect tab.texts(css(".heat small")) == ["235°", "195°", "195°", "185°", "150°", "180°"]

  // Farid's éclairs are the first tray in the Combi's top lane.
  lane = "[aria-label='Timeline of Combi'] .heat + .lane"
  expect minutes_covered(tab, "{lane} > :nth-child(1).window") == (at(9, 30), at(10, 0))
  expect minutes_covered(tab, "{lane} > :nth-child(2).bar") == (at(9, 30), at(10, 2))
  expect minutes_covered(tab, "{lane} > :nth-child(3).shut") == (at(9, 30), at(9, 55))
  expect minutes_covered(tab, ".lane .late") == (at(11, 25), at(11, 27))
  expect minutes_covered(tab, ".lanes .clash") == (at(9, 41), at(9, 41))
  expect minutes_covered(tab, ".playhead") == (at(10, 41), at(10, 41))
}

test "a loading that's too soon is marked at its own minute" {
  tab = open_tab("/")
  tab.type("Loading of Convection, round 1", "Each when ready")
  tab.click("Rehearse")
  expect minutes_covered(tab, "[aria-label='Timeline of Convection'] .clash")
    == (at(9, 25), at(9, 25))
}

test "the graph of an oven's temperature has a corner at each change" {
  tab = open_rehearsal()
  expect tab.attribute(css("[aria-label='Timeline of Deck'] polygon"), "points")
    == "32.78,215 52.78,0 73.89,0 73.89,0 81.67,40 91.67,40 91.67,215"
}
