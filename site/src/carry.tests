import test_tabs { BrowserTab, css, open_tab }
import ./page_helpers { in_round, on_bench }

with test_tabs

// A place to drop appears only once the tray has been lifted.
fn open_and_lift(tray: Str) -> BrowserTab {
  tab = open_tab("/")
  tab.resize(1360, 900)
  tab.point_at(css(tray), 20.0, 20.0)
  tab.pointer_down()
  tab.point_at(css(tray), 60.0, 25.0)
  tab
}

const oskar = "#tray-15"
const jun = "#tray-10"

test "a tray is dragged to a shelf, which lights up under it" {
  tab = open_and_lift(oskar)
  tab.point_at("Combi, round 2, shelf 3", 40.0, 20.0)
  expect tab.texts(css(".aimed")) == ["In at 10:40, 185°"]
  tab.pointer_up()
  expect in_round(tab, "Combi", 2) == ["Hana", "Ivo", "Oskar"]
  expect tab.count(css(".target, .carried, .hand")) == 0
}

test "a tray is dragged to a new round in the last oven" {
  tab = open_and_lift(oskar)
  tab.point_at("Convection, new round 3", 40.0, 10.0)
  tab.pointer_up()
  expect in_round(tab, "Convection", 3) == ["Oskar"]
}

test "a tray is dragged back to the bench" {
  tab = open_and_lift(jun)
  tab.point_at(css("#bench"), 40.0, 20.0)
  tab.pointer_up()
  expect on_bench(tab) == ["Jun", "Oskar", "Noor", "Priya"]
}

test "a drag that's refused, escaped or dropped where it began changes nothing" {
  set_time_limit(120s)
  tab = open_and_lift(oskar)
  expect tab.count(css(".carried")) == 1
  match each(0..3) {
    0 => tab.point_at("Convection, round 1, shelf 3", 40.0, 20.0)
    1 => {
      tab.point_at("Combi, round 2, shelf 3", 40.0, 20.0)
      tab.press("escape")
    }
    else => {}
  }

  tab.pointer_up()
  expect tab.is_disabled("Undo") and tab.count(css(".target, .carried, .hand")) == 0
}
