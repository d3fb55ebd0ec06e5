// What floats over the page mustn't keep anyone from the controls under it.
import test_tabs { BrowserTab, wait }
import ./steps { class_with_only, on_bench, open_with }

with test_tabs

const windows = [(1280, 800), (1280, 720), (1024, 768), (390, 800)]

// A plain click would look for a part of the button that isn't covered.
fn click_middle(tab: BrowserTab, target: Str) {
  box = tab.bounding_box(target)
  tab.point_at(target, box.width / 2.0, box.height / 2.0)
  tab.pointer_down()
  tab.pointer_up()
}

test "a class is entered one name after another, and each tray is announced" {
  set_time_limit(120s)
  tab = open_with(class_with_only("Deck"))
  (width, height) = each(windows)
  tab.resize(width, height)
  tab.click("Add a tray")
  tab.click("baguettes")
  for student in ["Ann", "Ben", "Cy", "Dee", "Eve"] {
    tab.type("Student", student)
    click_middle(tab, if student == "Eve" { "Save" } else { "Save and add another" })
    expect tab.is_visible("Put {student}’s baguettes on the bench.")
    wait(2s)
  }

  expect on_bench(tab) == ["Ann", "Ben", "Cy", "Dee", "Eve"]
}
