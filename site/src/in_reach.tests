// What floats over the page mustn't keep anyone from the controls under it.
import json
import test_tabs { BrowserTab, css, open_blank_tab, open_tab, role, wait }
import ./example
import ./page_helpers { choose, class_with_only, edit_tray, in_round, on_bench, open_with }
import ./rules/kitchen { Kitchen }
import ./rules/tray { Tray }

with test_tabs

const windows = [(1280, 800), (1280, 720), (1024, 768), (390, 800)]

// A plain click would look for a part of the button that isn't covered.
fn click_middle(tab: BrowserTab, target: Str) {
  box = tab.bounding_box(target)
  tab.point_at(target, box.width / 2.0, box.height / 2.0)
  tab.pointer_down()
  tab.pointer_up()
}

test "a class is entered one name after another, and each tray is announced" {
  set_time_limit(120s)
  tab = open_with(class_with_only("Deck"))
  (width, height) = each(windows)
  tab.resize(width, height)
  tab.click("Add a tray")
  tab.click("baguettes")
  for student in ["Ann", "Ben", "Cy", "Dee", "Eve"] {
    tab.type("Student", student)
    click_middle(tab, if student == "Eve" { "Save" } else { "Save and add another" })
    expect tab.is_visible("Put {student}’s baguettes on the bench.")
    wait(2s)
  }

  expect on_bench(tab) == ["Ann", "Ben", "Cy", "Dee", "Eve"]
}

fn add(tab: BrowserTab, student: Str, button: Str) {
  tab.type("Student", student)
  tab.press_in(button, "enter")
}

fn expect_form_clear(tab: BrowserTab) {
  messages = css(".toast, dialog [role=status]:not(.sr-only)")
  for (width, height) in windows {
    tab.resize(width, height)
    if tab.texts(messages).is_empty() { continue }
    controls = tab.bounding_boxes(css("dialog :is(input, select, button):not(.toast *)"))
    for message in tab.bounding_boxes(messages) {
      expect not controls.any(control => control.overlaps(message))
    }
  }
}

type Message = added | moved_to_bench | deleted | all_placed

test "no message covers a form's field or button, whatever was done just before" {
  set_time_limit(120s)
  tab = open_tab("/")
  match each(Message.all) {
    :added => {
      tab.click("Add a tray")
      tab.click("baguettes")
      add(tab, "Ann", "Save")
    }
    :moved_to_bench => {
      edit_tray(tab, "Amara")
      tab.type(role(:field, "Steam"), "Must stay dry")
      tab.click("Save")
    }
    :deleted => {
      edit_tray(tab, "Amara")
      tab.click("Delete")
    }
    :all_placed => tab.click("Place them for me")
  }

  expect tab.texts(css(".toast")).size == 1
  for form in ["Lesson and ovens", "Open a class", "Add a tray"] {
    if form == "Add a tray" { tab.click(form) } else { choose(tab, form) }
    expect_form_clear(tab)
    tab.press("escape")
  }
}

test "nor does one from adding another, however quickly that's done or long the name is" {
  set_time_limit(120s)
  tab = open_tab("/")
  tab.click("Add a tray")
  tab.click("baguettes")
  for student in ["Ben", "Cy", "Maximiliane ".repeat(12)] {
    add(tab, student, "Save and add another")
    expect_form_clear(tab)
  }
}

test "the word that a tray was added is in sight, even in a form that has to scroll" {
  set_time_limit(120s)
  tab = open_tab("/")
  (width, height) = each((360, 640), (640, 360))
  tab.resize(width, height)
  tab.click("Add a tray")
  tab.click("baguettes")
  tab.type("Student", "Ann")
  if each(true, false) { tab.focus("Add a step") }
  click_middle(tab, "Save and add another")
  said = tab.bounding_box(css(".added"))
  expect tab.bounding_box(css("dialog")).y <= said.y
  expect said.y + said.height <= tab.bounding_box(css("dialog footer")).y
}

// Taps a tray on a touch screen, and scrolls as far down as the page goes.
fn hold_at_bottom(plan: Kitchen, id: Int, window: (Int, Int)) -> BrowserTab {
  tab = open_blank_tab()
  tab.add_touch_screen()
  tab.resize(window.0, window.1)
  tab.visit("/")
  tab.store(:local, "kitchen", json.encode(plan))
  tab.tap(css("#tray-{id}"))
  tab.scroll_by(css("html"), 0.0, 100000.0)
  wait(1s)
  tab
}

const oskar = 15

test "on a phone, the last oven's last place can be seen and tapped" {
  set_time_limit(120s)
  var plan = example.class()
  round = each(3, 1)
  if round == 1 { plan.empty_ovens() }
  tab = hold_at_bottom(plan, oskar, each((390, 800), (360, 640)))
  target = "Convection, new round {round}"
  place = tab.bounding_box(target)
  expect 0.0 <= place.y and place.y + place.height <= tab.bounding_box(css(".hand")).y
  tab.tap(target)
  expect in_round(tab, "Convection", round) == ["Oskar"]
  expect tab.texts(css("#tray-{oskar} .times")) == ["10:35–10:55"]
}

test "in any window, every place scrolls clear of the bar, however long the tray's name is" {
  set_time_limit(120s)

  // A tray that has an oven and a closed-door time gives the bar the most to show.
  var plan = example.class()
  tray = plan.find(1) else panic("the example has no first tray")
  student = each<Text>("Amara", "Maximiliane ".repeat(8), "W".repeat(2000))
  plan.save(Tray { ..tray, student })
  tab = hold_at_bottom(plan, tray.id, (390, 800))
  for (width, height) in windows[..] + [(320, 568), (360, 640), (640, 360), (761, 600)] {
    tab.resize(width, height)
    tab.scroll_by(css("html"), 0.0, 100000.0)
    wait(1s)
    bar = tab.bounding_box(css(".hand"))
    places = tab.bounding_boxes(css(".target"))
    expect places.all(place => place.y + place.height <= bar.y and place.height <= bar.y)

    // The room isn't won by cutting off the bar's own buttons.
    buttons = tab.bounding_box(css(".hand .buttons"))
    expect buttons.y + buttons.height <= bar.y + bar.height <= F64(height)
  }
}
