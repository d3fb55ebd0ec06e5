// Trays whose ready time is left for the page to choose.
import test_tabs { BrowserTab, css, open_tab }
import ./draft { TrayDraft }
import ./page_helpers {
  choose, class_with_only, edit_tray, empty_class, open_file, open_with, pick_up, saved_plan,
  warning_texts,
}
import ./recipes { Recipe }
import ./rules/clock { at }
import ./rules/kitchen { Kitchen }
import ./rules/oven { Model }
import ./rules/tray { Tray, Window }

with test_tabs

fn add_free(tab: BrowserTab, student: Str, pastry: Str) {
  tab.click("Add a tray")
  tab.type("Student", student)
  tab.click(css(".recipe", text: pastry))
  tab.click("Save")
}

// Each tray's student, start and window, as Trays has them.
fn times(tab: BrowserTab) -> List<Text> {
  tab.click("Trays")
  cells = tab.texts(css("tbody td:is(:nth-child(1), :nth-child(7), :nth-child(8))"))
  tab.click("Plan")
  cells.chunks(3).map(row => row.join(" "))
}

test "the form says that the time may be blank, and such a tray starts with the lesson" {
  tab = open_with(empty_class())
  add_free(tab, "Amara", "baguettes")
  expect times(tab) == ["Amara 08:00 10:15–10:35 chosen by the page"]

  edit_tray(tab, "Amara")
  expect tab.value("Dough is ready at") == "" and tab.is_visible("Start mixing at 08:00")
  expect tab.is_visible("Leave the time blank, and the page chooses it when it places the tray.")
  tab.type("Dough is ready at", "10:30")
  tab.click("Save")
  expect times(tab) == ["Amara 08:15 10:30–10:50"]
}

test "a fixed tray that's saved blank keeps its start, unless it has become a new tray" {
  set_time_limit(120s)
  tab = open_tab("/")
  edit_tray(tab, "Priya")
  tab.type("Dough is ready at", "")
  tab.type("Minutes for step 1", "25")
  is_new = each(false, true)
  if is_new { _ = open_with(empty_class()) }
  tab.click("Save")
  expected = if is_new { "08:00 10:20–10:40" } else { "09:05 11:25–11:45" }
  expect times(tab).last() == "Priya {expected} chosen by the page"
}

test "a remedy delays either kind of tray, and leaves its kind alone" {
  set_time_limit(120s)
  tab = open_with(empty_class())
  add_free(tab, "Amara", "baguettes")
  tab.click("Add a tray")
  tab.type("Student", "Amara")
  tab.click("éclairs")
  (typed, mark) = each(("", " chosen by the page"), ("08:40", ""))
  tab.type("Dough is ready at", typed)
  tab.click("Save")
  tab.click("Start Amara’s éclairs 20 min later")
  expect times(tab)[1] == "Amara 08:20 09:00–09:30{mark}"
}

test "a free time and a step's kind are downloaded, and open in another browser" {
  set_time_limit(120s)
  tab = open_tab("/")
  edit_tray(tab, "Priya")
  tab.type("Dough is ready at", "")
  tab.type("Kind of step 2", "Hands-on")
  tab.type("Kind of step 3", "Waiting")
  tab.click("Save")
  choose(tab, "Download this class")
  [file] = tab.downloads() else panic("one download")

  other = open_tab("/", browser: "home")
  open_file(other, file.name, file.body)
  [free] = saved_plan(other).trays().filter(tray => tray.is_free) else panic("one is free")
  expect free.steps.map(step => step.kind) == [:hands_on, :hands_on, :waiting, :waiting]
}

fn sixteen_making(recipes: [Recipe]) -> Kitchen {
  var plan = empty_class()
  for student in 1..=16 {
    for recipe in recipes {
      var form = TrayDraft { student: "Student {student}" }
      form.follow(recipe)
      _ = form.save_to(edit plan, none)
    }
  }

  plan
}

fn tally(texts: [Text]) -> List<Text> {
  texts.sorted().group_by(text => text).map((text, same) => "{same.size} × {text}")
}

test "sixteen baguettes start in three waves, even if the lesson is too short for the last" {
  set_time_limit(120s)
  (closes, overruns) = each((at(12, 30), 0), (at(11, 0), 4))
  var plan = sixteen_making([:baguettes])
  plan.lesson.closes = closes
  tab = open_with(plan)
  windows = css(".bench .wants span:first-child")
  expect tally(tab.texts(windows)) == ["16 × Ready 10:15–10:35"]

  tab.click("Place them for me")
  expect tab.texts(css(".warnings h3")) == List.filled(overruns, Text("Runs past the lesson"))
  expect tally(tab.texts(css(".times")))
    == ["6 × 10:15–10:37", "6 × 10:37–10:59", "4 × 10:59–11:21"]
  tab.click("Slips")
  expect tally(tab.texts(css(".start strong"))) == ["6 × 08:00", "6 × 08:22", "4 × 08:44"]

  tab.click("Plan")
  tab.click("Undo")
  expect tally(tab.texts(windows)) == ["16 × Ready 10:15–10:35"] and saved_plan(tab) == plan
}

test "a short preparation waits for the oven to heat, and keeps that start when it's edited" {
  set_time_limit(120s)
  tab = open_with(class_with_only("Deck"))
  tab.click("Add a tray")
  tab.type("Student", "Amara")
  tab.click("baguettes")
  for _ in 0..3 { tab.click("Remove step 2") }
  tab.click("Save")
  tab.click("Place them for me")
  expect times(tab) == ["Amara 08:17 08:37–08:57 chosen by the page"]
  expect tab.texts(css(".times")) == ["08:37–08:59"]

  for (minutes, baked) in [(30, "08:47–09:09"), (248, "12:25–12:47"), (249, "12:25–12:47")] {
    expect times(tab)[0].starts_with("Amara 08:17")
    edit_tray(tab, "Amara")
    expect tab.value("Dough is ready at") == ""
    tab.type("Minutes for step 1", "{minutes}")
    tab.click("Save")
    expect tab.texts(css(".times")) == [baked]
  }

  expect tab.texts(css(".outcome")) == ["Say when the dough is ready."]
}

test "a free tray makes way for a fixed one that can't wait" {
  var plan = class_with_only("Deck")
  plan.refit_oven(0, Model { ..plan.ovens[0].model, shelves: 1 })
  loaf = Recipe.loaf.tray(1, "Chloé", at(10, 35))
  plan.save(Tray { ..loaf, ready: Window { from: at(10, 35), until: at(10, 35) } })
  tab = open_with(plan)
  add_free(tab, "Amara", "baguettes")
  tab.click("Place them for me")
  tab.reload()
  expect warning_texts(tab).is_empty()
  expect tab.texts(css(".round :is(.who strong, .times)"))
    == ["Chloé", "10:35–11:13", "Amara", "11:14–11:36"]
  expect times(tab) == ["Amara 08:59 11:14–11:34 chosen by the page", "Chloé 08:00 10:35–10:35"]
}

test "sixteen students each make baguettes and éclairs, with no warnings" {
  set_time_limit(120s)
  tab = open_with(sixteen_making([:baguettes, :eclairs]))
  expect warning_texts(tab).size == 16
  tab.click("Place them for me")
  expect tab.count(css(".round .tray")) == 32 and warning_texts(tab).is_empty()
  expect saved_plan(tab).trays().all(tray => tray.starts_at() >= at(8, 0))
}

test "a later lesson or a move by hand changes no start, until every tray is planned afresh" {
  set_time_limit(120s)
  tab = open_with(class_with_only("Deck"))
  add_free(tab, "Amara", "baguettes")
  tab.click("Place them for me")
  choose(tab, "Lesson and ovens")
  tab.type(css("#opens"), "09:00")
  tab.click("Save")
  pick_up(tab, "Amara")
  tab.click("Back to the bench")
  pick_up(tab, "Amara")
  tab.click("Deck, new round 1")
  expect times(tab) == ["Amara 08:00 10:15–10:35 chosen by the page"]
  expect tab.texts(css(".warnings h3")) == ["Starts before the lesson"]

  choose(tab, "Plan every tray afresh")
  expect times(tab) == ["Amara 09:00 11:15–11:35 chosen by the page"]
  expect tab.texts(css(".times")) == ["11:15–11:37"] and warning_texts(tab).is_empty()
}
