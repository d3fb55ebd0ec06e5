import test_tabs { open_tab }
import ./example
import ./page_helpers { sheet_lines }
import ./rules/samples { a_crowd, a_kitchen, a_tray }

fn lines(plan: Kitchen, oven: Str) -> List<Text> {
  theirs = jobs(plan).filter(job => job.oven == oven)
  theirs.map(job => "{clock.text(job.time)} {job.task}. {job.caution}".trim())
}

test "an oven's jobs have its settings, and a warning on the one that opens the door" {
  expect lines(example.class(), "Combi") == [
    "09:15 Switch on and set to 195°C, no steam.",
    "09:30 Put Farid’s éclairs on shelf 1, door shut until 09:55.",
    "09:30 Put Greta’s madeleines on shelf 2, door shut until 09:55.",
    "09:41 Take out Greta’s madeleines. Too soon for Farid’s éclairs.",
    "10:02 Take out Farid’s éclairs.",
    "10:02 Set to 185°C, no steam.",
    "10:40 Put Hana’s brioche on shelf 1, door shut until 10:50.",
    "10:40 Put Ivo’s cinnamon swirls on shelf 2, door shut until 10:50.",
    "11:00 Take out Ivo’s cinnamon swirls.",
    "11:08 Take out Hana’s brioche.",
    "11:08 Switch off.",
  ]
}

test "steam is vented before a dry tray, which here makes it late" {
  plan = a_kitchen([[a_tray(1, steam: :needed)], [a_tray(2, steam: :dry, keeps: 22)]])
  expect lines(plan, "Deck")[..5] == [
    "09:43 Switch on and set to 190°C, with steam.",
    "10:00 Put Student 1’s buns on shelf 1.",
    "10:20 Take out Student 1’s buns.",
    "10:20 Vent, and set to 190°C, no steam.",
    "10:25 Put Student 2’s buns on shelf 1. 3 min late.",
  ]
}

test "a loading is cautioned for each tray that it disturbs, or for being late" {
  shut_in = [
    a_tray(1, closed: 15),
    a_tray(2, closed: 15, keeps: 0),
    a_tray(3, ready: 605, keeps: 0),
  ]
  var plan = a_kitchen([shut_in])
  plan.set_loading(0, 0, :as_ready)
  plan.lesson = Lesson { ..plan.lesson, opens: 585 }
  expect lines(plan, "Deck")[1..4] == [
    "10:02 Put Student 1’s buns on shelf 1, door shut until 10:17.",
    "10:02 Put Student 2’s buns on shelf 2, door shut until 10:17. 2 min late.",
    "10:05 Put Student 3’s buns on shelf 3, door shut until 10:17. Too soon for Student 1’s buns. Too soon for Student 2’s buns.",
  ]
}

// Follows the sheet's words from the top, as the instructor does.
test "once a line shuts a door, only that minute's loadings open it early with no caution" (
  seed: u32,
) {
  sheet = jobs(a_crowd(seed, 30))
  for i, shutting in sheet {
    until = shutting.task.cut_text(", door shut until ").1 else continue
    var opens_at = shutting.time
    while clock.text(opens_at) != until { opens_at += 1 }
    for job in sheet[i + 1..] {
      if job.oven != shutting.oven or job.time >= opens_at { continue }
      is_loaded_with_it = job.task.starts_with("Put ") and job.time == shutting.time
      expect is_loaded_with_it or job.caution.contains("Too soon")
    }
  }
}

test "the page lists all three ovens' jobs by time" with test_tabs {
  tab = open_tab("/")
  shown = sheet_lines(tab)
  expect shown.map(line => line.time)[..4] == ["09:08", "09:15", "09:25", "09:25"]
  expect shown.map(line => line.oven)[..3] == ["Convection", "Combi", "Convection"]
  expect tab.is_visible("Too soon for Farid’s éclairs.")
}
