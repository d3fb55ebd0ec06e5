import test_tabs { BrowserTab, open_tab }
import ./example
import ./page_helpers { baked_for, deck_class, open_with, sheet_lines, ticked, warning_texts }
import ./recipes { Recipe }
import ./rules/clock { at }
import ./rules/kitchen { Spot }
import ./rules/oven { Slot }
import ./rules/samples { a_crowd, a_kitchen, a_tray }

fn lines(plan: Kitchen, oven: Str) -> List<Text> {
  theirs = jobs(plan).filter(job => job.oven == oven)
  theirs.map(job => "{clock.text(job.time)} {job.task}. {job.caution}".trim())
}

test "an oven's jobs have its settings, and a warning on the one that opens the door" {
  expect lines(example.class(), "Combi") == [
    "09:15 Switch on and set to 195°C, no steam.",
    "09:30 Put Farid’s éclairs on shelf 1, door shut until 09:55.",
    "09:30 Put Greta’s madeleines on shelf 2, door shut until 09:55.",
    "09:41 Take out Greta’s madeleines. Too soon for Farid’s éclairs.",
    "10:02 Take out Farid’s éclairs.",
    "10:02 Set to 185°C, no steam.",
    "10:40 Put Hana’s brioche on shelf 1, door shut until 10:50.",
    "10:40 Put Ivo’s cinnamon swirls on shelf 2, door shut until 10:50.",
    "11:00 Take out Ivo’s cinnamon swirls.",
    "11:08 Take out Hana’s brioche.",
    "11:08 Switch off.",
  ]
}

test "steam is vented before a dry tray, which here makes it late" {
  plan = a_kitchen([[a_tray(1, steam: :needed)], [a_tray(2, steam: :dry, keeps: 22)]])
  expect lines(plan, "Deck")[..5] == [
    "09:43 Switch on and set to 190°C, with steam.",
    "10:00 Put Student 1’s buns on shelf 1.",
    "10:20 Take out Student 1’s buns.",
    "10:20 Vent, and set to 190°C, no steam.",
    "10:25 Put Student 2’s buns on shelf 1. 3 min late.",
  ]
}

test "a loading is cautioned for each tray that it disturbs, or for being late" {
  shut_in = [
    a_tray(1, closed: 15),
    a_tray(2, closed: 15, keeps: 0),
    a_tray(3, ready: 605, keeps: 0),
  ]
  var plan = a_kitchen([shut_in])
  plan.set_loading(0, 0, :as_ready)
  plan.lesson = Lesson { ..plan.lesson, opens: 585 }
  expect lines(plan, "Deck")[1..4] == [
    "10:02 Put Student 1’s buns on shelf 1, door shut until 10:17.",
    "10:02 Put Student 2’s buns on shelf 2, door shut until 10:17. 2 min late.",
    "10:05 Put Student 3’s buns on shelf 3, door shut until 10:17. Too soon for Student 1’s buns. Too soon for Student 2’s buns.",
  ]
}

// Follows the sheet's words from the top, as the instructor does.
test "once a line shuts a door, only that minute's loadings open it early with no caution" (
  seed: u32,
) {
  sheet = jobs(a_crowd(seed, 30))
  for i, shutting in sheet {
    until = shutting.task.cut_text(", door shut until ").1 else continue
    var opens_at = shutting.time
    while clock.text(opens_at) != until { opens_at += 1 }
    for job in sheet[i + 1..] {
      if job.oven != shutting.oven or job.time >= opens_at { continue }
      is_loaded_with_it = job.task.starts_with("Put ") and job.time == shutting.time
      expect is_loaded_with_it or job.caution.contains("Too soon")
    }
  }
}

test "the page lists all three ovens' jobs by time" with test_tabs {
  tab = open_tab("/")
  shown = sheet_lines(tab)
  expect shown.map(line => line.time)[..4] == ["09:08", "09:15", "09:25", "09:25"]
  expect shown.map(line => line.oven)[..3] == ["Convection", "Combi", "Convection"]
  expect tab.is_visible("Too soon for Farid’s éclairs.")
}

fn lines_at(tab: BrowserTab, time: Str) -> List<Text> {
  sheet_lines(tab).filter(line => line.time == time).map(line => line.text())
}

test "a minute's turns go by shelf, and come before its removals" with test_tabs {
  set_time_limit(120s)
  var plan = deck_class([[ticked(:swirls, 1, "Chloé", at(10, 0))]], bench: [
    ticked(:swirls, 2, "Amara", at(10, 0)),
    baked_for(Recipe.swirls.tray(3, "Bruno", at(10, 0)), 10),
  ])

  // Chloé's is the first to join the round, but has the last shelf.
  for (id, shelf) in [(1, 2), (2, 0), (3, 1)] {
    plan.place(id, Spot { oven: 0, slot: Slot { round: 0, shelf } })
  }

  tab = open_with(plan)
  expect lines_at(tab, "10:10") == [
    "10:10 Deck Turn Amara’s cinnamon swirls on shelf 1",
    "10:10 Deck Turn Chloé’s cinnamon swirls on shelf 3",
    "10:10 Deck Take out Bruno’s cinnamon swirls",
  ]
}

test "a minute's loadings and removals are in the order that their trays joined the round" {
  var plan = a_kitchen([[a_tray(1), a_tray(2)]])
  plan.save(a_tray(1))
  expect lines(plan, "Deck")[1..5] == [
    "10:00 Put Student 2’s buns on shelf 2.",
    "10:00 Put Student 1’s buns on shelf 1.",
    "10:20 Take out Student 2’s buns.",
    "10:20 Take out Student 1’s buns.",
  ]
}

test "trays that go in each when ready are turned in their own time, before that minute's loadings"
    with test_tabs {
  set_time_limit(120s)
  trays = [ticked(:swirls, 1, "Amara", at(10, 0)), ticked(:swirls, 2, "Bruno", at(10, 10))]
  tab = open_with(deck_class([trays], loading: :as_ready))
  expect lines_at(tab, "10:10") + lines_at(tab, "10:20") == [
    "10:10 Deck Turn Amara’s cinnamon swirls on shelf 1",
    "10:10 Deck Put Bruno’s cinnamon swirls on shelf 2",
    "10:20 Deck Turn Bruno’s cinnamon swirls on shelf 2",
    "10:20 Deck Take out Amara’s cinnamon swirls",
  ]
}

test "a minute's removals and turns are done before the door is shut on a tray" with test_tabs {
  set_time_limit(120s)
  (first, second, time, expected) = each<(Tray, Tray, Text, List<Text>)>(
    (
      Recipe.swirls.tray(1, "Amara", at(10, 0)),
      Recipe.souffles.tray(2, "Noor", at(10, 20)),
      "10:20",
      [
        "10:20 Deck Take out Amara’s cinnamon swirls",
        "10:20 Deck Put Noor’s soufflés on shelf 2, door shut until 10:34",
      ],
    ),
    (
      ticked(:swirls, 1, "Amara", at(10, 30)),
      Recipe.brioche.tray(2, "Hana", at(10, 40)),
      "10:40",
      [
        "10:40 Deck Turn Amara’s cinnamon swirls on shelf 1",
        "10:40 Deck Put Hana’s brioche on shelf 2, door shut until 10:50",
      ],
    ),
  )
  tab = open_with(deck_class([[first, second]], loading: :as_ready))
  expect warning_texts(tab).is_empty()
  expect lines_at(tab, time) == expected
}
