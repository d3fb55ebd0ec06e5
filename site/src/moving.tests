// Picking trays up and putting them down.
import test_tabs { css, open_tab, role }
import ./page_helpers {
  choose, edit_tray, in_round, on_bench, open_with, pick_up, saved_plan, warning_texts,
}
import ./rules/oven { Model }
import ./rules/samples { a_crowd, a_kitchen, a_tray, deck, places }
import ./rules/tray { Tray }

with test_tabs

test "a tray goes from the bench to a shelf, and back" {
  tab = open_tab("/")
  pick_up(tab, "Oskar")
  tab.click("Combi, round 2, shelf 3")
  expect in_round(tab, "Combi", 2) == ["Hana", "Ivo", "Oskar"]
  expect on_bench(tab) == ["Noor", "Priya"]
  expect tab.is_focused(css("#tray-15")) and tab.count(css(".target")) == 0

  pick_up(tab, "Oskar")
  tab.click("Back to the bench")
  expect on_bench(tab) == ["Oskar", "Noor", "Priya"]
}

test "every shelf of the tallest oven takes a tray, and shows it there" {
  var tall = a_kitchen([[a_tray(1)]], bench: List.filled_by(7, i => a_tray(i + 2)))
  tall.refit_oven(0, Model { ..deck, shelves: 8 })
  tab = open_with(tall)
  for shelf in reverse 2..=8 {
    pick_up(tab, "Student {shelf}")
    tab.click("Deck, round 1, shelf {shelf}")
    expect tab.texts(css(".cavity > li:nth-child({shelf}) .who strong")) == ["Student {shelf}"]
  }

  expect in_round(tab, "Deck", 1).size == 8 and on_bench(tab).is_empty()
}

test "every oven offers every gap and free shelf, and takes a tray after its last round" {
  set_time_limit(120s)
  var plan = a_crowd(23, 20)
  plan.save(Tray { ..a_tray(21), student: "Quinn" })
  tab = open_with(plan)
  pick_up(tab, "Quinn")
  for oven in plan.ovens {
    free = oven.rounds.sum(round => oven.model.shelves - round.load.size)
    expect tab.count(css("[aria-label={oven.model.name}] .target")) == free + oven.rounds.size + 1
  }

  tab.press("escape")
  for number, oven in plan.ovens {
    pick_up(tab, "Quinn")
    tab.click("{oven.model.name}, new round {oven.rounds.size + 1}")
    expect places(saved_plan(tab)).get(21) == (number, oven.rounds.size, 0)
  }
}

test "every free place says what would come of it" {
  tab = open_tab("/")
  pick_up(tab, "Noor")
  expect tab.texts(css("[aria-label=Convection] .target")) == [
    "New round: 4 warnings",
    "Too cool here",
    "New round: Léa 17 min late, +1 more",
    "Door opens on Mateo, +1 more",
    "New round: In at 11:00, 190°",
  ]
}

test "a place says why it won't do, and the bar says what the tray needs" {
  set_time_limit(120s)
  tab = open_tab("/")
  pick_up(tab, "Jun")
  expect tab.texts(css("[aria-label=Combi] .round .target")) == ["Too hot here", "Too hot here"]

  pick_up(tab, "Priya")
  expect tab.texts(css("[aria-label=Convection] .target"))
    == List.filled(5, Text("No steam in this oven"))

  pick_up(tab, "Noor")
  expect tab.texts("Deck, round 2, shelf 3") == ["22 min late"]
  expect tab.texts(css(".hand small"))
    == ["185–200° · dry · 14 min · ready 11:00–11:05 · door shut for 14 min"]

  edit_tray(tab, "Oskar")
  tab.type(role(:field, "Steam"), "Needs steam")
  tab.click("Save")
  pick_up(tab, "Oskar")
  expect tab.texts("Combi, round 1, shelf 3") == ["This round stays dry"]
}

test "a place that would bring even one warning never looks clear" {
  shut_in = a_tray(1, steam: :dry, minutes: 30, closed: 25, keeps: 20)
  tab = open_with(a_kitchen([[shut_in]], bench: [a_tray(2, minutes: 10, keeps: 20)]))
  pick_up(tab, "Student 2")
  expect tab.texts(css("[aria-label=Deck] .target[data-tone=clear]"))
    == ["New round: In at 10:00, 190°"]
  expect tab.texts(css("[aria-label=Deck] .target[data-tone=risky]"))
    == ["Door opens on Student 1", "Door opens on Student 1", "New round: 10 min late"]
}

test "a tray that no oven can take is reported" {
  var plan = a_kitchen([], bench: [a_tray(1, steam: :needed), a_tray(2)])
  plan.remove_oven(1)
  plan.refit_oven(0, Model { ..deck, has_steam: false })
  tab = open_with(plan)
  tab.click("Place them for me")
  expect tab.is_visible("No oven can take 1 tray. Is there one with steam?")
  expect on_bench(tab) == ["Student 1"]
}

test "the first four warnings offer a remedy" {
  tab = open_with(a_kitchen([], bench: List.filled_by(5, i => a_tray(i + 1, ready: 539 - i))))
  expect warning_texts(tab).size == 5
  expect tab.texts(css(".warnings button"))
    == List.filled_by(4, i => "Start Student {i + 1} {i + 1} min later")
}

test "a refused tray stays in the hand, and the reason is given" {
  (student, place, reason) = each(
    (
      "Priya",
      "Combi, round 2, shelf 3",
      "No temperature suits both Priya’s baguettes (230–250°) and Hana’s brioche (170–190°).",
    ),
    ("Priya", "Convection, new round 3", "That oven can’t make the steam for Priya’s baguettes."),
  )
  tab = open_tab("/")
  pick_up(tab, student)
  tab.click(place)
  expect tab.is_visible(reason) and tab.is_disabled("Undo")
  tab.click("Combi, new round 3")
  expect in_round(tab, "Combi", 3) == [student]
}

test "a new round between two others pushes the later one back" {
  tab = open_tab("/")
  pick_up(tab, "Greta")
  tab.click("Combi, new round 2")
  expect in_round(tab, "Combi", 2) == ["Greta"] and in_round(tab, "Combi", 3) == ["Hana", "Ivo"]
  expect tab.texts(css("[aria-label=Combi] .when")) == ["09:30–10:02", "10:03–10:14", "10:40–11:08"]
  expect warning_texts(tab).size == 1
}

test "Escape, Cancel and a second click each let go without a change" {
  tab = open_tab("/")
  pick_up(tab, "Noor")
  expect tab.is_visible("Choose a place for Noor’s soufflés")
  match each(0..3) {
    0 => tab.press("escape")
    1 => tab.click("Cancel")
    else => pick_up(tab, "Noor")
  }

  expect tab.count(css(".hand")) == 0 and tab.is_disabled("Undo")
}

test "the bench is placed at one press, and taken back at one Undo" {
  tab = open_tab("/")
  tab.click("Place them for me")
  expect on_bench(tab).is_empty() and tab.count(css(".round .tray")) == 16
  expect tab.is_visible("Every tray has an oven, with 2 warnings to look at.")
  expect tab.is_visible("Every tray has an oven, and the last comes out at 11:45.")
  tab.click("Undo")
  expect on_bench(tab) == ["Oskar", "Noor", "Priya"]
}

test "planning afresh mends the example, and emptying the ovens benches everyone" {
  tab = open_tab("/")
  choose(tab, "Plan every tray afresh")
  expect warning_texts(tab).is_empty() and tab.count(css(".round .tray")) == 16
  choose(tab, "Empty the ovens")
  expect on_bench(tab).size == 16 and tab.count(css(".round")) == 0
}

test "each remedy does what it says" {
  tab = open_tab("/")
  tab.click("Move Farid to a new round in Deck")
  expect in_round(tab, "Deck", 1) == ["Farid"] and warning_texts(tab).size == 1

  tab.click("Start Dev 22 min later")
  expect warning_texts(tab).is_empty() and tab.is_visible("3 trays have no oven yet.")
  expect not tab.is_visible("No dough waits too long, and no door opens too soon.")
  tab.click("Slips")
  expect tab.texts(css("[aria-label=Dev] .start strong")) == ["08:22"]
}

test "a double click accepts one remedy, and not the next warning's as well" {
  tab = open_tab("/")
  tab.double_click("Start Dev 22 min later")
  expect warning_texts(tab).size == 1
}
