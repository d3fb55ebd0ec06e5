// Reads whole screens back for a class that's far larger and more troubled than the example. What
// they should say is worked out here from the proved timetable, and not by the page's own lists.
import test_tabs { css, wait }
import ./example
import ./page_helpers { open_with, sheet_lines, warning_texts }
import ./recipes { Recipe }
import ./rules/clock { length, span, text }
import ./rules/kitchen { Kitchen }
import ./rules/oven { Oven }
import ./rules/samples { a_crowd, double_minutes }
import ./rules/timetable { Bake }
import ./rules/tray { Tray }

with test_tabs

// That's more than the table of trays has on a page.
const class_size = 60

fn crowd() -> Kitchen { a_crowd(23, class_size) }

fn title(tray: Tray) -> Text { "{tray.student}’s {tray.pastry}" }

fn start(tray: Tray) -> Int { tray.ready.from - tray.steps.sum(step => Int(step.minutes)) }

fn tray_shut_until(bake: Bake) -> Int { bake.goes_in + bake.tray.needs.closed_minutes }

fn bakes(plan: Kitchen, oven: Oven) -> List<Bake> {
  timetable.firings(oven, plan.lesson.opens).flat_map(firing => firing.bakes)
}

// The last minute by which no more than half of the bake has passed, or the first after that in
// which the tray lets the door open. There's no turn unless the tray is in the oven then.
fn turns(bake: Bake) -> List<Int> {
  var time = bake.comes_out
  while time - bake.goes_in > bake.comes_out - time { time -= 1 }
  while time < tray_shut_until(bake) { time += 1 }
  if bake.tray.turn_halfway and bake.goes_in < time < bake.comes_out { [time] } else { [] }
}

// Each time that the door opens for this bake, and why.
fn openings(bake: Bake) -> List<(Int, Text)> {
  var found: List<(Int, Text)> = [(bake.goes_in, "put in"), (bake.comes_out, "take out")]
  for time in turns(bake) { found.push((time, "turn")) }
  found
}

fn shut_in(all: [Bake], time: Int) -> List<Bake> {
  all.filter(bake => bake.goes_in < time < tray_shut_until(bake))
}

// A warning's sentence, and the trays that it's about.
data Trouble { sentence: Text, ids: List<Int> }

fn troubles_of(bake: Bake, all: [Bake], closes: Int) -> List<Trouble> {
  (tray, name) = (bake.tray, title(bake.tray))
  var found = List<Trouble>()
  for (time, errand) in openings(bake) {
    for other in shut_in(all, time) {
      sentence = "The door opens at {text(time)} to {errand} {name}, but has to stay shut until "
        + "{text(tray_shut_until(other))} for {title(other.tray)}."
      found.push(Trouble { sentence, ids: [tray.id, other.tray.id] })
    }
  }

  if bake.goes_in > tray.ready.until {
    sentence =
      "{name} would go in at {text(bake.goes_in)}, {length(bake.goes_in - tray.ready.until)} "
        + "after the dough’s window ends at {text(tray.ready.until)}."
    found.push(Trouble { sentence, ids: [tray.id] })
  }

  if bake.comes_out > closes {
    sentence =
      "{name} would come out at {text(bake.comes_out)}, and the lesson ends at {text(closes)}."
    found.push(Trouble { sentence, ids: [tray.id] })
  }

  found
}

fn clash_of(one: Tray, other: Tray) -> Trouble? {
  if one.id >= other.id { return none }
  (time, i, j) = try double_minutes(one, other).first()
  sentence = "At {text(time)} {one.student} would be doing both “{one.steps[i].name}” for "
    + "{one.pastry} and “{other.steps[j].name}” for {other.pastry}."
  Trouble { sentence, ids: [one.id, other.id] }
}

fn troubles(plan: Kitchen) -> List<Trouble> {
  (opens, closes) = (plan.lesson.opens, plan.lesson.closes)
  in_ovens = plan.ovens.flat_map(oven => {
    all = bakes(plan, oven)
    all.flat_map(bake => troubles_of(bake, all, closes))
  })

  trays = plan.trays()
  clashes = trays.flat_map(one => trays.filter_map(other => clash_of(one, other)))
  in_ovens + clashes + trays.filter(tray => 0 <= start(tray) < opens).map(tray => Trouble {
    sentence: "{title(tray)} would have to be begun at {text(start(tray))}, and the lesson starts at {text(opens)}.",
    ids: [tray.id],
  })
}

test "the crowd has what the example lacks" {
  plan = crowd()
  for kind in [
    "to put in", "to turn", "to take out", "window ends", "lesson ends", "lesson starts",
    "doing both",
  ] {
    expect troubles(plan).count(trouble => trouble.sentence.contains(kind)) > 5
  }

  expect plan.ovens.all(oven => not oven.rounds.is_empty()) and plan.bench.size > 5
  expect plan.ovens[0].rounds.any(round => round.load.size == 8)
  expect plan.ovens.any(oven => timetable.firings(oven, 480).any(firing => firing.changeover.vents))
  expect plan.trays()
    .group_by(tray => tray.student.lower_ascii())
    .any((_, theirs) => theirs.size > 4)
}

test "every warning is listed and counted, and flags its trays" {
  set_time_limit(120s)
  plan = crowd()
  expected = troubles(plan)
  tab = open_with(plan)
  expect warning_texts(tab).sorted() == expected.map(trouble => trouble.sentence).sorted()
  expect tab.texts(css(".warnings .badge")) == ["{expected.size}"]
  expect tab.count(css(".all-clear")) == 0

  flagged = plan.trays().filter(tray => expected.any(trouble => trouble.ids.has(tray.id)))
  expect tab.texts(css(".troubled:has(.flag) .who small")).sorted()
    == flagged.map(tray => tray.pastry).sorted()
}

test "sixteen baguettes that are ready at once get all ten of their warnings" {
  set_time_limit(120s)
  var plan = example.class()
  for id in 1..=16 {
    plan.save(Recipe.baguettes.tray(id, "Student {id}", clock.at(10, 15)))
  }

  plan.empty_ovens()
  tab = open_with(plan)
  tab.click("Place them for me")
  expect tab.is_visible("Every tray has an oven, with 10 warnings to look at.")
  expect tab.texts(css(".warnings h3")) == List.filled(10, Text("Dough left too long"))
}

test "the board has every tray, on its shelf and with its times" {
  set_time_limit(120s)
  plan = crowd()
  tab = open_with(plan)
  expect tab.texts(css(".bench .who small")).sorted()
    == plan.bench.map(tray => tray.pastry).sorted()
  for oven in plan.ovens {
    var expected = List<Text>()
    firings = timetable.firings(oven, plan.lesson.opens)
    for firing in firings {
      expected.append([span(firing.starts, firing.ends), "{firing.celsius}°"])
      for shelf in 0..oven.model.shelves {
        if firing.bakes.first_where(bake => bake.shelf == shelf) is some(bake) {
          expected.append([
            bake.tray.pastry,
            "{clock.face(bake.goes_in)}–{clock.face(bake.comes_out)}",
          ])
        } else {
          expected.push("Shelf {shelf + 1}")
        }
      }
    }

    column = ".oven[aria-label={oven.model.name}]"
    expect tab.texts(css("{column} :is(.when, .readout, .who small, .times, .vacant)")) == expected
    expect tab.texts(css("{column} .round:has(.steam) .when"))
      == firings.filter(firing => firing.has_steam).map(firing => span(firing.starts, firing.ends))
    expect tab.texts(css("{column} .changeover"))
        .map(words => words.lower_ascii().contains("vents"))
      == firings.map(firing => firing.changeover.vents)
  }
}

fn oven_lines(plan: Kitchen, tray: Tray) -> List<Text> {
  for oven in plan.ovens {
    for round, firing in timetable.firings(oven, plan.lesson.opens) {
      bake = firing.bakes.first_where(it => it.tray == tray) else continue
      place = "{oven.model.name}, round {round + 1}, shelf {bake.shelf + 1}"
      steam = if firing.has_steam { " with steam" } else { "" }
      var lines: List<Text> = [
        "{text(bake.goes_in)} In: {place} {firing.celsius}°C{steam}{door_note(bake, bakes(plan, oven))}",
      ]
      for time in turns(bake) { lines.push("{text(time)} Turn") }
      return lines + ["{text(bake.comes_out)} Out"]
    }
  }

  ["No oven yet. Ask before you start."]
}

// Waits a minute at a time, until nothing that's in the oven after this loading needs the door
// shut.
fn door_note(bake: Bake, all: [Bake]) -> Text {
  inside = all.filter(other => other.goes_in <= bake.goes_in < other.comes_out)
  var time = bake.goes_in
  while inside.any(other => time < tray_shut_until(other)) { time += 1 }
  if time == bake.goes_in { "" } else { ", door shut until {text(time)}" }
}

fn method(plan: Kitchen, tray: Tray) -> List<Text> {
  var lines: List<Text> = [tray.pastry], time = start(tray)
  for step in tray.steps {
    mark = if step.kind == :waiting { ", hands free" } else { "" }
    lines.push("{text(time)} {step.name} {length(step.minutes)}{mark}")
    time += step.minutes
  }

  lines + ["{text(time)} Ready can wait until {text(tray.ready.until)}"] + oven_lines(plan, tray)
}

test "each student's printed slip has all their trays, steps and warnings" {
  set_time_limit(120s)
  plan = crowd()
  found = troubles(plan)
  tab = open_with(plan)
  tab.click("Slips")
  tab.set_printing(true)

  students = plan.trays().sorted_by(start).group_by(tray => tray.student.lower_ascii()).values()
  expect tab.texts(css(".start strong")) == students.map(theirs => text(start(theirs[0])))
  for theirs in students {
    slip = ".slip[aria-label='{theirs[0].student}']"
    expect tab.texts(css("{slip} :is(h2, .start strong)"))
      == [theirs[0].student, text(start(theirs[0]))]
    expect tab.texts(css("{slip} h3")) == theirs.map(tray => tray.pastry)
    for i, tray in theirs {
      lines = tab.texts(css("{slip} section:nth-of-type({i + 1}) :is(h3, li, .caution)"))
      expected = method(plan, tray)
      cautions = found.filter(trouble => trouble.ids.has(tray.id)).map(trouble => trouble.sentence)
      expect lines[..expected.size] == expected
      expect lines[expected.size..].sorted() == cautions.sorted()
    }
  }
}

fn too_soon(all: [Bake], time: Int) -> Text {
  shut_in(all, time).map(bake => " Too soon for {title(bake.tray)}.").join("")
}

// One oven's jobs and their times. Within a minute, a round is turned shelf by shelf, then taken
// out, and then loaded.
fn jobs(plan: Kitchen, oven: Oven) -> List<(Int, Text)> {
  (firings, all) = (timetable.firings(oven, plan.lesson.opens), bakes(plan, oven))
  var found = List<(Int, Text)>()
  for round, firing in firings {
    verb = if round == 0 {
      "Switch on and set"
    } else if firing.changeover.vents {
      "Vent, and set"
    } else {
      "Set"
    }

    steam = if firing.has_steam { "with steam" } else { "no steam" }
    found.push((firing.changeover.starts, "{verb} to {firing.celsius}°C, {steam}"))
    for shelf in 0..oven.model.shelves {
      bake = firing.bakes.first_where(it => it.shelf == shelf) else continue
      for time in turns(bake) {
        found.push((time, "Turn {title(bake.tray)} on shelf {shelf + 1}{too_soon(all, time)}"))
      }
    }

    for bake in firing.bakes {
      found.push((bake.comes_out, "Take out {title(bake.tray)}{too_soon(all, bake.comes_out)}"))
    }

    for bake in firing.bakes {
      overdue = bake.goes_in - bake.tray.ready.until
      late = if overdue > 0 { " {length(overdue)} late." } else { "" }
      found.push(
        (
          bake.goes_in,
          "Put {title(bake.tray)} on shelf {bake.shelf + 1}{door_note(bake, all)}{too_soon(all, bake.goes_in)}{late}",
        )
      )
    }
  }

  found + [(all.map(bake => bake.comes_out).max() else panic("an idle oven"), "Switch off")]
}

test "the printed run sheet has every job and every caution" {
  set_time_limit(120s)
  plan = crowd()
  lines = sheet_lines(open_with(plan), is_printed: true)
  rows = plan.ovens.flat_map(
    oven => jobs(plan, oven).map(((time, task)) => (time, oven.model.name, task))
  )
  expected = rows.sorted_by(row => row.0)
  expect lines.map(line => line.time) == expected.map(row => text(row.0))
  expect lines.map(line => line.oven) == expected.map(row => row.1)
  expect lines.map(line => line.task) == expected.map(row => row.2)
}

test "the printed run sheet puts each tray in and takes it out, or else names it, just once" {
  set_time_limit(120s)
  plan = crowd()
  tab = open_with(plan)
  on_bench = tab.texts(css(".bench .who small"))
  tab.click("Run sheet")
  tab.set_printing(true)
  lines = tab.texts(css(".no-oven li, tbody td:nth-child(3)")).map(line => "{line} ")
  for tray in plan.trays() {
    ways = ["Put {title(tray)} ", "Take out {title(tray)} ", "{title(tray)}, ready "]
    expect ways.map(words => lines.count(line => line.starts_with(words)))
      == if plan.bench.has(tray) { [0, 0, 1] } else { [1, 1, 0] }
  }

  expect tab.texts(css(".no-oven li")) == on_bench.map(pastry => {
    tray = plan.bench.first_where(it => it.pastry == pastry) else panic("not on the bench")
    "{title(tray)}, ready {text(tray.ready.from)}–{text(tray.ready.until)}"
  })
}

// On a screen, the table draws only the rows that are in view.
test "the run sheet scrolls down to its last job" {
  set_time_limit(120s)
  plan = crowd()
  tab = open_with(plan)
  tab.click("Run sheet")
  tab.scroll_by(css("html"), 0.0, 100000.0)
  wait(2s)
  last = plan.ovens.flat_map(oven => jobs(plan, oven)).sorted_by(job => job.0).last()
    else panic("no jobs")
  expect tab.texts(css("tbody td:not(:nth-child(2))")).last_items(2) == [text(last.0), last.1]
}

test "the printed run sheet for one oven has all of its jobs, and no other's" {
  set_time_limit(120s)
  plan = crowd()
  tab = open_with(plan)
  tab.click("Run sheet")
  tab.click("Filter by Oven")
  tab.click(css("label:has(input)", showing: "Rack"))
  expect sheet_lines(tab, is_printed: true).map(line => line.task)
    == jobs(plan, plan.ovens[1]).sorted_by(job => job.0).map(job => job.1)
}

test "the table's pages have every tray, with its start" {
  set_time_limit(120s)
  plan = crowd()
  tab = open_with(plan)
  tab.click("Trays")
  cells = css("tbody td:is(:nth-child(2), :nth-child(7))")
  first_page = tab.texts(cells)
  tab.click("Next page")
  expect (first_page + tab.texts(cells)).chunks(2).map(row => row.join(" ")).sorted()
    == plan.trays().map(tray => "{tray.pastry} {text(start(tray))}").sorted()
}

test "the rehearsal charts every bake, late dough and door clash" {
  set_time_limit(120s)
  plan = crowd()
  tab = open_with(plan)
  tab.click("Rehearse")
  for oven in plan.ovens {
    (chart, all) = ("[aria-label='Timeline of {oven.model.name}']", bakes(plan, oven))
    expect tab.texts(css("{chart} .name"))
      == all.sorted_by(bake => bake.shelf).map(bake => bake.tray.student)
    expect tab.count(css("{chart} .late"))
      == all.count(bake => bake.goes_in > bake.tray.ready.until)
    expect tab.count(css("{chart} .clash"))
      == all.sum(bake => openings(bake).sum(opening => shut_in(all, opening.0).size))
  }
}

test "the rehearsal's window shows each opening that's too soon, and every tray inside" {
  set_time_limit(120s)
  plan = crowd()
  all = bakes(plan, plan.ovens[0])
  tab = open_with(plan)
  tab.click("Rehearse")
  for time in all.flat_map(bake => [bake.goes_in, bake.comes_out]) {
    tab.type("Time", "{time}")
    expect tab.texts(css("[aria-label=Deck] .doing")) == match shut_in(all, time) {
      [] => ["Door open"]
      [first, ..] => ["Door open too soon for {title(first.tray)}"]
    }

    inside = all.filter(bake => bake.goes_in <= time <= bake.comes_out)
    expect tab.count(css("[aria-label=Deck] .owner")) == Set.of(inside.map(bake => bake.shelf)).size
  }
}
