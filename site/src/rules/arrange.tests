import ../example
import ../recipes { Recipe }
import ./bookings
import ./oven { Model }
import ./samples { a_crowd, a_kitchen, a_tray, deck, ids_by_round, places }
import ./tray { Steam, Step, Window }

test "the whole example class is placed from nothing, with no warnings" {
  var plan = example.class()
  plan.empty_ovens()
  place_waiting(edit plan)
  expect plan.bench.is_empty() and plan.trays().size == 16
  expect warnings.in_kitchen(plan).is_empty()
}

test "a tray that no oven can take stays on the bench" {
  var plan = a_kitchen([], bench: [a_tray(1, steam: :needed), a_tray(2)])
  for oven in 0..2 { plan.refit_oven(oven, Model { ..deck, has_steam: false }) }
  place_waiting(edit plan)
  expect plan.bench.map(tray => tray.id) == [1]
}

test "a short bake isn't put in with one whose door it would open" {
  var plan = a_kitchen([[a_tray(1, minutes: 30, closed: 25)]], bench: [a_tray(2, minutes: 10)])
  place_waiting(edit plan)
  expect plan.ovens.map(ids_by_round) == [[[1]], [[2]]]
}

test "nor is one whose turn would" {
  turned = a_tray(2, minutes: 30, turn_halfway: true)
  var plan = a_kitchen([[a_tray(1, minutes: 30, closed: 25)]], bench: [turned])
  place_waiting(edit plan)
  expect plan.ovens.map(ids_by_round) == [[[1]], [[2]]]
}

type Few = Int where 0 <= it <= 4

test "every tray gets a place, and the placed ones keep theirs" (kinds: [(Few, Steam, Few); 4]) {
  bench = List.filled_by(kinds.size, i => {
    (heat, steam, delay) = kinds[i]
    a_tray(
      10 + i,
      coolest: 160 + heat * 15,
      hottest: 180 + heat * 15,
      steam: steam,
      ready: 600 + delay * 20,
      keeps: 90,
    )
  })

  var plan = a_kitchen([[a_tray(1), a_tray(2)], [a_tray(3, ready: 660)]], bench: bench)
  place_waiting(edit plan)
  expect plan.bench.is_empty() and plan.trays().size == 7
  kept = ids_by_round(plan.ovens[0]).map(ids => ids.filter(id => id < 10))
  expect kept.filter(ids => not ids.is_empty()) == [[1, 2], [3]]
}

test "in any class, the placed trays keep their ovens, their shelves and their order" (seed: u32) {
  var plan = a_crowd(seed, 8)
  plan.send_to_bench(1)
  before = places(plan)
  place_waiting(edit plan)
  after = places(plan)
  expect plan.bench.is_empty()
  for id, was in before {
    expect (after[id].0, after[id].2) == (was.0, was.2)
    for other, theirs in before {
      if theirs.0 == was.0 { expect (after[other].1 < after[id].1) == (theirs.1 < was.1) }
    }
  }
}

fn ready_at(tray: Tray, from: Int) -> Tray {
  Tray { ..tray, ready: Window { from, until: from + tray.ready.until - tray.ready.from } }
}

// Recipes on the bench, three in four of them free, with one, two or all of the example's ovens.
fn a_mixed_class(seed: Int, trays: Int, students: Int) -> Kitchen {
  var rng = random.new(seed)
  whole = example.class()
  var plan = Kitchen(whole.lesson, whole.ovens[rng.below(3)..].map(oven => oven.model))
  for id in 1..=trays {
    recipe = Recipe.all[rng.below(Recipe.all.size)]
    tray = recipe.tray(id, "Student {rng.below(students)}", 600 + rng.below(100))
    plan.save(Tray { ..tray, is_free: rng.below(4) > 0, turn_halfway: id == 2 })
  }

  plan
}

// README.md's rules for a chosen start, without the search's helpers: only a free tray from the
// bench gets a new time, it starts in the lesson, and its dough waits only to avoid a warning.
fn expect_well_placed(before: Kitchen) {
  var plan = copy before
  place_waiting(edit plan)
  booked = bookings.by_tray(plan)
  var prompt = List<Tray>()
  for was in before.trays() {
    tray = plan.find(was.id) else panic("a tray is lost")
    latest = 1439 - (was.ready.until - was.ready.from)
    has_room = latest - (was.ready.from - was.starts_at()) >= plan.lesson.opens
    if was.is_free and before.bench.has(was) and has_room and booked.get(was.id) is some(booking) {
      expect tray == ready_at(was, tray.ready.from) and tray.starts_at() >= plan.lesson.opens
      due = min(booking.bake.goes_in, latest)
      if tray.ready.from != due { prompt.push(ready_at(tray, due)) }
    } else {
      expect tray == was
    }
  }

  // Doing without any one wait, or without all of a student's, would bring a warning.
  for trays in prompt.group_by(tray => tray.id).values()
      + prompt.group_by(tray => tray.student).values() {
    var hurried = copy plan
    for tray in trays { hurried.save(tray) }
    expect warnings.in_kitchen(hurried).size > warnings.in_kitchen(plan).size
  }
}

test "only the free trays that are placed get new times, and none waits for nothing" (seed: u32) {
  set_time_limit(120s)
  var plan = a_mixed_class(seed, 5, 2)
  if seed % 3 == 0 {
    plan.lesson = Lesson { title: "Late", opens: 1270, closes: 1439 }
  }

  if seed % 2 == 0 {
    plan.place(1, Spot { oven: 0, slot: plan.ovens[0].free_slots()[0] }) catch :oven_has_no_steam {}
  }

  expect_well_placed(plan)
}

test "so it is in a class that's been planned carelessly, with steps of any length" (seed: u32) {
  set_time_limit(120s)
  var plan = a_crowd(seed, 8)
  for tray in plan.trays() { plan.save(Tray { ..tray, is_free: tray.id != 3 }) }
  for id in 1..=4 { plan.send_to_bench(id) }
  expect_well_placed(plan)
}

fn free_for_ada(id: Int, recipe: Recipe) -> Tray {
  Tray { ..recipe.tray(id, "Ada", 0), is_free: true }
}

test "dough waits for the oven if its student will be busy by then" {
  // The oven is taken until 10:00, and Ada's hands from 09:50 until the lesson's end.
  long_job = Tray {
    ..a_tray(2, steam: :needed, ready: 780),
    student: "Ada",
    steps: [Step { name: "Stir", minutes: 190 }],
  }

  var plan = a_kitchen([[a_tray(1, minutes: 60, ready: 540, keeps: 0)]], bench: [
    long_job,
    free_for_ada(3, :eclairs),
  ])
  plan.remove_oven(1)
  plan.refit_oven(0, Model { ..deck, shelves: 1, has_steam: false })
  place_waiting(edit plan)
  bake = bookings.by_tray(plan)[3].bake
  expect bake.tray.ready.from == 590 and bake.goes_in == 600
  expect warnings.in_kitchen(plan).is_empty()
}

test "two trays whose steps dovetail don't both wait, when a third holds them up" {
  set_time_limit(120s)
  bench = [
    free_for_ada(1, each(Recipe.tart, :croissants, :baguettes)),
    free_for_ada(2, :souffles),
    Tray { ..free_for_ada(3, each(Recipe.all)), student: "Bo" },
  ]
  var plan = a_kitchen([], bench: bench)
  plan.remove_oven(1)
  plan.refit_oven(0, Model { ..deck, shelves: 1 })
  expect_well_placed(plan)
}
