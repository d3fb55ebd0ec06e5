import ../example
import ./oven { Model }
import ./samples { a_crowd, a_kitchen, a_tray, deck, ids_by_round, places }
import ./tray { Steam }

test "the whole example class is placed from nothing, with no warnings" {
  var plan = example.class()
  plan.empty_ovens()
  place_waiting(edit plan)
  expect plan.bench.is_empty() and plan.trays().size == 16
  expect warnings.in_kitchen(plan).is_empty()
}

test "a tray that no oven can take stays on the bench" {
  var plan = a_kitchen([], bench: [a_tray(1, steam: :needed), a_tray(2)])
  for oven in 0..2 { plan.refit_oven(oven, Model { ..deck, has_steam: false }) }
  place_waiting(edit plan)
  expect plan.bench.map(tray => tray.id) == [1]
}

test "a short bake isn't put in with one whose door it would open" {
  var plan = a_kitchen([[a_tray(1, minutes: 30, closed: 25)]], bench: [a_tray(2, minutes: 10)])
  place_waiting(edit plan)
  expect plan.ovens.map(ids_by_round) == [[[1]], [[2]]]
}

type Few = Int where 0 <= it <= 4

test "every tray gets a place, and the placed ones keep theirs" (kinds: [(Few, Steam, Few); 4]) {
  bench = List.filled_by(kinds.size, i => {
    (heat, steam, delay) = kinds[i]
    a_tray(
      10 + i,
      coolest: 160 + heat * 15,
      hottest: 180 + heat * 15,
      steam: steam,
      ready: 600 + delay * 20,
      keeps: 90,
    )
  })

  var plan = a_kitchen([[a_tray(1), a_tray(2)], [a_tray(3, ready: 660)]], bench: bench)
  place_waiting(edit plan)
  expect plan.bench.is_empty() and plan.trays().size == 7
  kept = ids_by_round(plan.ovens[0]).map(ids => ids.filter(id => id < 10))
  expect kept.filter(ids => not ids.is_empty()) == [[1, 2], [3]]
}

test "in any class, the placed trays keep their ovens, their shelves and their order" (seed: u32) {
  var plan = a_crowd(seed, 8)
  plan.send_to_bench(1)
  before = places(plan)
  place_waiting(edit plan)
  after = places(plan)
  expect plan.bench.is_empty()
  for id, was in before {
    expect (after[id].0, after[id].2) == (was.0, was.2)
    for other, theirs in before {
      if theirs.0 == was.0 { expect (after[other].1 < after[id].1) == (theirs.1 < was.1) }
    }
  }
}
