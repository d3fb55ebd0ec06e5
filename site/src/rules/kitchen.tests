import ./samples { a_crowd, a_kitchen, a_tray, deck, ids_by_round, places }
import ./oven { ShelfCount }
import ./remedies { Remedy }
import ./tray { Steam }

fn shelf(round: Size, number: Size) -> Spot {
  Spot { oven: 0, slot: Slot { round, shelf: number } }
}

fn gap(round: Size) -> Spot { Spot { oven: 0, slot: Slot.gap(round) } }

test "a tray that leaves a round of its own still lands where it was sent" {
  (spot, expected) = each<(Spot, List<List<Int>>)>(
    (shelf(0, 1), [[1, 2], [3]]),
    (shelf(1, 2), [[1], [2], [3]]),
    (shelf(2, 1), [[1], [3, 2]]),
    (gap(0), [[2], [1], [3]]),
    (gap(1), [[1], [2], [3]]),
    (gap(2), [[1], [2], [3]]),
    (gap(3), [[1], [3], [2]]),
  )
  var kitchen = a_kitchen([[a_tray(1)], [a_tray(2)], [a_tray(3)]])
  kitchen.place(2, spot)
  expect ids_by_round(kitchen.ovens[0]) == expected
}

test "an edited tray keeps its place only while it still suits its round" {
  var kitchen = a_kitchen([[a_tray(1), a_tray(2)], [a_tray(3)]])
  expect kitchen.save(a_tray(2, minutes: 35)) is none
  expect kitchen.save(a_tray(3, coolest: 250, hottest: 260)) is none
  expect ids_by_round(kitchen.ovens[0]) == [[1, 2], [3]]
  expect kitchen.find(2)?.needs.minutes == 35

  expect kitchen.save(a_tray(2, coolest: 250, hottest: 260)) is some(:temperature(_))
  expect ids_by_round(kitchen.ovens[0]) == [[1], [3]]
  expect kitchen.bench.map(tray => tray.needs.coolest) == [250]
}

type Few = Int where 0 <= it <= 3

type Change =
  | place(id: Few, oven: Few, round: Few, shelf: Few, new_round: Loading?)
  | bench(Few)
  | edit_tray(id: Few, heat: Few, steam: Steam)
  | refit(oven: Few, shelves: Few, has_steam: Bool)
  | add_oven
  | remove_oven(Few)
  | empty_ovens

test "whatever is done, each tray is in the plan exactly once" (changes: List<Change>) {
  var kitchen = a_kitchen([[a_tray(0), a_tray(1)], [a_tray(2)]], bench: [a_tray(3)])
  for change in changes {
    match change {
      :place(id, oven, round, number, new_round) => {
        kitchen.place(id, Spot { oven, slot: Slot { round, shelf: number, new_round } }) catch _ {}
      }
      :bench(id) => kitchen.send_to_bench(id)
      :edit_tray(id, heat, steam) => {
        kitchen.save(a_tray(id, coolest: 160 + heat * 15, hottest: 180 + heat * 15, steam: steam))
      }
      :refit(oven, shelves, has_steam) => {
        kitchen.refit_oven(oven, Model { ..deck, shelves: shelves + 1, has_steam })
      }
      :add_oven => kitchen.add_oven(deck)
      :remove_oven(oven) => kitchen.remove_oven(oven)
      :empty_ovens => kitchen.empty_ovens()
    }

    expect kitchen.trays().map(tray => tray.id).sorted() == [0, 1, 2, 3]
  }
}

fn loadings(plan: Kitchen) -> List<Loading> {
  plan.ovens.flat_map(oven => oven.rounds.map(round => round.loading))
}

test "saving the trays and the ovens as they are moves nothing" (seed: u32) {
  before = a_crowd(seed, 16)
  var plan = copy before
  for tray in before.trays() { expect plan.save(tray) is none }
  for number, oven in before.ovens { plan.refit_oven(number, oven.model) }
  expect places(plan) == places(before) and loadings(plan) == loadings(before)
}

test "delaying a tray, or moving it within its round, changes how no round is loaded" (seed: u32) {
  before = a_crowd(seed, 10)
  for id, (oven, round, _) in places(before) {
    var plan = copy before
    tray = plan.find(id) else panic("a tray is lost")
    Remedy.start_later(tray, tray.ready.from + 10).apply(edit plan)
    expect places(plan) == places(before) and loadings(plan) == loadings(before)

    for number in 0..plan.ovens[oven].model.shelves {
      plan.place(id, Spot { oven, slot: Slot { round, shelf: number } }) catch :shelf_taken(_) {}
      expect loadings(plan) == loadings(before)
    }
  }
}

test "a round's way of loading doesn't follow its only tray to a new round, or outlive it" {
  var plan = a_kitchen([[a_tray(1)], [a_tray(2)]])
  plan.set_loading(0, 0, :as_ready)
  if each(true, false) {
    plan.place(1, gap(each(0..3)))
  } else {
    plan.refit_oven(0, Model { ..deck, has_steam: false })
    expect plan.save(a_tray(1, steam: :needed)) is some(:oven_has_no_steam)
  }

  expect loadings(plan).all(loading => loading == :together)
}

test "a smaller oven benches just the trays that no longer fit" (
  seed: u32,
  shelves: ShelfCount,
  has_steam: Bool,
) {
  var plan = a_crowd(seed, 30)
  expected = plan.ovens[0].rounds.map(round => {
    kept = round.load.filter(shelved => {
      shelved.shelf < shelves and (has_steam or shelved.tray.needs.steam != :needed)
    })

    (round.loading, kept)
  })

  plan.refit_oven(0, Model { ..deck, shelves, has_steam })
  expect plan.ovens[0].rounds.map(round => (round.loading, round.load))
    == expected.filter(round => not round.1.is_empty())
}

test "moving, editing, benching or deleting a tray alters nothing else" (seed: u32) {
  before = a_crowd(seed, 16)
  id = 1 + Int(seed) % 16
  var plan = copy before
  match each(0..4) {
    0 => plan.place(id, gap(0))
    1 => { plan.save(a_tray(id, coolest: 40, hottest: 40)) }
    2 => plan.send_to_bench(id)
    else => { plan.lift(id) }
  }

  expect plan.lesson == before.lesson
  for number, oven in before.ovens {
    expect plan.ovens[number].model == oven.model
    expect rounds_without(plan.ovens[number], id) == rounds_without(oven, id)
  }
}

fn rounds_without(oven: Oven, id: Int) -> List<(Loading, List<Shelved>)> {
  rounds = oven.rounds.map(round => (round.loading, round.load.filter(it => it.tray.id != id)))
  rounds.filter(round => not round.1.is_empty())
}
