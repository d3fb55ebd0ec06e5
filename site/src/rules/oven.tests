import ./samples { a_tray, an_oven, deck, ids_by_round }

test "a new round goes before the one that had its number" {
  var oven = an_oven([[a_tray(1)], [a_tray(2)]])
  oven.put(a_tray(3), Slot { round: 1, shelf: 2, new_round: :together })
  expect ids_by_round(oven) == [[1], [3], [2]]
}

test "an oven without steam refuses a tray that needs it" {
  var oven = Oven(Model { ..deck, has_steam: false })
  first = Slot.gap(0)
  expect oven.put(a_tray(1, steam: :needed), first) fails :oven_has_no_steam
  oven.put(a_tray(1, steam: :either), first)
}

test "a round goes with its last tray" {
  var oven = an_oven([[a_tray(1), a_tray(2)], [a_tray(3)]])
  expect oven.take_out(0, 0).id == 1
  expect oven.take_out(0, 0).id == 2
  expect ids_by_round(oven) == [[3]]
}

test "the free slots are the empty shelves and the gaps between rounds" {
  slots = an_oven([[a_tray(1), a_tray(2)]]).free_slots()
  expect slots.map(slot => (slot.round, slot.shelf, slot.is_new_round()))
    == [(0, 2, false), (0, 0, true), (1, 0, true)]
}

test "losing a shelf and the steam evicts only the trays that used them" {
  var oven = an_oven([[a_tray(1, steam: :needed)], [a_tray(2), a_tray(3), a_tray(4)], [a_tray(5)]])
  oven.set_loading(1, :as_ready)
  evicted = oven.refit(Model { ..deck, shelves: 2, has_steam: false })
  expect evicted.map(tray => tray.id) == [1, 4]
  expect ids_by_round(oven) == [[2, 3], [5]]
  expect oven.rounds.map(round => round.loading) == [:as_ready, :together]
}
