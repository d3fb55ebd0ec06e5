import ./samples { a_tray }

fn round_of(trays: [Tray]) -> Round {
  var round = Round.of(Shelved { shelf: 0, tray: trays[0] }, :together)
  for shelf in 1..trays.size { round.add(Shelved { shelf, tray: trays[shelf] }) }
  round
}

test "the temperature is the dial's mark that's nearest the middle of the shared range" {
  round = round_of([a_tray(1, coolest: 170, hottest: 205), a_tray(2, coolest: 190, hottest: 240)])
  expect round.shared_range() == (190, 205)
  expect round.celsius() == 195
}

test "a shared range between two marks gets its own middle" {
  expect round_of([a_tray(1, coolest: 181, hottest: 183)]).celsius() == 182
}

test "a tray has to overlap with all the others, and not just with one" {
  var round = round_of([a_tray(1, coolest: 150, hottest: 250), a_tray(2, hottest: 190)])
  hot = a_tray(3, coolest: 220, hottest: 240)
  expect round.add(Shelved { shelf: 2, tray: hot }) fails :temperature(Tray { id: 2, .. })
}

test "a tray that doesn't mind steam can't bring together two that disagree" {
  var round = round_of([a_tray(1, steam: :either), a_tray(2, steam: :needed)])
  expect round.has_steam()
  dry = a_tray(3, steam: :dry)
  expect round.add(Shelved { shelf: 2, tray: dry }) fails :steam(Tray { id: 2, .. })
}

test "a shelf holds one tray" {
  var round = round_of([a_tray(1)])
  expect round.add(Shelved { shelf: 0, tray: a_tray(2) }) fails :shelf_taken(_)
  expect not round.has_steam()
}

test "taking a tray out leaves the others on their shelves" {
  var round = round_of([a_tray(1), a_tray(2)])
  expect round.remove(0).tray.id == 1
  expect round.on_shelf(0) is none and round.on_shelf(1)?.id == 2
}
