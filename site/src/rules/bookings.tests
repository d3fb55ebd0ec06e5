import ./samples { a_kitchen, a_tray }

test "only a tray that's in an oven has a booking" {
  all = by_tray(a_kitchen([[a_tray(1)], [a_tray(2), a_tray(3)]], bench: [a_tray(4)]))
  expect all.keys() == [1, 2, 3]
  expect all.get(3)?.place() == "Deck, round 2, shelf 2"
  expect all.get(3)?.bake.goes_in == 620
}
