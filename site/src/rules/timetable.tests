import ./samples { a_tray, an_oven }
import ./tray { Steam }

fn times(firing: Firing) -> List<(Int, Int)> {
  firing.bakes.map(bake => (bake.goes_in, bake.comes_out))
}

fn change_times(firing: Firing) -> (Int, Int) { (firing.changeover.starts, firing.changeover.ends) }

test "a cold oven is switched on just in time" {
  [firing] = firings(an_oven([[a_tray(1, ready: 600)]]), 480) else panic("one round")

  // From 20 to 190 degrees, at 10 a minute.
  expect change_times(firing) == (583, 600)
  expect times(firing) == [(600, 620)]
}

test "a dough waits for an oven that can't be switched on any sooner" {
  expect times(firings(an_oven([[a_tray(1, ready: 600)]]), 595)[0]) == [(612, 632)]
}

test "heating and cooling go at their own rates, and a part of a minute counts as one" {
  hot = a_tray(2, coolest: 235, hottest: 235)
  all = firings(an_oven([[a_tray(1)], [hot], [a_tray(3)]]), 480)
  expect all.map(change_times) == [(583, 600), (620, 625), (645, 657)]
  expect all.map(times) == [[(600, 620)], [(625, 645)], [(657, 677)]]
}

test "trays go in together once the last is ready, or else each when it is" {
  var oven = an_oven([[a_tray(1, minutes: 40, ready: 600), a_tray(2, ready: 610)]])
  expect times(firings(oven, 480)[0]) == [(610, 650), (610, 630)]
  oven.set_loading(0, :as_ready)
  expect times(firings(oven, 480)[0]) == [(600, 640), (610, 630)]
  expect firings(oven, 480)[0].ends == 640
}

test "steam has time to clear before a dry tray, but not before one that doesn't mind it" {
  (steam, expected) = each((Steam.dry, 625), (Steam.either, 620))
  all = firings(an_oven([[a_tray(1, steam: :needed)], [a_tray(2, steam: steam)]]), 480)
  expect all[1].starts == expected
}

test "one dry tray is enough for a round to be vented" {
  (dry, easy) = (a_tray(2, steam: :dry), a_tray(3, steam: :either))
  all = firings(an_oven([[a_tray(1, steam: :needed)], each([dry, easy], [easy, dry])]), 480)
  expect all[1].changeover.vents and times(all[1]) == [(625, 645), (625, 645)]
}

test "a very short bake in between doesn't cut the venting short" {
  (minutes, vents, goes_in) = each((1, true, 625), (4, true, 625), (5, false, 625), (6, false, 626))
  (steamed, dry) = (a_tray(1, steam: :needed), a_tray(3, steam: :dry))
  last = firings(an_oven([[steamed], [a_tray(2, minutes: minutes)], [dry]]), 480)[2]
  expect (last.changeover.vents, last.starts) == (vents, goes_in)
}
