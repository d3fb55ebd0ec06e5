import ./samples { a_tray, an_oven }

// Heating 09:43–10:00, trays until 10:10 and 10:30, cooling until 10:40, and a tray 11:00–11:20.
fn morning() -> List<Firing> {
  first = [a_tray(1, minutes: 30, closed: 25), a_tray(2, minutes: 10)]
  timetable.firings(an_oven([first, [a_tray(3, coolest: 150, hottest: 150, ready: 660)]]), 480)
}

test "an oven's morning, minute by minute" {
  (time, activity, celsius, trays) = each<(Int, Activity, Int?, Int)>(
    (582, :not_yet_on(583), none, 0),
    (590, :changing(190, 600), 90, 0),
    (600, :door_open(none), 190, 2),
    (601, :door_shut(625), 190, 2),
    (610, :door_open(morning()[0].bakes[0]), 190, 2),
    (625, :baking, 190, 1),
    (635, :changing(150, 640), 170, 0),
    (640, :waiting(660), 150, 0),
    (681, :finished, none, 0),
  )
  seen = snapshot(morning(), time)
  expect (seen.activity, seen.celsius, seen.inside.size) == (activity, celsius, trays)
}

test "when one round follows another at once, both are seen at the door" {
  back_to_back = timetable.firings(an_oven([[a_tray(1)], [a_tray(2)]]), 480)
  expect snapshot(back_to_back, 620).inside.map(bake => bake.tray.id) == [1, 2]
}

expect curve(morning()) == [(583, 20), (600, 190), (630, 190), (630, 190), (640, 150), (680, 150)]
expect Axis.around(morning()) == Axis { from: 570, until: 690, step: 30 }
expect Axis.around([]) is none
expect busiest_time(timetable.bakes_in(morning())) == 601
