import ./samples { a_tray }

test "ranges that only touch still overlap" {
  expect a_tray(1, hottest: 200).can_share_with(a_tray(2, coolest: 200, hottest: 220))
  expect not a_tray(1, hottest: 199).can_share_with(a_tray(2, coolest: 200, hottest: 220))
}

test "only steam and dry disagree" {
  (one, other) = (each(Steam.needed, :dry, :either), each(Steam.needed, :dry, :either))
  expected = one == other or one == :either or other == :either
  expect a_tray(1, steam: one).can_share_with(a_tray(2, steam: other)) == expected
}

expect a_tray(1, ready: 600).starts_at() == 540
