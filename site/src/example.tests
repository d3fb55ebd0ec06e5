import ./rules/warnings

test "the example has sixteen students, three of them waiting, and two mistakes" {
  expect class().trays().size == 16 and class().bench.size == 3
  expect warnings.in_kitchen(class()).map(warning => warning.trays().map(tray => tray.student))
    == [["Dev"], ["Farid", "Greta"]]
}
