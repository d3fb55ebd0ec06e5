import ./samples { a_crowd, a_tray, double_minutes }
import ./tray { Step }

fn with_steps(id: Int, ready: Int, minutes: [Int]) -> Tray {
  steps = minutes.map(length => Step { name: "Step", minutes: length })
  Tray { ..a_tray(id, ready: ready), student: "Ada", steps }
}

fn first_minutes(trays: [Tray]) -> List<Int> { clashes(trays).map(it => it.at) }

test "one step may begin in the minute that another ends" {
  expect first_minutes([with_steps(1, 600, [20]), with_steps(2, 610, [10])]).is_empty()
  expect first_minutes([with_steps(1, 600, [20]), with_steps(2, 609, [10])]) == [599]
}

test "a step of no minutes overlaps nothing, and is never the one that's named" {
  expect first_minutes([with_steps(1, 600, [20]), with_steps(2, 590, [0])]).is_empty()
  expect clashes([with_steps(1, 600, [20]), with_steps(2, 590, [0, 5])]).map(it => it.other_step)
    == [1]
}

test "steps clash on an earlier day too, but not at one time on different days" {
  expect first_minutes([with_steps(1, 600, [720]), with_steps(2, 600, [700])]) == [-100]

  var overnight = with_steps(2, 600, [20, 1440])
  overnight.steps[1].kind = :waiting
  expect first_minutes([with_steps(1, 600, [20]), overnight]).is_empty()
}

test "any class has the clashes that are found by going through it a minute at a time" (seed: u32) {
  trays = a_crowd(seed, 12).trays()
  in_order = trays.sorted_by(tray => tray.id)
  var expected = List<Clash>()
  for i, one in in_order {
    for other in in_order[i + 1..] {
      both = double_minutes(one, other)
      (at, one_step, other_step) = both.first() else continue
      expected.push(Clash { one, one_step, other, other_step, at, minutes: both.size })
    }
  }

  expect clashes(trays) == expected
}
