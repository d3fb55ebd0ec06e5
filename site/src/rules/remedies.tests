import ./samples { a_kitchen, a_tray }

fn for_first_warning(plan: Kitchen) -> List<Remedy> {
  for_warning(plan, warnings.in_kitchen(plan)[0])
}

test "late dough can start later or move to an idle oven, and either clears the warning" {
  var plan = a_kitchen([[a_tray(1)], [a_tray(2, keeps: 5)]])
  remedies = for_first_warning(plan)
  expect remedies is [:start_later(_, 620), :move(_, _)]
  remedies[each(0, 1)].apply(edit plan)
  expect warnings.in_kitchen(plan).is_empty()
  ready = (plan.find(2) else panic("lost")).ready
  expect ready.until - ready.from == 5
}

test "a staggered loading that opens the door is mended by loading together" {
  var plan = a_kitchen([[a_tray(1, closed: 10), a_tray(2, ready: 605)]])
  plan.set_loading(0, 0, :as_ready)
  expect for_first_warning(plan) == [:change_loading(0, 0, :together)]
}

test "a start before the lesson moves to its first minute" {
  expect for_first_warning(a_kitchen([], bench: [a_tray(1, ready: 530)])) is [:start_later(_, 540)]
}

test "nothing is offered that would make someone else late" {
  var plan =
    a_kitchen([[a_tray(1, minutes: 30, closed: 25, keeps: 0), a_tray(2, minutes: 10, keeps: 0)]])
  plan.remove_oven(1)
  expect for_first_warning(plan).is_empty()
}

test "no later start is offered past midnight" {
  var plan = a_kitchen([[a_tray(1, minutes: 900)], [a_tray(2)]])
  plan.remove_oven(1)
  late = warnings.in_kitchen(plan).first_where(it => it is :left_too_long(_)) else panic("not late")
  expect not for_warning(plan, late).any(remedy => remedy is :start_later(..))
}
