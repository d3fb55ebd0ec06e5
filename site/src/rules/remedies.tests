import ../recipes { Recipe }
import ./samples { a_crowd, a_kitchen, a_tray, double_minutes, gist }

fn for_first_warning(plan: Kitchen) -> List<Remedy> {
  for_warning(plan, warnings.in_kitchen(plan)[0])
}

test "late dough can start later or move to an idle oven, and either clears the warning" {
  var plan = a_kitchen([[a_tray(1)], [a_tray(2, keeps: 5)]])
  remedies = for_first_warning(plan)
  expect remedies is [:start_later(_, 620), :move(_, _)]
  remedies[each(0, 1)].apply(edit plan)
  expect warnings.in_kitchen(plan).is_empty()
  ready = (plan.find(2) else panic("lost")).ready
  expect ready.until - ready.from == 5
}

test "a staggered loading that opens the door is mended by loading together" {
  var plan = a_kitchen([[a_tray(1, closed: 10), a_tray(2, ready: 605)]])
  plan.set_loading(0, 0, :as_ready)
  expect for_first_warning(plan) == [:change_loading(0, 0, :together)]
}

test "a move mends a turn that disturbs another tray" {
  var plan = a_kitchen([[a_tray(1, closed: 15), a_tray(2, turn_halfway: true)]])
  [remedy] = for_first_warning(plan) else panic("one remedy")
  remedy.apply(edit plan)
  expect remedy is :move(..) and warnings.in_kitchen(plan).is_empty()
}

test "a start before the lesson moves to its first minute" {
  expect for_first_warning(a_kitchen([], bench: [a_tray(1, ready: 530)])) is [:start_later(_, 540)]
}

test "nothing is offered that would make someone else late" {
  var plan =
    a_kitchen([[a_tray(1, minutes: 30, closed: 25, keeps: 0), a_tray(2, minutes: 10, keeps: 0)]])
  plan.remove_oven(1)
  expect for_first_warning(plan).is_empty()
}

test "no later start is offered past midnight" {
  var plan = a_kitchen([[a_tray(1, minutes: 900)], [a_tray(2)]])
  plan.remove_oven(1)
  late = warnings.in_kitchen(plan).first_where(it => it is :left_too_long(_)) else panic("not late")
  expect not for_warning(plan, late).any(remedy => remedy is :start_later(..))
}

fn minutes_out(warning: Warning, plan: Kitchen) -> Int {
  match warning {
    :door(..) => 0
    :left_too_long(bake) => bake.goes_in - bake.tray.ready.until
    :after_closing(bake) => bake.comes_out - plan.lesson.closes
    :before_opening(tray) => plan.lesson.opens - tray.starts_at()
    :two_at_once(clash) => double_minutes(clash.one, clash.other).size
  }
}

test "a remedy clears its warning, harms nobody else, and changes at most a ready time" (
  seed: u32,
) {
  plan = a_crowd(seed, 10)
  before = warnings.in_kitchen(plan)
  for warning in before.first_items(2) + before.last_items(2) {
    for remedy in for_warning(plan, warning) {
      var mended = copy plan
      remedy.apply(edit mended)
      after = warnings.in_kitchen(mended)
      expect after.size < before.size and after.all(left => gist(left) != gist(warning))
      for left in after {
        expect before.any(
          was => gist(was) == gist(left) and minutes_out(was, plan) >= minutes_out(left, mended)
        )
      }

      expect mended.bench.size == plan.bench.size and mended.trays().size == 10
      for tray in plan.trays() {
        kept = mended.find(tray.id) else panic("a tray is lost")
        expect Tray { ..kept, ready: tray.ready } == tray
        expect kept.ready.until - kept.ready.from == tray.ready.until - tray.ready.from
      }
    }
  }
}

test "a loading that's too soon isn't offered just because that tray's removal already is" {
  shut_in = a_tray(1, minutes: 30, closed: 30, keeps: 0)
  var plan = a_kitchen([[shut_in, a_tray(2, minutes: 10, ready: 605, keeps: 0)]])
  plan.remove_oven(1)
  [:door(_, :removal, _), late] = warnings.in_kitchen(plan) else panic("other warnings")
  expect for_warning(plan, late) is [:start_later(_, 605)]
}

// Each of these keeps Ada busy for the hour before it's ready.
fn adas(id: Int, ready: Int, keeps: Int = 0) -> Tray {
  Tray { ..a_tray(id, ready: ready, keeps: keeps), student: "Ada" }
}

test "two things at once delay the tray that starts later, or on a tie the later-added" {
  (first, second, id, ready_at) = each((600, 610, 2, 660), (610, 600, 1, 660), (600, 600, 2, 660))
  plan = a_kitchen([], bench: [adas(2, second), adas(1, first)])
  expect for_first_warning(plan) == [:start_later(plan.find(id) else panic("lost"), ready_at)]
}

type Few = Int where 0 <= it <= 90

test "the delay is the fewest minutes that clear the pair" (one: Recipe, other: Recipe, gap: Few) {
  first = one.tray(1, "Ada", 720)
  ready_at = first.starts_at() + gap - other.tray(2, "Ada", 0).starts_at()
  later = other.tray(2, "Ada", ready_at)
  var cleared = ready_at
  while not double_minutes(first, other.tray(2, "Ada", cleared)).is_empty() { cleared += 1 }

  plan = a_kitchen([], bench: [first, later])
  expect warnings.in_kitchen(plan).flat_map(warning => for_warning(plan, warning))
    == if cleared == ready_at { [] } else { [:start_later(later, cleared)] }
}

test "no later start is offered that would give a student two things at once" {
  plan = each(
    a_kitchen([[a_tray(1)], [adas(2, 600)]], bench: [adas(3, 660)]),
    a_kitchen([], bench: [adas(1, 530), adas(2, 590)]),
    a_kitchen([], bench: [adas(1, 600), adas(2, 610), adas(3, 670)]),
  )
  expect warnings.in_kitchen(plan).size == 1
  expect for_first_warning(plan).all(remedy => remedy is :move(..))
}

test "hands aren't freed by making dough late, by a longer overlap elsewhere, or past midnight" {
  plan = each(
    a_kitchen([[adas(2, 610), a_tray(3)]], bench: [adas(1, 600)]),
    a_kitchen([], bench: [adas(1, 600), adas(2, 610), adas(3, 665)]),
    a_kitchen([], bench: [adas(1, 1380), adas(2, 1380)]),
  )
  expect warnings.in_kitchen(plan)[0] is :two_at_once(_) and for_first_warning(plan).is_empty()
}
