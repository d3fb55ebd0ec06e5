import ./oven { Slot }
import ./samples { a_crowd, a_kitchen, a_tray }

fn troubled_ids(plan: Kitchen, id: Int, spot: Spot) -> List<Int> {
  :allowed(_, troubles) = of_move(plan, id, spot) else panic("the move was refused")
  troubles.map(warning => warning.trays()[0].id)
}

const first_in_deck = Spot { oven: 0, slot: Slot.gap(0) }

test "a forecast has the trouble that a move causes for others" {
  plan = a_kitchen([[a_tray(1, keeps: 5)]], bench: [a_tray(2)])
  expect troubled_ids(plan, 2, first_in_deck) == [1]
}

test "a warning that's there already counts only if the move makes it worse" {
  plan = a_kitchen([[a_tray(1)], [a_tray(2, keeps: 5)]], bench: [a_tray(3)])
  expect troubled_ids(plan, 3, Spot { ..first_in_deck, oven: 1 }).is_empty()
  expect troubled_ids(plan, 3, first_in_deck) == [2]
}

test "a forecast has a turn that would open the door too soon" {
  plan = a_kitchen([[a_tray(1, closed: 15)]], bench: [a_tray(2, turn_halfway: true)])
  expect troubled_ids(plan, 2, Spot { oven: 0, slot: Slot { round: 0, shelf: 1 } }) == [1]
  expect troubled_ids(plan, 2, Spot { ..first_in_deck, oven: 1 }).is_empty()
}

test "a forecast gives the reason for a refusal" {
  plan = a_kitchen([[a_tray(1)]], bench: [a_tray(2, coolest: 240, hottest: 250)])
  beside = Spot { oven: 0, slot: Slot { round: 0, shelf: 1 } }
  expect of_move(plan, 2, beside) is :refused(:temperature(_))
}

fn oven_warnings(plan: Kitchen) -> List<Warning> {
  plan.ovens.flat_map(oven => warnings.in_oven(oven, plan.lesson))
}

test "a forecast comes true, and a place that looks clear adds no warning" (seed: u32) {
  plan = a_crowd(seed, 10)
  id = 1 + Int(seed) % 10
  for number, oven in plan.ovens {
    for slot in oven.free_slots() {
      spot = Spot { oven: number, slot }
      var moved = copy plan
      match of_move(plan, id, spot) {
        :refused(_) => expect moved.place(id, spot) fails _
        :allowed(booking, troubles) => {
          moved.place(id, spot)
          after = oven_warnings(moved)
          expect bookings.by_tray(moved).get(id) == booking
          expect troubles.all(warning => after.has(warning))
          expect after.all(warning => troubles.has(warning) or not warning.involves(id))
          expect after.size - troubles.size
            <= oven_warnings(plan).count(warning => not warning.involves(id))
        }
      }
    }
  }
}
