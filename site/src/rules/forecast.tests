import ./oven { Slot }
import ./samples { a_kitchen, a_tray }

fn troubled_ids(plan: Kitchen, id: Int, spot: Spot) -> List<Int> {
  :allowed(_, troubles) = of_move(plan, id, spot) else panic("the move was refused")
  troubles.map(warning => warning.trays()[0].id)
}

const first_in_deck = Spot { oven: 0, slot: Slot { round: 0, shelf: 0, is_new_round: true } }

test "a forecast has the trouble that a move causes for others" {
  plan = a_kitchen([[a_tray(1, keeps: 5)]], bench: [a_tray(2)])
  expect troubled_ids(plan, 2, first_in_deck) == [1]
}

test "a warning that's there already counts only if the move makes it worse" {
  plan = a_kitchen([[a_tray(1)], [a_tray(2, keeps: 5)]], bench: [a_tray(3)])
  expect troubled_ids(plan, 3, Spot { ..first_in_deck, oven: 1 }).is_empty()
  expect troubled_ids(plan, 3, first_in_deck) == [2]
}

test "a forecast gives the reason for a refusal" {
  plan = a_kitchen([[a_tray(1)]], bench: [a_tray(2, coolest: 240, hottest: 250)])
  beside = Spot { oven: 0, slot: Slot { round: 0, shelf: 1 } }
  expect of_move(plan, 2, beside) is :refused(:temperature(_))
}
