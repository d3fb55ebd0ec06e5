// The tray that the instructor has picked up. It stays where it is in the plan until it's put down.
import widgets/toasts
import ./plan
import ./rules/kitchen { Spot }
import ./wording

var held_id: Int? = none

pub live held = if @held_id is some(id) { plan.kitchen.find(id) } else { none }

pub fn is_holding(id: Int) -> Bool { @held?.id == id }

pub fn pick_up(id: Int) { @held_id = id }

pub fn let_go() { @held_id = none }

// A refused tray stays in the hand, to be tried somewhere else.
pub fn put_down(spot: Spot) {
  tray = copy (@held else return)
  plan.place(tray.id, spot) catch refusal {
    toasts.show(wording.refusal(refusal, tray), kind: :warning)
    return
  }

  finish_with(tray.id)
}

pub fn put_on_bench() {
  id = @held?.id else return
  if plan.kitchen.spot_of(id) is not none { plan.send_to_bench(id) }
  finish_with(id)
}

// The control that was pressed has gone, so the focus follows the tray.
pub fn finish_with(id: Int) {
  let_go()
  Window.focus("tray-{id}")
}
