// Dragging a tray, which is another way to pick it up and put it down.
import browser
import page
import extra/sortable/dragging { Point }
import ./hand
import ./plan
import ./rules/kitchen { Spot }

pub type Landing = oven(Spot) | bench

// What's under the pointer, during a drag.
pub var aimed_at: Landing? = none

pub live drag = dragging.drag<Int>(
  on.lift: hand.pick_up(value),
  on.follow: aim(),
  on.drop: drop(),
  on.cancel: cancel(),
)

pub fn begin(id: Int, press: PointerEvent) { @drag.begin(id, press.handle) }

// The id of the element that stands for a spot.
pub fn element_id(spot: Spot) -> HtmlName {
  "spot-{spot.oven}-{spot.slot.round}-{spot.slot.shelf}-{Int(spot.slot.is_new_round())}"
}

fn is_over(id: HtmlName, point: Point) -> Bool {
  box = page.rect("#{id}") else return false
  box.x <= point.x <= box.x + box.width and box.y <= point.y <= box.y + box.height
}

fn landing_at(point: Point) -> Landing? {
  for oven, contents in plan.kitchen.ovens {
    for slot in contents.free_slots() {
      spot = Spot { oven, slot }
      if is_over(element_id(spot), point) { return :oven(spot) }
    }
  }

  if is_over("bench", point) { :bench } else { none }
}

fn aim() { @aimed_at = landing_at(@drag.pointer) }

fn drop() {
  match landing_at(@drag.pointer) {
    some(:oven(spot)) => hand.put_down(spot)
    some(:bench) => hand.put_on_bench()
    none => {}
  }

  cancel()
}

pub fn cancel() {
  @drag.stop()
  @aimed_at = none
  hand.let_go()
}

// Runs for as long as a tray is lifted, so that it can be carried to an oven that's off the screen.
pub fn follow_in(planner: HTMLElement) {
  @drag.capture_in(planner)
  var last_frame = await Window.next_frame()
  loop {
    now = await Window.next_frame()
    @drag.scroll_near_edges(planner, now - last_frame)
    last_frame = now
    aim()
  }
}
