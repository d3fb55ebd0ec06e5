// Single changes that would clear a warning, without causing or worsening any other.
import ./arrange
import ./clock { Time, minutes_a_day }
import ./forecast
import ./hands
import ./kitchen { Kitchen, Spot }
import ./round { Loading }
import ./slips
import ./tray { Tray, Window }
import ./warnings { Warning }

pub type Remedy =
  | move(tray: Tray, spot: Spot)
  | start_later(tray: Tray, ready_at: Time)
  | change_loading(oven: Size, round: Size, loading: Loading)

pub fn Remedy.apply(self, edit plan: Kitchen) {
  match self {
    :move(tray, spot) => plan.place(tray.id, spot)
    :start_later(tray, ready_at) => {
      until = min(ready_at + tray.keeps(), minutes_a_day - 1)
      plan.save(Tray { ..tray, ready: Window { from: ready_at, until } })
    }
    :change_loading(oven, round, loading) => plan.set_loading(oven, round, loading)
  }
}

fn later_start(plan: Kitchen, warning: Warning) -> Remedy? {
  match warning {
    :left_too_long(bake) => :start_later(bake.tray, try Time.of(bake.goes_in))
    :before_opening(tray) => {
      delay = plan.lesson.opens - slips.starts_on_the_day(tray)
      :start_later(tray, try Time.of(tray.ready.from + delay))
    }
    :two_at_once(clash) => {
      is_in_order = clash.one.starts_at() <= clash.other.starts_at()
      first = if is_in_order { clash.one } else { clash.other }
      later = if is_in_order { clash.other } else { clash.one }
      delay = hands.delay_to_clear(hands.stints(later), hands.stints(first))
      :start_later(later, try Time.of(later.ready.from + delay))
    }
    :door(..) | :after_closing(_) => none
  }
}

// Every move of one of the warning's trays, and each way to load their round.
fn rearrangements(plan: Kitchen, warning: Warning) -> List<Remedy> {
  if warning is :before_opening(_) | :two_at_once(_) { return [] }
  trays = warning.trays()
  home = plan.spot_of(trays[0].id) else return []
  var found = Loading.all.map(loading => Remedy.change_loading(home.oven, home.slot.round, loading))
  for tray in trays {
    for number, oven in plan.ovens {
      for slot in oven.free_slots() { found.push(:move(tray, Spot { oven: number, slot })) }
    }
  }

  found
}

// The cost of the plan afterward, or none if the remedy doesn't work.
fn cost_if_cured(plan: Kitchen, before: [Warning], warning: Warning, remedy: Remedy) -> Int? {
  var after = copy plan
  remedy.apply(edit after) catch _ { return none }
  is_delay = remedy is :start_later(..)
  remaining = if is_delay { warnings.in_kitchen(after) } else { warnings.in_ovens(after) }
  for left in remaining {
    if forecast.are_alike(left, warning) or forecast.is_new_or_worse(left, before, plan.lesson) {
      return none
    }
  }

  arrange.cost_in_ovens(after)
}

// A later start if that helps, and the best rearrangement if any does.
pub fn for_warning(plan: Kitchen, warning: Warning) -> List<Remedy> {
  before = warnings.in_kitchen(plan)
  var found = List<Remedy>()
  if later_start(plan, warning) is some(remedy)
      and cost_if_cured(plan, before, warning, remedy) is not none {
    found.push(remedy)
  }

  cures = rearrangements(plan, warning).filter_map(remedy => {
    cost_if_cured(plan, before, warning, remedy).map(cost => (cost, remedy))
  })

  if cures.min_by(cure => cure.0) is some((_, best)) { found.push(best) }
  found
}
