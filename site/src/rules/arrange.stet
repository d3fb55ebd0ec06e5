// Finds ovens for the trays on the bench, and starts for those that are free. The search is only a
// heuristic, and may miss the best plan. But it can change a plan only by the kitchen's own moves
// and by `set_times`, so it can't break a rule.
import random
import ./clock { Time }
import ./diary { Diary }
import ./hands
import ./kitchen { Kitchen, Lesson, Spot }
import ./oven { Oven }
import ./starts
import ./timetable { Bake }
import ./tray { Tray, preparation_minutes }
import ./warnings

// A minute that a dough waits within its window costs 1.
const cost_of_round = 10
const cost_of_warning = 100

// Each minute until a free tray comes out outweighs those. So where there are any, a warning has to
// cost far more again.
const cost_of_free_minute = 1000
const cost_of_warning_if_free = 1_000_000

const trays_reshuffled = 4

// A try takes time by the square of the class's size, so a larger class gets fewer. A class of
// sixteen gets 200.
const effort = 200 * 16 * 16
const max_tries = 200

// `free_ids` has the trays whose starts are to be chosen.
data Search { lesson: Lesson, warning_cost: Int, free_ids: List<Int> }

// A place for a tray, what its oven would then cost, and the ready times that go with it.
data Choice { spot: Spot, cost: Int, times: Map<Int, Time> }

fn has_oven_for(plan: Kitchen, tray: Tray) -> Bool {
  plan.ovens.any(oven => oven.model.has_steam or tray.needs.steam != :needed)
}

fn Search.of(plan: Kitchen) -> Search {
  claim result.lesson == plan.lesson
  claim every tray: Tray {
    if plan.copies(tray) > 0 and result.free_ids.has(tray.id) { plan.bench.has(tray) }
  }

  has_free = plan.trays().any(tray => tray.is_free)
  free =
    plan.bench.filter(tray => starts.can_choose(tray, plan.lesson) and has_oven_for(plan, tray))
  Search {
    lesson: plan.lesson,
    warning_cost: if has_free { cost_of_warning_if_free } else { cost_of_warning },
    free_ids: free.map(tray => tray.id),
  }
}

fn Search.bakes(self, oven: Oven) -> List<Bake> {
  timetable.bakes_in(timetable.firings(oven, @lesson.opens))
}

fn Search.oven_cost(self, oven: Oven, bakes: [Bake]) -> Int {
  waiting = bakes.sum(bake => bake.goes_in - bake.tray.ready.from)
  free_minutes = bakes.sum(bake => if bake.tray.is_free { bake.comes_out } else { 0 })
  trouble = warnings.among(bakes, @lesson).sum(warning => warning.weight(@lesson))
  trouble * @warning_cost
    + free_minutes * cost_of_free_minute
    + oven.rounds.size * cost_of_round
    + waiting
}

fn Search.cost_in_ovens(self, plan: Kitchen) -> Int {
  plan.ovens.sum(oven => @oven_cost(oven, @bakes(oven)))
}

// While starts are being chosen, the students' hands count too.
fn Search.cost(self, plan: Kitchen) -> Int {
  if @free_ids.is_empty() { return @cost_in_ovens(plan) }
  trouble = hands.clashes(plan.trays()).sum(clash => warnings.weight_of_overlap(clash.minutes))
  @cost_in_ovens(plan) + trouble * @warning_cost
}

// Of two plans for the same trays at the same times, the one that costs less is the better.
pub fn cost_in_ovens(plan: Kitchen) -> Int { Search.of(plan).cost_in_ovens(plan) }

// It's none if the tray can't go there.
fn Search.tried(self, oven: Oven, diary: Diary, tray: Tray, spot: Spot) -> Choice? {
  var trial = copy oven
  trial.put(tray, spot.slot) catch _ { return none }
  var bakes = @bakes(trial)
  retiming = diary.retime(edit bakes)
  Choice {
    spot,
    cost: @oven_cost(trial, bakes) + retiming.trouble * @warning_cost,
    times: retiming.times,
  }
}

// Where a tray from the bench adds the least cost. It's none if no oven can take the tray. A free
// one is tried as early as each place allows, and if its student is busy then, once they aren't.
fn Search.best_choice(self, plan: Kitchen, tray: Tray) -> Choice? {
  diary = Diary.of(plan, @free_ids)
  busy = diary.busy(tray.id)
  earliest = starts.ready_near(tray, @lesson.opens, @lesson)
  var choices = List<(Int, Choice)>()
  for number, oven in plan.ovens {
    before = @oven_cost(oven, @bakes(oven))
    for slot in oven.free_slots() {
      spot = Spot { oven: number, slot }
      soonest = @tried(oven, diary, earliest, spot) else continue
      choices.push((soonest.cost - before, soonest))

      ready_at = soonest.times.get(tray.id) else continue
      delay = hands.delay_to_clear(hands.stints(starts.ready_near(tray, ready_at, @lesson)), busy)
      if delay == 0 { continue }
      delayed = starts.ready_near(tray, ready_at + delay, @lesson)
      later = @tried(oven, diary, delayed, spot) else panic("the spot was just tried")
      choices.push((later.cost - before, later))
    }
  }

  choices.min_by(choice => choice.0)?.1
}

// The search may leave a tray as it was, or choose its start.
spec fn Search.may_become(self, was: Tray, tray: Tray) -> Bool {
  tray == was or (@free_ids.has(was.id) and starts.is_chosen_for(tray, was, @lesson))
}

// No tray has been lost or added, and each is as it was, or has had its start chosen.
spec fn Search.only_retimes(self, before: Kitchen, after: Kitchen) -> Bool {
  (every was: Tray {
    if before.copies(was) > 0 {
      any tray: Tray { after.copies(tray) > 0 and @may_become(was, tray) }
    }
  })
    and every tray: Tray {
      if after.copies(tray) > 0 {
        any was: Tray { before.copies(was) > 0 and @may_become(was, tray) }
      }
    }
}

// Whatever the search proposes, only the trays that it may choose for are changed, and only in the
// way that it may.
fn Search.set_times(self, edit plan: Kitchen, times: Map<Int, Time>) {
  claim @only_retimes(old plan, plan)

  for id in @free_ids {
    invariant @only_retimes(old plan, plan)

    wanted = times.get(id) else continue
    tray = plan.find(id) else panic("no tray is lost")
    plan.save(starts.ready_near(tray, wanted, @lesson))
  }
}

fn Search.place_each(self, edit plan: Kitchen, trays: [Tray]) {
  claim @only_retimes(old plan, plan)

  for tray in trays {
    invariant @only_retimes(old plan, plan)

    choice = @best_choice(plan, tray) else continue
    plan.place(tray.id, choice.spot) catch _ { panic("the spot was just tried") }
    @set_times(edit plan, choice.times)
  }

  @end_needless_waits(edit plan)
}

// A dough may be waiting on account of another that has since moved. This comes to an end, since a
// dough that doesn't wait is left alone, and any other change clears an overlap or shortens a wait.
fn Search.end_needless_waits(self, edit plan: Kitchen) {
  claim @only_retimes(old plan, plan)

  while not @free_ids.is_empty() {
    var bakes = plan.ovens.flat_map(oven => @bakes(oven))
    times = Diary.of(plan, @free_ids).retime(edit bakes).times
    if times.is_empty() { return }
    @set_times(edit plan, times)
  }
}

// Trays that are ready at about the same time compete for ovens, so those are placed again
// together.
fn Search.reshuffled(self, plan: Kitchen, ids: [Int], edit rng: random.Rng) -> Kitchen {
  claim @only_retimes(plan, result)

  trays =
    plan.trays().filter(tray => ids.has(tray.id)).sorted_by(tray => (tray.ready.until, tray.id))
  first = rng.below(trays.size)
  var chosen = trays[first..].first_items(trays_reshuffled).list()
  rng.shuffle(edit chosen)

  var trial = copy plan
  for tray in chosen { trial.send_to_bench(tray.id) }
  @place_each(edit trial, chosen)
  trial
}

// Trays that keep their times are placed first, and then the free ones, from the longest down.
fn Search.placing_order(self, tray: Tray) -> (Bool, Int, Int) {
  if not @free_ids.has(tray.id) { return (false, tray.ready.until, tray.id) }

  // The sort puts the least first, so a length is negated to put the longest there.
  length = preparation_minutes(tray.steps) + tray.needs.minutes
  (true, -length, tray.id)
}

// Trays that already have an oven keep their shelves, their order and their ready times, though
// they may go in later.
pub fn place_waiting(edit plan: Kitchen) {
  // The harm to rule out: a time that was typed is changed, or that of a tray which had an oven.
  claim every was: Tray {
    if (old plan).copies(was) > 0 and not (was.is_free and (old plan).bench.has(was)) {
      plan.copies(was) == 1
    }
  }

  // No tray is lost or added, and any that's changed has only had its start chosen.
  claim every was: Tray {
    if (old plan).copies(was) > 0 {
      any tray: Tray {
        plan.copies(tray) == 1
          and (tray == was or starts.is_chosen_for(tray, was, (old plan).lesson))
      }
    }
  }

  claim every tray: Tray {
    if plan.copies(tray) > 0 {
      any was: Tray { (old plan).copies(was) > 0 and was.id == tray.id }
    }
  }

  search = Search.of(plan)
  waiting = plan.bench.sorted_by(tray => search.placing_order(tray))
  if waiting.is_empty() { return }
  search.place_each(edit plan, waiting)

  // The seed is fixed, so that one class always gets one plan.
  var rng = random.new(1)
  ids = waiting.map(tray => tray.id)
  for _ in 0..min(max_tries, effort / plan.trays().size.pow(2)) {
    invariant search.only_retimes(old plan, plan)

    if search.free_ids.is_empty() and warnings.in_ovens(plan).is_empty() { break }
    trial = search.reshuffled(plan, ids, edit rng)
    if search.cost(trial) <= search.cost(plan) { plan = trial }
  }

  prove search.only_retimes(old plan, plan)
  prove every tray: Tray { plan.copies(tray) <= 1 }
}
