// Finds ovens for the trays on the bench. The search is only a heuristic, and may miss the best
// plan. But it can change a plan only by the kitchen's own moves, so it can't break a rule.
import random
import ./kitchen { Kitchen, Lesson, Spot }
import ./oven { Oven }
import ./timetable
import ./tray { Tray }
import ./warnings

// A minute that a dough waits within its window costs 1.
const cost_of_round = 10
const cost_of_warning = 100

const trays_reshuffled = 4

// A try takes time by the square of the class's size, so a larger class gets fewer. A class of
// sixteen gets 200.
const effort = 200 * 16 * 16
const max_tries = 200

fn oven_cost(oven: Oven, lesson: Lesson) -> Int {
  bakes = warnings.bakes_in(timetable.firings(oven, lesson.opens))
  waiting = bakes.sum(bake => bake.goes_in - bake.tray.ready.from)
  trouble = warnings.in_oven(oven, lesson).sum(warning => warning.weight(lesson))
  trouble * cost_of_warning + oven.rounds.size * cost_of_round + waiting
}

// Of two plans for the same trays, the one that costs less is the better.
pub fn cost(plan: Kitchen) -> Int { plan.ovens.sum(oven => oven_cost(oven, plan.lesson)) }

// Where a tray from the bench adds the least cost. It's none if no oven can take the tray.
fn best_spot(plan: Kitchen, tray: Tray) -> Spot? {
  var choices = List<(Int, Spot)>()
  for number, oven in plan.ovens {
    before = oven_cost(oven, plan.lesson)
    for slot in oven.free_slots() {
      var trial = copy oven
      trial.put(tray, slot) catch _ { continue }
      choices.push((oven_cost(trial, plan.lesson) - before, Spot { oven: number, slot }))
    }
  }

  choices.min_by(choice => choice.0)?.1
}

fn place_each(edit plan: Kitchen, trays: [Tray]) {
  for tray in trays {
    spot = best_spot(plan, tray) else continue
    plan.place(tray.id, spot) catch _ { panic("the spot was just tried") }
  }
}

// Trays that are ready at about the same time compete for ovens, so those are placed again
// together.
fn reshuffled(plan: Kitchen, trays: [Tray], edit rng: random.Rng) -> Kitchen {
  first = rng.below(trays.size)
  var chosen = trays[first..].first_items(trays_reshuffled).list()
  rng.shuffle(edit chosen)

  var trial = copy plan
  for tray in chosen { trial.send_to_bench(tray.id) }
  place_each(edit trial, chosen)
  trial
}

fn has_trouble(plan: Kitchen) -> Bool {
  plan.ovens.any(oven => not warnings.in_oven(oven, plan.lesson).is_empty())
}

// Trays that already have an oven keep their shelves and their order, though their times may move.
pub fn place_waiting(edit plan: Kitchen) {
  claim plan.has_same_trays_as(old plan)

  waiting = plan.bench.sorted_by(tray => (tray.ready.until, tray.id))
  if waiting.is_empty() { return }
  place_each(edit plan, waiting)

  // The seed is fixed, so that one class always gets one plan.
  var rng = random.new(1)
  for _ in 0..min(max_tries, effort / plan.trays().size.pow(2)) {
    if not has_trouble(plan) { break }
    trial = reshuffled(plan, waiting, edit rng)
    if cost(trial) <= cost(plan) { plan = trial }
  }
}
