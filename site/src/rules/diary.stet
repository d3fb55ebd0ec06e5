// When each student is busy, for keeping free trays in step with an oven whose times have moved.
import ./clock { Time }
import ./hands { Stint }
import ./kitchen { Kitchen, Lesson }
import ./slips
import ./starts
import ./timetable { Bake }
import ./warnings

pub type Diary {
  lesson: Lesson,
  // For the id of each tray whose start is being chosen, the ids of its student's other trays.
  siblings: Map<Int, List<Int>> = Map(),
  // Such a tray has no stints until it has an oven. Every other tray has, even on the bench.
  stints: Map<Int, List<Stint>> = Map(),
}

// Ready times by the tray's id, and what they add to the weight of the warnings about hands.
pub data Retiming { times: Map<Int, Time> = Map(), trouble: Int = 0 }

pub fn Diary.of(plan: Kitchen, free_ids: [Int]) -> Diary {
  var diary = Diary { lesson: plan.lesson }
  if free_ids.is_empty() { return diary }
  for _, theirs in plan.trays().group_by(slips.student_key) {
    ids = theirs.map(tray => tray.id)
    for tray in theirs {
      if free_ids.has(tray.id) {
        diary.siblings[tray.id] = ids.filter(id => id != tray.id)
        if plan.spot_of(tray.id) is none { continue }
      }

      diary.stints[tray.id] = hands.stints(tray)
    }
  }

  diary
}

// All that this tray's start has to be fitted around, if it's being chosen.
pub fn Diary.busy(self, id: Int) -> List<Stint> {
  (@siblings.get(id) else []).flat_map(other => @stints.get(other) else [])
}

fn trouble(stints: [Stint], others: [List<Stint>]) -> Int {
  others.sum(theirs => warnings.weight_of_overlap(hands.overlap(stints, theirs)))
}

// Gives a time to the tray that's new among these bakes, and then to any that's being kept waiting.
// No dough is ready later than it goes in, so the ovens' times stay as they are.
pub fn Diary.retime(self, edit bakes: List<Bake>) -> Retiming {
  var retiming = Retiming {}, moved = Map<Int, List<Stint>>()
  bakes.sort_by(bake => @stints.has(bake.tray.id))
  for edit bake in bakes {
    id = bake.tray.id
    siblings = @siblings.get(id) else continue
    if @stints.has(id) and bake.tray.ready.from == bake.goes_in { continue }

    others: List<List<Stint>> =
      siblings.map(other => moved.get(other) else @stints.get(other) else [])
    tray = starts.ready_for(bake.tray, bake.goes_in, others.flatten(), @lesson)
    if @stints.has(id) and tray.ready == bake.tray.ready { continue }

    stints = hands.stints(tray)
    retiming.trouble += trouble(stints, others) - trouble(@stints.get(id) else [], others)
    retiming.times[id] = tray.ready.from
    moved[id] = stints
    bake.tray = tray
  }

  retiming
}
