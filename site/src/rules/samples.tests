// Short ways for tests to make trays, ovens and kitchens, and to say what's in them.
import random
import ./kitchen { Kitchen, Lesson, Spot }
import ./oven { Model, Oven, Slot }
import ./round { Loading }
import ./tray { Needs, Steam, Step, Tray, Window }
import ./warnings { Warning }

pub fn a_tray(
  id: Int,
  coolest: Int = 180,
  hottest: Int = 200,
  steam: Steam = :either,
  minutes: Int = 20,
  closed: Int = 0,
  ready: Int = 600,
  keeps: Int = 30,
  turn_halfway: Bool = false,
) -> Tray {
  Tray {
    id,
    student: "Student {id}",
    pastry: "buns",
    picture: :brioche,
    needs: Needs { coolest, hottest, steam, minutes, closed_minutes: closed },
    ready: Window { from: ready, until: ready + keeps },
    steps: [Step { name: "Mix", minutes: 15 }, Step { name: "Prove", minutes: 45 }],
    turn_halfway,
  }
}

pub const deck = Model { name: "Deck", shelves: 3, has_steam: true, heats: 10, cools: 4 }

// Gives the first oven these rounds, each filled from the top shelf down, and the bench the rest.
pub fn stocked(
  take kitchen: Kitchen,
  rounds: [List<Tray>],
  bench: [Tray],
  loading: Loading,
) -> Kitchen {
  for round, trays in rounds {
    for shelf, tray in trays {
      kitchen.save(tray)
      new_round: Loading? = if shelf == 0 { loading } else { none }
      kitchen.place(tray.id, Spot { oven: 0, slot: Slot { round, shelf, new_round } })
    }
  }

  for tray in bench { kitchen.save(tray) }
  kitchen
}

// A kitchen that's open from 08:00 to 13:00. Its first oven has these rounds, and its second none.
pub fn a_kitchen(
  rounds: [List<Tray>],
  bench: [Tray] = [],
  loading: Loading = :together,
) -> Kitchen {
  lesson = Lesson { title: "Test", opens: 480, closes: 780 }
  stocked(Kitchen(lesson, [deck, Model { ..deck, name: "Spare" }]), rounds, bench, loading)
}

pub fn an_oven(rounds: [List<Tray>]) -> Oven { a_kitchen(rounds).ovens[0] }

pub fn ids_by_round(oven: Oven) -> List<List<Int>> {
  oven.rounds.map(round => round.load.map(shelved => shelved.tray.id))
}

fn a_random_tray(id: Int, students: Int, edit rng: random.Rng) -> Tray {
  (coolest, minutes) = (170 + rng.below(40), 1 + rng.below(40))
  tray = a_tray(
    id,
    coolest: coolest,
    hottest: coolest + rng.below(80),
    steam: [Steam.needed, :dry, :either, :either][rng.below(4)],
    minutes: minutes,
    closed: rng.below(3) * minutes / 2,
    ready: 540 + id * 5 + rng.below(20),
    keeps: rng.below(60),
  )
  steps = List.filled_by(rng.below(10), i => {
    length = rng.below(60)
    Step {
      name: "Step {i + 1}",
      minutes: length,
      kind: if length % 3 == 1 { :waiting } else { :hands_on },
    }
  })

  student = "{["Student", "student"][rng.below(2)]} {rng.below(students)}"
  Tray { ..tray, student, pastry: "bake {id}", steps, turn_halfway: id % 3 == 0 }
}

// A class that's been planned carelessly, in ovens of 8, 5, 2 and 1 shelves. Students have three
// trays on average, and the lesson is too short, so there are warnings of every kind.
pub fn a_crowd(seed: Int, trays: Int) -> Kitchen {
  var rng = random.new(seed)
  var kitchen = Kitchen(Lesson { title: "Crowd", opens: 480, closes: 840 }, [
    Model { ..deck, shelves: 8 },
    Model { name: "Rack", shelves: 5, has_steam: true, heats: 3, cools: 2 },
    Model { name: "Fan", shelves: 2, has_steam: false, heats: 60, cools: 60 },
    Model { name: "Mini", shelves: 1, has_steam: true, heats: 1, cools: 1 },
  ])
  for id in 1..=trays {
    kitchen.save(a_random_tray(id, trays / 3 + 1, edit rng))
    if rng.below(8) == 0 { continue }

    // It joins the oven's last round if it can, and else starts one.
    oven = [0, 0, 0, 0, 1, 1, 2, 3][rng.below(8)]
    last = kitchen.ovens[oven].rounds.size - 1
    for slot in kitchen.ovens[oven].free_slots() {
      if slot.round < last + Int(slot.is_new_round()) { continue }
      kitchen.place(id, Spot { oven, slot }) catch _ { continue }
      kitchen.set_loading(oven, slot.round, if rng.below(4) == 0 { :together } else { :as_ready })
      break
    }
  }

  kitchen
}

// Each placed tray's oven, round and shelf, by its id.
pub fn places(plan: Kitchen) -> Map<Int, (Int, Int, Int)> {
  var found = Map<Int, (Int, Int, Int)>()
  for number, oven in plan.ovens {
    for round, contents in oven.rounds {
      for shelved in contents.load { found[shelved.tray.id] = (number, round, shelved.shelf) }
    }
  }

  found
}

// What a warning is about, without its times.
pub fn gist(warning: Warning) -> Text {
  match warning {
    :door(opener, opening, bake) => "{opening.name} of {opener.tray.id} disturbs {bake.tray.id}"
    :left_too_long(bake) => "{bake.tray.id} is late"
    :after_closing(bake) => "{bake.tray.id} overruns"
    :before_opening(tray) => "{tray.id} starts early"
    :two_at_once(clash) => "{clash.one.id} clashes with {clash.other.id}"
  }
}

// The hands-on step that's under way in this minute.
fn step_in_hand(tray: Tray, minute: Int) -> Size? {
  var ends = Int(tray.ready.from)
  for i in reverse 0..tray.steps.size {
    step = tray.steps[i]
    if step.kind == :hands_on and ends - step.minutes <= minute < ends { return i }
    ends -= step.minutes
  }

  none
}

// A slow model: each minute in which one student has a step of both trays in hand, and those steps.
pub fn double_minutes(one: Tray, other: Tray) -> List<(Int, Size, Size)> {
  var found = List<(Int, Size, Size)>()
  if one.student.lower_ascii() != other.student.lower_ascii() { return found }
  for minute in one.starts_at()..one.ready.from {
    if (step_in_hand(one, minute), step_in_hand(other, minute)) is (some(i), some(j)) {
      found.push((minute, i, j))
    }
  }

  found
}
