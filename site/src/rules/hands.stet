// A student has one pair of hands, so two of their hands-on steps can't be done at once.
import ./slips
import ./tray { Tray }

// The minutes of a tray's hands-on step, which is given by its position. It's over at `ends`.
pub data Stint { step: Size, starts: Int, ends: Int }

// Two trays that need the same hands. `at` is the first such minute, in which these two steps are
// under way, and `minutes` is how many there are in all.
pub data Clash { one: Tray, one_step: Size, other: Tray, other_step: Size, at: Int, minutes: Int }

// Whether this is a hands-on step that's under way in this minute. Its times are those on the slip.
pub spec fn is_in_hand(tray: Tray, step: Int, minute: Int) -> Bool {
  0 <= step < tray.steps.size
    and tray.steps[step].kind == :hands_on
    and 0 <= minute - step_start(tray, step) < tray.steps[step].minutes
}

spec fn step_start(tray: Tray, step: Int) -> Int {
  require 0 <= step <= tray.steps.size

  tray.ready.from - tray.steps[step..].sum(later => Int(later.minutes))
}

spec fn is_stint_of(tray: Tray, stint: Stint) -> Bool {
  is_in_hand(tray, stint.step, stint.starts)
    and stint.starts == step_start(tray, stint.step)
    and stint.ends == stint.starts + tray.steps[stint.step].minutes
}

spec fn are_in_order(all: [Stint]) -> Bool {
  every j, later in all {
    later.starts < later.ends and every i in 0..j { all[i].ends <= later.starts }
  }
}

pub fn stints(tray: Tray) -> List<Stint> {
  claim are_in_order(result) and result.all(stint => is_stint_of(tray, stint))
  claim every i, step in tray.steps {
    if step.kind == :hands_on and step.minutes > 0 { result.any(stint => stint.step == i) }
  }

  var found = List<Stint>(), starts = tray.starts_at()
  for i, step in tray.steps {
    invariant starts == step_start(tray, i) and found.all(stint => stint.ends <= starts)

    ends = starts + step.minutes
    if step.kind == :hands_on and starts < ends { found.push(Stint { step: i, starts, ends }) }
    starts = ends
  }

  found
}

fn shared_minutes(one: Stint, other: Stint) -> Int {
  max(0, min(one.ends, other.ends) - max(one.starts, other.starts))
}

pub fn overlap(ones: [Stint], others: [Stint]) -> Int {
  ones.sum(one => others.sum(other => shared_minutes(one, other)))
}

spec fn meet(one: Stint, other: Stint, delay: Int) -> Bool {
  one.starts + delay < other.ends and other.starts < one.ends + delay
}

spec fn any_meet(ones: [Stint], others: [Stint], delay: Int) -> Bool {
  any one in ones {
    any other in others { meet(one, other, delay) }
  }
}

// The first two stints that would overlap, if `ones` were delayed. A tray's stints are in order of
// time, so of two trays' that's the earliest overlap.
fn first_meeting(ones: [Stint], others: [Stint], delay: Int) -> (Stint, Stint)? {
  claim if result is some((one, other)) {
    ones.has(one) and others.has(other) and meet(one, other, delay)
  } else {
    not any_meet(ones, others, delay)
  }

  claim if result is some((first, second)) and are_in_order(ones) and are_in_order(others) {
    every one in ones {
      every other in others {
        if meet(one, other, delay) { first.starts <= one.starts and second.starts <= other.starts }
      }
    }
  }

  for one in ones {
    for other in others {
      if one.starts + delay < other.ends and other.starts < one.ends + delay { return (one, other) }
    }
  }

  none
}

// The fewest minutes that `ones` have to be put off by, so as to overlap none of the others.
pub fn delay_to_clear(ones: [Stint], others: [Stint]) -> Int {
  claim result >= 0 and not any_meet(ones, others, result)
  claim every fewer in 0..result { any_meet(ones, others, fewer) }

  var delay = 0
  while first_meeting(ones, others, delay) is some((one, other)) { delay = other.ends - one.starts }
  delay
}

// The two steps that it names are both in hand in its minute, and no two are before that.
pub spec fn is_real(it: Clash) -> Bool {
  opaque

  is_in_hand(it.one, it.one_step, it.at)
    and is_in_hand(it.other, it.other_step, it.at)
    and every i: Int, j: Int, minute: Int {
      if is_in_hand(it.one, i, minute) and is_in_hand(it.other, j, minute) { it.at <= minute }
    }
}

pub spec fn are_ever_both_in_hand(one: Tray, other: Tray) -> Bool {
  opaque

  any i: Int, j: Int, minute: Int { is_in_hand(one, i, minute) and is_in_hand(other, j, minute) }
}

// They're one student's, and `one` was added earlier.
pub spec fn are_a_pair(one: Tray, other: Tray) -> Bool {
  one.id < other.id and slips.student_key(one) == slips.student_key(other)
}

fn clash(one: Tray, other: Tray) -> Clash? {
  claim if result is some(it) { it.one == one and it.other == other and is_real(it) }
  claim if result is none { not are_ever_both_in_hand(one, other) }

  (ones, others) = (stints(one), stints(other))
  (first, second) = try first_meeting(ones, others, 0)
  Clash {
    one,
    one_step: first.step,
    other,
    other_step: second.step,
    at: max(first.starts, second.starts),
    minutes: overlap(ones, others),
  }
}

// One for each pair of a student's trays that overlap. The tray that was added earlier has the
// lower id, and comes first.
pub fn clashes(trays: [Tray]) -> List<Clash> {
  claim every one in trays {
    every other in trays {
      if are_a_pair(one, other) and are_ever_both_in_hand(one, other) {
        result.any(it => it.one == one and it.other == other)
      }
    }
  }

  claim every it in result {
    trays.has(it.one) and trays.has(it.other) and are_a_pair(it.one, it.other) and is_real(it)
  }

  students = trays.map(slips.student_key)
  var found = List<Clash>()
  for i, one in trays {
    for j, other in trays {
      if one.id < other.id and students[i] == students[j] and clash(one, other) is some(it) {
        found.push(it)
      }
    }
  }

  found.sorted_by(it => (it.one.id, it.other.id))
}
