// A student has one pair of hands, so two of their hands-on steps can't be done at once.
import ./slips
import ./tray { Tray }

// The minutes of a tray's hands-on step, which is given by its position. It's over at `ends`.
pub data Stint { step: Size, starts: Int, ends: Int }

// Two trays that need the same hands. `at` is the first such minute, in which these two steps are
// under way, and `minutes` is how many there are in all.
pub data Clash { one: Tray, one_step: Size, other: Tray, other_step: Size, at: Int, minutes: Int }

pub fn stints(tray: Tray) -> List<Stint> {
  var found = List<Stint>(), starts = tray.starts_at()
  for i, step in tray.steps {
    ends = starts + step.minutes
    if step.kind == :hands_on and starts < ends { found.push(Stint { step: i, starts, ends }) }
    starts = ends
  }

  found
}

fn shared_minutes(one: Stint, other: Stint) -> Int {
  max(0, min(one.ends, other.ends) - max(one.starts, other.starts))
}

pub fn overlap(ones: [Stint], others: [Stint]) -> Int {
  ones.sum(one => others.sum(other => shared_minutes(one, other)))
}

// The first two stints that would overlap, if `ones` were delayed. A tray's stints are in order of
// time, so of two trays' that's the earliest overlap.
fn first_meeting(ones: [Stint], others: [Stint], delay: Int) -> (Stint, Stint)? {
  for one in ones {
    for other in others {
      if one.starts + delay < other.ends and other.starts < one.ends + delay { return (one, other) }
    }
  }

  none
}

// The fewest minutes that `ones` have to be put off by, so as to overlap none of the others.
pub fn delay_to_clear(ones: [Stint], others: [Stint]) -> Int {
  var delay = 0
  while first_meeting(ones, others, delay) is some((one, other)) { delay = other.ends - one.starts }
  delay
}

fn clash(one: Tray, other: Tray) -> Clash? {
  (ones, others) = (stints(one), stints(other))
  (first, second) = try first_meeting(ones, others, 0)
  Clash {
    one,
    one_step: first.step,
    other,
    other_step: second.step,
    at: max(first.starts, second.starts),
    minutes: overlap(ones, others),
  }
}

// One for each pair of a student's trays that overlap. The tray that was added earlier has the
// lower id, and comes first.
pub fn clashes(trays: [Tray]) -> List<Clash> {
  students = trays.map(slips.student_key)
  var found = List<Clash>()
  for i, one in trays {
    for j, other in trays {
      if one.id < other.id and students[i] == students[j] and clash(one, other) is some(it) {
        found.push(it)
      }
    }
  }

  found.sorted_by(it => (it.one.id, it.other.id))
}
