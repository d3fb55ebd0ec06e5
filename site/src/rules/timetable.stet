// Works out when everything happens in one oven. No time is ever stored, so none can be stale.
import ./oven { Model, Oven }
import ./round { Round }
import ./tray { Tray }

part door_times

pub const room_celsius = 20

// How long steam takes to clear, before a tray that has to stay dry goes in.
pub const vent_minutes = 5

// A tray's stay in the oven.
pub data Bake { tray: Tray, shelf: Size, goes_in: Int, comes_out: Int }

// The oven's move from one round's temperature to the next one's, which it makes while it's empty.
pub data Changeover { from_celsius: Int, starts: Int, ends: Int, vents: Bool }

// A round with its times.
pub data Firing {
  celsius: Int,
  has_steam: Bool,
  changeover: Changeover,
  bakes: List<Bake>,
  starts: Int,
  ends: Int,
}

// What one round leaves to the next. Steam can outlast a round that's very short, so `clear_at` is
// when the steam of all the rounds so far has gone.
type Handover { time: Int, celsius: Int, clear_at: Int, is_off: Bool = false }
  claim @clear_at <= if @is_off { @time } else { @time + vent_minutes }

fn minutes_to_change(model: Model, from: Int, to: Int) -> Int {
  if from <= to { (to - from).ceil_div(model.heats) } else { (from - to).ceil_div(model.cools) }
}

// When the round's first tray would go in, if the oven were waiting for it.
fn first_ready(round: Round) -> Int {
  times = round.load.map(shelved => Int(shelved.tray.ready.from))
  first = match round.loading {
    :together => times.max()
    :as_ready => times.min()
  }

  first else panic("a round is never empty")
}

fn changeover(model: Model, round: Round, last: Handover) -> Changeover {
  is_steamy = last.time < last.clear_at
  vents = is_steamy and round.load.any(shelved => shelved.tray.needs.steam == :dry)
  change = minutes_to_change(model, last.celsius, round.celsius())
  minutes = if vents { max(change, last.clear_at - last.time) } else { change }

  // An oven that's off isn't switched on until it has to be.
  starts = if last.is_off { max(last.time, first_ready(round) - minutes) } else { last.time }
  Changeover { from_celsius: last.celsius, starts, ends: starts + minutes, vents }
}

fn fire(model: Model, round: Round, last: Handover) -> Firing {
  claim bakes_as_asked(round, result)
  claim has_time_to_change(model, result, last.time, last.celsius)
  claim loads_promptly(round, result)
  claim result.changeover.from_celsius == last.celsius
  claim result.changeover.starts == last.time
    or (last.is_off and is_hot_just_in_time(round, result))
  claim is_no_longer_than_needed(model, result)
    or (result.changeover.vents and result.changeover.ends == last.clear_at)
  claim result.changeover.vents == (has_dry_tray(result) and last.time < last.clear_at)
  claim if has_dry_tray(result) { result.changeover.ends >= last.clear_at }

  change = changeover(model, round, last)
  starts = max(change.ends, first_ready(round))
  bakes = round.load.map(shelved => {
    goes_in = max(starts, shelved.tray.ready.from)
    comes_out = goes_in + shelved.tray.needs.minutes
    Bake { tray: shelved.tray, shelf: shelved.shelf, goes_in, comes_out }
  })

  ends = bakes.map(bake => bake.comes_out).max() else panic("a round is never empty")
  Firing {
    celsius: round.celsius(),
    has_steam: round.has_steam(),
    changeover: change,
    bakes,
    starts,
    ends,
  }
}

// Each of the round's trays is baked for its own time, at a temperature and with steam that suit
// it. It doesn't go in before both its dough and the oven are ready. There's no steam unless a tray
// needs it, so an oven that has none is never asked for it.
spec fn bakes_as_asked(round: Round, firing: Firing) -> Bool {
  firing.bakes.size == round.load.size
    and firing.changeover.ends <= firing.ends
    and firing.has_steam == firing.bakes.any(bake => bake.tray.needs.steam == :needed)
    and every i, bake in firing.bakes {
      needs = bake.tray.needs
      bake.tray == round.load[i].tray
        and bake.shelf == round.load[i].shelf
        and needs.coolest <= firing.celsius <= needs.hottest
        and needs.steam != if firing.has_steam { :dry } else { :needed }
        and bake.goes_in >= bake.tray.ready.from
        and bake.goes_in >= firing.changeover.ends
        and bake.comes_out == bake.goes_in + needs.minutes
        and bake.comes_out <= firing.ends
    }
}

// The changeover begins once the oven is free, and is long enough at the oven's own rates.
spec fn has_time_to_change(model: Model, firing: Firing, free_at: Int, was_celsius: Int) -> Bool {
  minutes = firing.changeover.ends - firing.changeover.starts
  firing.changeover.starts >= free_at
    and minutes >= 0
    and was_celsius - minutes * model.cools <= firing.celsius
    and firing.celsius <= was_celsius + minutes * model.heats
}

// The bake goes in as soon as the oven and the doughs that it waits for are ready, which is all of
// the round's if they go in together, and otherwise its own.
spec fn goes_in_promptly(round: Round, firing: Firing, bake: Bake) -> Bool {
  match round.loading {
    :as_ready => bake.goes_in == max(firing.changeover.ends, bake.tray.ready.from)
    :together => {
      round.load.all(shelved => shelved.tray.ready.from <= bake.goes_in)
        and (bake.goes_in == firing.changeover.ends
          or round.load.any(shelved => shelved.tray.ready.from == bake.goes_in))
    }
  }
}

// No tray waits for nothing, and the round runs from its first loading to its last removal.
spec fn loads_promptly(round: Round, firing: Firing) -> Bool {
  firing.bakes.all(bake => goes_in_promptly(round, firing, bake) and firing.starts <= bake.goes_in)
    and firing.bakes.any(bake => bake.goes_in == firing.starts)
    and firing.bakes.any(bake => bake.comes_out == firing.ends)
}

// The oven is hot in the very minute that the first tray could go in, so no dough waits for it.
spec fn is_hot_just_in_time(round: Round, firing: Firing) -> Bool {
  hot_at = firing.changeover.ends
  round.load.any(shelved => shelved.tray.ready.from == hot_at) and every shelved in round.load {
    if round.loading == :together {
      shelved.tray.ready.from <= hot_at
    } else {
      shelved.tray.ready.from >= hot_at
    }
  }
}

// With a minute less, the oven wouldn't reach the temperature.
spec fn is_no_longer_than_needed(model: Model, firing: Firing) -> Bool {
  change = firing.changeover
  fewer = change.ends - change.starts - 1
  firing.celsius > change.from_celsius + fewer * model.heats
    or firing.celsius < change.from_celsius - fewer * model.cools
}

// The changeover begins as soon as it's of use, and lasts only until the temperature is right and
// any steam has cleared.
spec fn wastes_no_time(oven: Oven, firings: [Firing], i: Size, opens_at: Int) -> Bool {
  change = firings[i].changeover
  begins_promptly = if i == 0 {
    change.from_celsius == room_celsius
      and (change.starts == opens_at or is_hot_just_in_time(oven.rounds[0], firings[0]))
  } else {
    change.from_celsius == firings[i - 1].celsius and change.starts == firings[i - 1].ends
  }

  waits_for_steam = has_dry_tray(firings[i]) and any earlier in 0..i {
    firings[earlier].has_steam and firings[earlier].ends + vent_minutes == change.ends
  }

  begins_promptly and (is_no_longer_than_needed(oven.model, firings[i]) or waits_for_steam)
}

spec fn has_dry_tray(firing: Firing) -> Bool {
  firing.bakes.any(bake => bake.tray.needs.steam == :dry)
}

spec fn follows_on(model: Model, firings: [Firing], i: Size, opens_at: Int) -> Bool {
  if i == 0 {
    return has_time_to_change(model, firings[0], opens_at, room_celsius)
  }

  has_time_to_change(model, firings[i], firings[i - 1].ends, firings[i - 1].celsius)
}

// The oven's rounds with their times. It's off, and cold, until `opens_at`.
pub fn firings(oven: Oven, opens_at: Int) -> List<Firing> {
  claim result.size == oven.rounds.size
  claim every i, firing in result { bakes_as_asked(oven.rounds[i], firing) }
  claim every i in 0..result.size { follows_on(oven.model, result, i, opens_at) }
  claim every later in 0..result.size {
    every earlier in 0..later { result[earlier].ends <= result[later].changeover.starts }
  }

  // No tray waits longer than it has to, with its rounds in this order.
  claim every i, firing in result { loads_promptly(oven.rounds[i], firing) }
  claim every i in 0..result.size { wastes_no_time(oven, result, i, opens_at) }

  // The instructor is told to vent just when a dry tray would otherwise meet steam.
  claim every i, firing in result {
    firing.changeover.vents
      == (has_dry_tray(firing) and any earlier in 0..i {
        result[earlier].has_steam and firing.changeover.starts < result[earlier].ends + vent_minutes
      })
  }

  // A round with a dry tray waits for the steam of every earlier round to clear.
  claim every later in 0..result.size {
    every earlier in 0..later {
      if result[earlier].has_steam and has_dry_tray(result[later]) {
        result[later].changeover.ends >= result[earlier].ends + vent_minutes
      }
    }
  }

  var all = List<Firing>()
  var last = Handover { time: opens_at, celsius: room_celsius, clear_at: opens_at, is_off: true }
  for round in oven.rounds {
    // Each round starts from the time and the temperature at which the one before it ended.
    invariant (last.time, last.celsius)
      == if all.last() is some(latest) {
        (latest.ends, latest.celsius)
      } else {
        (opens_at, room_celsius)
      }

    invariant last.is_off == all.is_empty()
    invariant last.clear_at <= last.time
      or all.any(earlier => earlier.has_steam and earlier.ends + vent_minutes == last.clear_at)
    invariant every earlier in all {
      if earlier.has_steam { earlier.ends + vent_minutes <= last.clear_at }
    }

    firing = fire(oven.model, round, last)
    clear_at = if firing.has_steam { firing.ends + vent_minutes } else { last.clear_at }
    last = Handover { time: firing.ends, celsius: firing.celsius, clear_at }
    all.push(firing)
  }

  all
}

pub fn bakes_in(firings: [Firing]) -> List<Bake> {
  claim every firing in firings {
    every bake in firing.bakes { result.has(bake) }
  }

  claim every bake in result { firings.any(firing => firing.bakes.has(bake)) }

  firings.flat_map(firing => firing.bakes)
}

// The harm to rule out, whatever a round may be: two trays that are in an oven at the same moment
// never have one shelf, ranges that are apart, or steam for one when the other has to stay dry.
pub proof fn trays_inside_together_agree(
  oven: Oven,
  opens_at: Int,
  a: Size,
  i: Size,
  b: Size,
  j: Size,
) {
  all = firings(oven, opens_at)

  require a < all.size and i < all[a].bakes.size and b < all.size and j < all[b].bakes.size

  (one, other) = (all[a].bakes[i], all[b].bakes[j])

  require (a, i) != (b, j) and one.goes_in < other.comes_out and other.goes_in < one.comes_out

  claim one.shelf != other.shelf
  claim one.tray.needs.coolest <= other.tray.needs.hottest
  claim not (one.tray.needs.steam == :needed and other.tray.needs.steam == :dry)
}

// The harm to rule out, whatever comes between: a tray that has to stay dry never goes in within
// five minutes of a tray that needed steam coming out.
pub proof fn steam_clears_first(oven: Oven, opens_at: Int, earlier: Size, later: Size) {
  all = firings(oven, opens_at)

  require earlier < later < all.size

  claim every steamed in all[earlier].bakes {
    every bake in all[later].bakes {
      if steamed.tray.needs.steam == :needed and bake.tray.needs.steam == :dry {
        bake.goes_in >= steamed.comes_out + 5
      }
    }
  }
}
