// A round is the trays that share one oven, at one temperature.
import json { Json }
import ./tray { Celsius, Tray, max_celsius, min_celsius, steam_agrees }

// Oven dials are marked every five degrees.
const dial_step = 5

pub table Loading | label: Str {
  together        | "All in together"
  as_ready        | "Each when ready"
}

// Shelf 0 is the top one.
pub data Shelved { shelf: Size, tray: Tray }

// Why a tray can't go where it was put. A case's tray is the one that's in the way.
pub type Refusal =
  | temperature(Tray)
  | steam(Tray)
  | shelf_taken(Tray)
  | oven_has_no_steam
  | no_such_place

// Other files can't write `load`, and every function here has to keep these claims true.
pub type Round { pub readonly load: List<Shelved>, pub loading: Loading }
  claim not @load.is_empty()
  // allow(slow-guard): a round has no more trays than an oven has shelves.
  claim every i, one in @load {
    every j, other in @load {
      i == j or (one.shelf != other.shelf and one.tray.can_share_with(other.tray))
    }
  }

pub Round is Json

pub fn Round.of(take first: Shelved, loading: Loading) -> Round { Round { load: [first], loading } }

// How many times a tray is in the round. Claims count with this that none is lost or doubled.
pub spec fn Round.copies(self, tray: Tray) -> Int { @load.count(shelved => shelved.tray == tray) }

pub fn Round.on_shelf(self, shelf: Int) -> read Tray? {
  @load.first_where(shelved => shelved.shelf == shelf)?.tray
}

pub fn Round.add(edit self, newcomer: Shelved) {
  claim succeeds == every other in old @load {
    other.shelf != newcomer.shelf and newcomer.tray.can_share_with(other.tray)
  }

  claim if succeeds { @load == old @load + [newcomer] } else { identical(self, old self) }

  needs = newcomer.tray.needs
  for other in @load {
    if other.shelf == newcomer.shelf { fail Refusal.shelf_taken(other.tray) }
    if not needs.overlaps(other.tray.needs) { fail Refusal.temperature(other.tray) }
    if not steam_agrees(needs.steam, other.tray.needs.steam) { fail Refusal.steam(other.tray) }
  }

  @load.push(newcomer)
}

// A round can't be empty, so its last tray goes by removing the round itself.
pub fn Round.remove(edit self, position: Size) -> Shelved {
  require position < @load.size and @load.size > 1

  @load.remove(position)
}

// The coolest and the hottest temperature that suit every tray.
pub fn Round.shared_range(self) -> (Celsius, Celsius) {
  claim result.0 <= result.1
  claim every celsius: Int {
    (result.0 <= celsius <= result.1) == @load.all(shelved => shelved.tray.needs.suits(celsius))
  }

  coolest = @load.map(shelved => shelved.tray.needs.coolest).max() else min_celsius
  hottest = @load.map(shelved => shelved.tray.needs.hottest).min() else max_celsius
  (coolest, hottest)
}

// The middle of the shared range leaves the most room for an oven that runs hot or cold. It's moved
// to the nearest mark on the dial, if that still suits.
pub fn Round.celsius(self) -> Celsius {
  claim every shelved in @load {
    shelved.tray.needs.coolest <= result <= shelved.tray.needs.hottest
  }

  spec range = @shared_range()
  claim every mark in range.0..=range.1 {
    if mark % 5 == 0 { result % 5 == 0 }
  }

  claim (2 * result - range.0 - range.1).abs() <= if result % 5 == 0 { 5 } else { 1 }

  (coolest, hottest) = @shared_range()
  middle = (coolest + hottest) / 2
  mark = (middle + dial_step / 2) / dial_step * dial_step
  if coolest <= mark <= hottest { mark } else { middle }
}

pub fn Round.has_steam(self) -> Bool {
  claim every shelved in @load {
    match shelved.tray.needs.steam {
      :needed => result
      :dry => not result
      :either => true
    }
  }

  @load.any(shelved => shelved.tray.needs.steam == :needed)
}
