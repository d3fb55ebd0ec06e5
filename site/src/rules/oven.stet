// An oven, and the rounds that it bakes, in order.
import json { Json }
import ./round { Loading, Refusal, Round, Shelved }
import ./tray { Tray }

pub const max_shelves = 8
pub const max_rate = 60

pub type ShelfCount = Int where 1 <= it <= max_shelves

// Degrees a minute.
pub type Rate = Int where 1 <= it <= max_rate

pub data Model { name: Text, shelves: ShelfCount, has_steam: Bool, heats: Rate, cools: Rate }

// A place for a tray. A new round goes before the one that now has its number.
pub data Slot { round: Size, shelf: Size, is_new_round: Bool = false }

pub type Oven { pub readonly model: Model, pub readonly rounds: List<Round> }
  claim every round in @rounds {
    every shelved in round.load {
      shelved.shelf < @model.shelves and (@model.has_steam or shelved.tray.needs.steam != :needed)
    }
  }

pub Oven is Json

pub fn Oven.new(take model: Model) -> Oven { Oven { model, rounds: [] } }

pub spec fn Oven.copies(self, tray: Tray) -> Int { @rounds.sum(round => round.copies(tray)) }

pub fn Oven.trays(self) -> List<Tray> {
  claim every tray: Tray { result.count(other => other == tray) == @copies(tray) }

  @rounds.flat_map(round => round.load.map(shelved => shelved.tray))
}

// Whether the rules allow this, put as plainly as possible. `put` is proved to agree.
pub spec fn Oven.allows(self, tray: Tray, slot: Slot) -> Bool {
  fits = slot.shelf < @model.shelves and (@model.has_steam or tray.needs.steam != :needed)
  if slot.is_new_round { return fits and slot.round <= @rounds.size }
  fits and slot.round < @rounds.size and every other in @rounds[slot.round].load {
    other.shelf != slot.shelf and tray.can_share_with(other.tray)
  }
}

pub fn Oven.put(edit self, tray: Tray, slot: Slot) {
  claim succeeds == (old self).allows(tray, slot)
  claim if fails { identical(self, old self) }
  claim if succeeds {
    @rounds[slot.round].load.has(Shelved { shelf: slot.shelf, tray })
  }

  claim if succeeds {
    every other: Tray {
      @copies(other) == (old self).copies(other) + Int(other == tray)
    }
  }

  if slot.shelf >= @model.shelves { fail Refusal.no_such_place }
  if tray.needs.steam == :needed and not @model.has_steam { fail Refusal.oven_has_no_steam }

  shelved = Shelved { shelf: slot.shelf, tray }
  if slot.is_new_round {
    if slot.round > @rounds.size { fail Refusal.no_such_place }
    @rounds.insert(slot.round, Round.of(shelved))
  } else {
    if slot.round >= @rounds.size { fail Refusal.no_such_place }
    @rounds[slot.round].add(shelved)
  }
}

// A round goes with its last tray.
pub fn Oven.take_out(edit self, round: Size, position: Size) -> Tray {
  require round < @rounds.size and position < @rounds[round].load.size
  claim result == (old self).rounds[round].load[position].tray
  claim every other: Tray {
    @copies(other) == (old self).copies(other) - Int(other == result)
  }

  if @rounds[round].load.size > 1 { return @rounds[round].remove(position).tray }
  @rounds.remove(round).load[0].tray
}

pub fn Oven.set_loading(edit self, round: Size, loading: Loading) {
  claim every tray: Tray { @copies(tray) == (old self).copies(tray) }

  if round < @rounds.size { @rounds[round].loading = loading }
}

// Every shelf that has nothing on it, and then a new round in each gap.
pub fn Oven.free_slots(self) -> List<Slot> {
  var slots = List<Slot>()
  for number, round in @rounds {
    for shelf in 0..@model.shelves {
      if round.on_shelf(shelf) is none { slots.push(Slot { round: number, shelf }) }
    }
  }

  for number in 0..=@rounds.size {
    slots.push(Slot { round: number, shelf: 0, is_new_round: true })
  }

  slots
}

// Changes the model, and returns the trays that no longer fit. The others stay where they were.
pub fn Oven.refit(edit self, model: Model) -> List<Tray> {
  claim @model == model
  claim every tray: Tray {
    @copies(tray) + result.count(other => other == tray) == (old self).copies(tray)
  }

  var refitted = Oven(model), evicted = List<Tray>()
  for done, round in @rounds {
    invariant refitted.model == model
    invariant every tray: Tray {
      refitted.copies(tray) + evicted.count(other => other == tray)
        == @rounds[..done].sum(it => it.copies(tray))
    }

    number = refitted.rounds.size
    for position, shelved in round.load {
      invariant refitted.model == model
      invariant every tray: Tray {
        refitted.copies(tray) + evicted.count(other => other == tray)
          == @rounds[..done].sum(it => it.copies(tray))
            + round.load[..position].count(it => it.tray == tray)
      }

      is_new_round = refitted.rounds.size == number
      refitted.put(shelved.tray, Slot {
        round: number,
        shelf: shelved.shelf,
        is_new_round,
      }) catch _ {
        evicted.push(shelved.tray)
      }
    }

    refitted.set_loading(number, round.loading)
  }

  self = refitted
  evicted
}
