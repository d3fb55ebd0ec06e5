// An oven, and the rounds that it bakes, in order.
import json { Json }
import ./round { Loading, Refusal, Round, Shelved }
import ./tray { Tray }

pub const max_shelves = 8
pub const max_rate = 60

pub type ShelfCount = Int where 1 <= it <= max_shelves

// Degrees a minute.
pub type Rate = Int where 1 <= it <= max_rate

pub data Model { name: Text, shelves: ShelfCount, has_steam: Bool, heats: Rate, cools: Rate }

// A place for a tray: a shelf of a round that's there, or of a new one that goes before the round
// that now has its number. Only a slot makes a round, so `new_round` says how that's to be loaded.
pub data Slot { round: Size, shelf: Size, new_round: Loading? = none }

// The place that's offered before a round, or after the last.
pub fn Slot.gap(round: Size) -> Slot { Slot { round, shelf: 0, new_round: :together } }

pub fn Slot.is_new_round(self) -> Bool { @new_round is not none }

pub type Oven { pub readonly model: Model, pub readonly rounds: List<Round> }
  claim every round in @rounds {
    every shelved in round.load {
      shelved.shelf < @model.shelves and (@model.has_steam or shelved.tray.needs.steam != :needed)
    }
  }

pub Oven is Json

pub fn Oven.new(take model: Model) -> Oven { Oven { model, rounds: [] } }

pub spec fn Oven.copies(self, tray: Tray) -> Int { @rounds.sum(round => round.copies(tray)) }

// What's in each round.
pub spec fn Oven.loads(self) -> [[Shelved]] { @rounds.map(round => round.load[..]) }

// How each round is loaded.
pub spec fn Oven.loadings(self) -> [Loading] { @rounds.map(round => round.loading) }

// The rounds with one more tray, in this slot.
pub spec fn with_tray(loads: [[Shelved]], tray: Tray, slot: Slot) -> [[Shelved]] {
  shelved = Shelved { shelf: slot.shelf, tray }
  if slot.round > loads.size { return loads }
  if slot.is_new_round() or slot.round == loads.size {
    return loads[..slot.round] + [[shelved]] + loads[slot.round..]
  }

  loads.with_item_at(slot.round, loads[slot.round] + [shelved])
}

pub fn Oven.trays(self) -> List<Tray> {
  claim every tray: Tray { result.count(other => other == tray) == @copies(tray) }

  @rounds.flat_map(round => round.load.map(shelved => shelved.tray))
}

// Whether the rules allow this, put as plainly as possible. `put` is proved to agree.
pub spec fn Oven.allows(self, tray: Tray, slot: Slot) -> Bool {
  fits = slot.shelf < @model.shelves and (@model.has_steam or tray.needs.steam != :needed)
  if slot.is_new_round() { return fits and slot.round <= @rounds.size }
  fits and slot.round < @rounds.size and every other in @rounds[slot.round].load {
    other.shelf != slot.shelf and tray.can_share_with(other.tray)
  }
}

pub fn Oven.put(edit self, tray: Tray, slot: Slot) {
  claim succeeds == (old self).allows(tray, slot)
  claim if fails { identical(self, old self) }
  claim if succeeds {
    @model == old @model and @loads() == with_tray((old self).loads(), tray, slot)
  }

  claim if succeeds {
    @rounds[slot.round].load.has(Shelved { shelf: slot.shelf, tray })
  }

  claim if succeeds {
    every other: Tray {
      @copies(other) == (old self).copies(other) + Int(other == tray)
    }
  }

  spec was = (old self).loadings()
  claim if succeeds {
    @loadings()
      == if slot.new_round is some(loading) {
        was[..slot.round] + [loading] + was[slot.round..]
      } else {
        was
      }
  }

  if slot.shelf >= @model.shelves { fail Refusal.no_such_place }
  if tray.needs.steam == :needed and not @model.has_steam { fail Refusal.oven_has_no_steam }

  shelved = Shelved { shelf: slot.shelf, tray }
  if slot.new_round is some(loading) {
    if slot.round > @rounds.size { fail Refusal.no_such_place }
    @rounds.insert(slot.round, Round.of(shelved, loading))
  } else {
    if slot.round >= @rounds.size { fail Refusal.no_such_place }
    @rounds[slot.round].add(shelved)
  }
}

// A round goes with its last tray.
pub fn Oven.take_out(edit self, round: Size, position: Size) -> Tray {
  require round < @rounds.size and position < @rounds[round].load.size
  claim result == (old self).rounds[round].load[position].tray
  claim @model == old @model
  claim @loads()
    == if (old self).rounds[round].load.size == 1 {
      (old self).loads().without(round)
    } else {
      (old self).loads().with_item_at(round, (old self).rounds[round].load.without(position))
    }

  claim every other: Tray {
    @copies(other) == (old self).copies(other) - Int(other == result)
  }

  spec was = (old self).loadings()
  claim @loadings()
    == if (old self).rounds[round].load.size == 1 { was.without(round) } else { was }

  if @rounds[round].load.size > 1 { return @rounds[round].remove(position).tray }
  @rounds.remove(round).load[0].tray
}

pub fn Oven.set_loading(edit self, round: Size, loading: Loading) {
  claim every tray: Tray { @copies(tray) == (old self).copies(tray) }

  if round < @rounds.size { @rounds[round].loading = loading }
}

spec fn has_if_free(slots: [Slot], round: Round, number: Int, shelf: Int) -> Bool {
  round.load.any(shelved => shelved.shelf == shelf)
    or slots.any(slot => slot.round == number and slot.shelf == shelf and not slot.is_new_round())
}

spec fn has_free_shelves(slots: [Slot], rounds: [Round], shelves: Int) -> Bool {
  every number, round in rounds {
    every shelf in 0..shelves { has_if_free(slots, round, number, shelf) }
  }
}

// Every shelf that has nothing on it, and then a new round in each gap.
pub fn Oven.free_slots(self) -> List<Slot> {
  // So a drag, the automatic placing and the remedies are offered every place that the rules allow.
  claim every tray: Tray, slot: Slot {
    is_offered = slot.new_round is none or (slot.shelf == 0 and slot.new_round == :together)
    if @allows(tray, slot) and is_offered { result.has(slot) }
  }

  var slots = List<Slot>()
  for number, round in @rounds {
    for shelf in 0..@model.shelves {
      invariant has_free_shelves(slots, @rounds[..number], @model.shelves)

      // This round is done as far down as this shelf.
      invariant every above in 0..shelf { has_if_free(slots, round, number, above) }

      if round.on_shelf(shelf) is none { slots.push(Slot { round: number, shelf }) }
    }
  }

  for number in 0..@rounds.size + 1 {
    invariant every gap in 0..number { slots.has(Slot.gap(gap)) }

    slots.push(Slot.gap(number))
  }

  slots
}

// Changes the model, and returns the trays that no longer fit. The others stay where they were.
pub fn Oven.refit(edit self, model: Model) -> List<Tray> {
  claim @model == model
  claim every tray: Tray {
    @copies(tray) + result.count(other => other == tray) == (old self).copies(tray)
  }

  var refitted = Oven(model), evicted = List<Tray>()
  for done, round in @rounds {
    invariant every tray: Tray {
      refitted.copies(tray) + evicted.count(other => other == tray)
        == @rounds[..done].sum(it => it.copies(tray))
    }

    number = refitted.rounds.size
    for position, shelved in round.load {
      invariant every tray: Tray {
        refitted.copies(tray) + evicted.count(other => other == tray)
          == @rounds[..done].sum(it => it.copies(tray))
            + round.load[..position].count(it => it.tray == tray)
      }

      // The first tray that fits makes the round again.
      new_round: Loading? = if refitted.rounds.size == number { round.loading } else { none }
      slot = Slot { round: number, shelf: shelved.shelf, new_round }
      refitted.put(shelved.tray, slot) catch _ { evicted.push(shelved.tray) }
    }
  }

  self = refitted
  evicted
}
