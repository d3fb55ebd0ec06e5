// The whole plan: the lesson, its ovens, and the bench of trays that have no oven yet.
import json { Json }
import ./census
import ./clock { Time }
import ./oven { Model, Oven, Slot, with_tray }
import ./round { Loading, Refusal, Shelved }
import ./tray { Tray }

part proofs/kitchen

pub data Lesson { title: Text, opens: Time, closes: Time } where opens < closes

pub data Spot { oven: Size, slot: Slot }

pub type Kitchen {
  pub lesson: Lesson,
  pub readonly ovens: List<Oven>,
  pub readonly bench: List<Tray>,
}
  // An id stands for one tray, in one place. Moves, bookings and warnings all find a tray by its
  // id.
  // allow(slow-guard): a class has a few dozen trays, and its warnings already compare every two.
  claim census.has_distinct_ids(@ovens, @bench)

pub Kitchen is Json { is_saved = true }

pub fn Kitchen.new(take lesson: Lesson, models: [Model]) -> Kitchen {
  Kitchen { lesson, ovens: models.map(model => Oven(model)), bench: [] }
}

pub spec fn Kitchen.copies(self, tray: Tray) -> Int { census.copies(@ovens, @bench, tray) }

// No tray has been lost, doubled or changed.
pub spec fn Kitchen.has_same_trays_as(self, before: Kitchen) -> Bool {
  every tray: Tray { @copies(tray) == before.copies(tray) }
}

// Each oven has as many rounds as it had, and each is loaded as it was.
pub spec fn Kitchen.is_loaded_as(self, before: Kitchen) -> Bool {
  @ovens.size == before.ovens.size
    and every number, oven in before.ovens { @ovens[number].loadings() == oven.loadings() }
}

pub fn Kitchen.trays(self) -> List<Tray> {
  claim every tray: Tray { result.count(other => other == tray) == @copies(tray) }

  @ovens.flat_map(oven => oven.trays()) + @bench
}

// The bench in the order that it's shown, with the first dough to be ready first.
pub fn Kitchen.waiting(self) -> List<Tray> { @bench.sorted_by(tray => (tray.ready.from, tray.id)) }

pub fn Kitchen.find(self, id: Int) -> Tray? {
  claim every tray: Tray { (result == tray) == (tray.id == id and @copies(tray) > 0) }

  @trays().first_where(tray => tray.id == id)
}

pub fn Kitchen.unused_id(self) -> Int {
  // So a new tray never takes the place of another.
  claim every tray: Tray {
    if @copies(tray) > 0 { tray.id != result }
  }

  // A saved plan can't be read unless its ids fit in a u32, so past that they start again from 0.
  ids = @trays().map(tray => tray.id)
  var id = (ids.max() else 0) + 1
  if u32.of(id) is none { id = 0 }
  while ids.has(id) { id += 1 }
  id
}

// A tray's oven, its round, and its position in that round's load.
fn Kitchen.address_of(self, id: Int) -> (Size, Size, Size)? {
  claim if result is some((oven, round, position)) {
    oven < @ovens.size
      and round < @ovens[oven].rounds.size
      and position < @ovens[oven].rounds[round].load.size
      and @ovens[oven].rounds[round].load[position].tray.id == id
  } else {
    every oven in @ovens {
      every round in oven.rounds {
        every shelved in round.load { shelved.tray.id != id }
      }
    }
  }

  for oven_number, oven in @ovens {
    for round_number, round in oven.rounds {
      if round.load.find_where(shelved => shelved.tray.id == id) is some(position) {
        return (oven_number, round_number, position)
      }
    }
  }

  none
}

// Where a tray is, as the spot to put it back in once it's been lifted. A round goes with its only
// tray, so that tray's spot is a new round, which is loaded as the old one was.
pub fn Kitchen.spot_of(self, id: Int) -> Spot? {
  (oven, round, position) = try @address_of(id)
  home = @ovens[oven].rounds[round]
  new_round: Loading? = if home.load.size == 1 { home.loading } else { none }
  Spot { oven, slot: Slot { round, shelf: home.load[position].shelf, new_round } }
}

spec fn without_tray(loads: [[Shelved]], id: Int) -> [[Shelved]] {
  loads.map(load => load.filter(shelved => shelved.tray.id != id))
}

spec fn in_use(loads: [[Shelved]]) -> [[Shelved]] { loads.filter(load => load.size > 0) }

// Takes a tray out of the plan, from wherever it is.
pub fn Kitchen.lift(edit self, id: Int) -> ignorable Tray? {
  claim if result is some(tray) { tray.id == id }
  claim every other: Tray {
    if other.id == id { @copies(other) == 0 }
  }

  claim every other: Tray {
    @copies(other) == (old self).copies(other) - Int(result == other)
  }

  claim @ovens.size == old @ovens.size
  claim every number, oven in old @ovens {
    @ovens[number].model == oven.model
      and @ovens[number].loads() == in_use(without_tray(oven.loads(), id))
  } by {
    leaves(old self, id, number)
  }

  claim every number, oven in old @ovens {
    @ovens[number].loadings()
      == if (old self).spot_of(id) is some(from)
          and from.oven == number
          and from.slot.is_new_round() {
            oven.loadings().without(from.slot.round)
          } else {
            oven.loadings()
          }
  }

  if @bench.find_where(tray => tray.id == id) is some(position) { return @bench.remove(position) }
  (oven, round, position) = try @address_of(id)
  @ovens[oven].take_out(round, position)
}

// Lifting a tray that's alone removes its round. This gives the spot that was meant, afterward.
fn Spot.after_lifting_from(self, from: Spot) -> Spot {
  if from.oven != @oven or not from.slot.is_new_round() or @slot.round < from.slot.round {
    return self
  }

  if @slot.round == from.slot.round {
    // A shelf of the tray's own round makes that round again, and the gap before it a fresh one.
    if @slot.is_new_round() { return self }
    return Spot { ..self, slot: Slot { ..from.slot, shelf: @slot.shelf } }
  }

  Spot { ..self, slot: Slot { ..@slot, round: @slot.round - 1 } }
}

// Whether the rules allow this move, put as plainly as possible. A tray is never in its own way.
spec fn Kitchen.allows(self, tray: Tray, spot: Spot) -> Bool {
  oven = @ovens.get(spot.oven) else return false
  slot = spot.slot
  fits = slot.shelf < oven.model.shelves and (oven.model.has_steam or tray.needs.steam != :needed)
  if slot.is_new_round() { return fits and slot.round <= oven.rounds.size }
  fits and slot.round < oven.rounds.size and every other in oven.rounds[slot.round].load {
    other.tray.id == tray.id or (other.shelf != slot.shelf and tray.can_share_with(other.tray))
  }
}

// The spot is a shelf of the round that this tray is in.
spec fn Kitchen.is_in_round_of(self, spot: Spot, id: Int) -> Bool {
  not spot.slot.is_new_round()
    and spot.oven < @ovens.size
    and spot.slot.round < @ovens[spot.oven].rounds.size
    and @ovens[spot.oven].rounds[spot.slot.round].load.any(shelved => shelved.tray.id == id)
}

// Moves a tray to a spot, which is numbered as the plan is before the move.
pub fn Kitchen.place(edit self, id: Int, spot: Spot) {
  claim if succeeds {
    any tray: Tray { tray.id == id and (old self).copies(tray) > 0 }
  }

  // Every move that the rules allow is made, and no other.
  claim every tray: Tray {
    if tray.id == id and (old self).copies(tray) > 0 { succeeds == (old self).allows(tray, spot) }
  }

  claim if fails { identical(self, old self) }
  claim every tray: Tray { @copies(tray) == (old self).copies(tray) }

  // The tray leaves its place and takes the one it was sent to, and any round that's left empty
  // goes. Nothing else moves.
  claim @ovens.size == old @ovens.size
  claim every tray: Tray {
    if succeeds and tray.id == id and (old self).copies(tray) > 0 {
      every number, oven in old @ovens {
        others = without_tray(oven.loads(), id)
        @ovens[number].loads()
          == in_use(if number == spot.oven { with_tray(others, tray, spot.slot) } else { others })
      }
    }
  }

  // A tray that only changes its shelf changes how no round is loaded.
  claim if (old self).is_in_round_of(spot, id) { @is_loaded_as(old self) }

  target = if @spot_of(id) is some(from) { spot.after_lifting_from(from) } else { spot }
  var moved = copy self
  tray = moved.lift(id) else fail Refusal.no_such_place
  if target.oven >= moved.ovens.size { fail Refusal.no_such_place }
  proof allowed_alike(self, moved.ovens[target.oven], tray, spot, target)
  moved.ovens[target.oven].put(tray, target.slot)
  prove moved.has_same_trays_as(self)
  prove census.has_distinct_ids(moved.ovens, moved.bench)
  proof lands(self, tray, spot, target)
  proof remade_alike(self, id, spot, target)
  self = moved
}

pub fn Kitchen.send_to_bench(edit self, id: Int) {
  claim every tray: Tray { @copies(tray) == (old self).copies(tray) }
  claim every tray: Tray {
    if tray.id == id and @copies(tray) > 0 { @bench.has(tray) }
  }

  if @lift(id) is some(tray) { @bench.push(tray) }
}

// Adds a tray, or replaces the one that has its id. If it no longer suits the place that it had, it
// goes to the bench, and the result says why.
pub fn Kitchen.save(edit self, tray: Tray) -> ignorable Refusal? {
  claim every other: Tray {
    @copies(other)
      == if other.id == tray.id { Int(other == tray) } else { (old self).copies(other) }
  }

  // Unless the tray loses its place, it changes how no round is loaded.
  claim if result is none { @is_loaded_as(old self) } else { @bench.has(tray) }

  home = @spot_of(tray.id) else {
    @lift(tray.id)
    @bench.push(tray)
    return none
  }

  @lift(tray.id)
  @ovens[home.oven].put(tray, home.slot) catch refusal {
    @bench.push(tray)
    return refusal
  }

  none
}

pub fn Kitchen.empty_ovens(edit self) {
  claim @has_same_trays_as(old self)

  @bench = @trays()
  @ovens = @ovens.map(oven => Oven(oven.model))
}

pub fn Kitchen.set_loading(edit self, oven: Size, round: Size, loading: Loading) {
  claim @has_same_trays_as(old self)

  if oven < @ovens.size { @ovens[oven].set_loading(round, loading) }
}

pub fn Kitchen.add_oven(edit self, take model: Model) {
  claim @has_same_trays_as(old self)

  @ovens.push(Oven(model))
}

// Trays that no longer fit go to the bench.
pub fn Kitchen.refit_oven(edit self, oven: Size, model: Model) {
  claim @has_same_trays_as(old self)

  if oven < @ovens.size { @bench.append(@ovens[oven].refit(model)) }
}

pub fn Kitchen.remove_oven(edit self, oven: Size) {
  claim @has_same_trays_as(old self)

  if oven < @ovens.size { @bench.append(@ovens.remove(oven).trays()) }
}
