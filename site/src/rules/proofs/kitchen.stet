// Shows that lifting a tray, renumbering the spot and putting it down make the move that was meant.
part of kitchen

proof fn passed_over(oven: Oven, id: Int) {
  require every round in oven.rounds {
    every shelved in round.load { shelved.tray.id != id }
  }

  claim without_tray(oven.loads(), id) == oven.loads()
}

proof fn drops_one(load: [Shelved], id: Int, position: Int) {
  require 0 <= position < load.size
  require every p, shelved in load { (shelved.tray.id == id) == (p == position) }
  claim load.filter(shelved => shelved.tray.id != id) == load.without(position)
}

proof fn lifted_from(oven: Oven, id: Int, round: Int, position: Int) {
  require 0 <= round < oven.rounds.size and 0 <= position < oven.rounds[round].load.size
  require every r, it in oven.rounds {
    every p, shelved in it.load { (shelved.tray.id == id) == (r == round and p == position) }
  }

  claim without_tray(oven.loads(), id)
    == oven.loads().with_item_at(round, oven.rounds[round].load.without(position))

  drops_one(oven.rounds[round].load, id, position)
}

proof fn none_empty(loads: [[Shelved]]) {
  require every load in loads { load.size > 0 }
  claim in_use(loads) == loads
}

proof fn one_empty(loads: [[Shelved]], round: Int) {
  require 0 <= round < loads.size
  require every r, load in loads { (load.size == 0) == (r == round) }
  claim in_use(loads) == loads.without(round)
}

// Only the round that has the tray is changed by leaving it out, and only that one can be emptied.
proof fn leaves(kitchen: Kitchen, id: Int, number: Int) {
  require 0 <= number < kitchen.ovens.size

  oven = kitchen.ovens[number]
  others = without_tray(oven.loads(), id)

  claim if kitchen.address_of(id) is some((home, round, position)) and home == number {
    others == oven.loads().with_item_at(round, oven.rounds[round].load.without(position))
      and in_use(others)
        == if oven.rounds[round].load.size == 1 { oven.loads().without(round) } else { others }
  } else {
    others == oven.loads() and in_use(others) == others
  }

  if kitchen.address_of(id) is some((home, round, position)) and home == number {
    lifted_from(oven, id, round, position)
    if oven.rounds[round].load.size == 1 { one_empty(others, round) } else { none_empty(others) }
  } else {
    passed_over(oven, id)
  }
}

// With a gap where the tray's round was, the renumbered slot is the one that was meant.
proof fn skips_gap(others: [[Shelved]], gap: Size, tray: Tray, slot: Slot, target: Slot) {
  require gap < others.size and every r, load in others { (load.size == 0) == (r == gap) }
  require slot.round < others.size + Int(slot.is_new_round())
  require target.shelf == slot.shelf and target.round == slot.round - Int(slot.round > gap)
  require target.is_new_round() == (slot.is_new_round() or slot.round == gap)
  claim in_use(with_tray(others, tray, slot)) == with_tray(others.without(gap), tray, target)

  landed = with_tray(others, tray, slot)
  if slot.round == gap and not slot.is_new_round() {
    none_empty(landed)
  } else {
    one_empty(landed, gap + Int(slot.is_new_round() and slot.round <= gap))
  }
}

proof fn lands(kitchen: Kitchen, tray: Tray, spot: Spot, target: Spot) {
  require spot.oven < kitchen.ovens.size
  require spot.slot.round < kitchen.ovens[spot.oven].rounds.size + Int(spot.slot.is_new_round())
  require target
    == if kitchen.spot_of(tray.id) is some(from) { spot.after_lifting_from(from) } else { spot }

  others = without_tray(kitchen.ovens[spot.oven].loads(), tray.id)

  claim in_use(with_tray(others, tray, spot.slot)) == with_tray(in_use(others), tray, target.slot)

  leaves(kitchen, tray.id, spot.oven)
  if kitchen.spot_of(tray.id) is some(from)
      and from.oven == spot.oven
      and from.slot.is_new_round() {
    skips_gap(others, from.slot.round, tray, spot.slot, target.slot)
  } else {
    none_empty(with_tray(others, tray, spot.slot))
  }
}

// The rules allow the move just when the oven that the tray has left takes it.
proof fn allowed_alike(kitchen: Kitchen, lifted: Oven, tray: Tray, spot: Spot, target: Spot) {
  require spot.oven < kitchen.ovens.size
  require lifted.model == kitchen.ovens[spot.oven].model
  require lifted.loads() == in_use(without_tray(kitchen.ovens[spot.oven].loads(), tray.id))
  require target
    == if kitchen.spot_of(tray.id) is some(from) { spot.after_lifting_from(from) } else { spot }
  claim kitchen.allows(tray, spot) == lifted.allows(tray, target.slot)

  leaves(kitchen, tray.id, spot.oven)
  others = without_tray(kitchen.ovens[spot.oven].loads(), tray.id)
  if not target.slot.is_new_round() and target.slot.round < lifted.rounds.size {
    prove lifted.loads()[target.slot.round] == others[spot.slot.round]
  }
}

// A tray that's sent to its own round goes back where that was, and remakes it just if it had gone.
proof fn remade_alike(kitchen: Kitchen, id: Int, spot: Spot, target: Spot) {
  require target
    == if kitchen.spot_of(id) is some(from) { spot.after_lifting_from(from) } else { spot }
  claim if kitchen.is_in_round_of(spot, id) {
    (was, round) = (kitchen.ovens[spot.oven].loadings(), spot.slot.round)
    others = was.without(round)
    kitchen.spot_of(id) is some(from)
      and from.oven == spot.oven
      and from.slot.round == round
      and target.slot.round == round
      and target.slot.new_round == from.slot.new_round
      and if target.slot.new_round is some(loading) {
        others[..round] + [loading] + others[round..] == was
      }
  }
}
