// Counts a plan's trays, and says what it means for each id to stand for one tray in one place.
import ./oven { Oven }
import ./round { Round }
import ./tray { Tray }

part proofs/census

pub spec fn copies(ovens: [Oven], bench: [Tray], tray: Tray) -> Int {
  claim result >= 0
  claim (result > 0)
    == (bench.has(tray) or any oven in ovens {
      any round in oven.rounds {
        any shelved in round.load { shelved.tray == tray }
      }
    })

  proof counts_everywhere(ovens, tray)

  bench.count(other => other == tray) + ovens.sum(oven => oven.copies(tray))
}

// The body goes place by place, so that a plan can be tested as it's read. The claim says the same
// by counting, which is how the proofs follow a move.
pub spec fn has_distinct_ids(ovens: [Oven], bench: [Tray]) -> Bool {
  opaque

  claim result == counts_each_id_once(ovens, bench)

  proof places_to_counts(ovens, bench)
  proof counts_to_places(ovens, bench)

  differ_in_ovens(ovens) and differ_on_bench(ovens, bench)
}

spec fn counts_each_id_once(ovens: [Oven], bench: [Tray]) -> Bool {
  every one: Tray {
    copies(ovens, bench, one) <= 1 and every other: Tray {
      if one.id == other.id and copies(ovens, bench, one) > 0 and copies(ovens, bench, other) > 0 {
        one == other
      }
    }
  }
}

spec fn differ_on_bench(ovens: [Oven], bench: [Tray]) -> Bool {
  every i, tray in bench {
    (every j, other in bench { i == j or other.id != tray.id }) and every oven in ovens {
      every round in oven.rounds {
        every other in round.load { other.tray.id != tray.id }
      }
    }
  }
}

spec fn differ_in_ovens(ovens: [Oven]) -> Bool {
  every a, oven in ovens {
    every r, round in oven.rounds {
      every p, shelved in round.load { is_only_at(ovens, shelved.tray.id, a, r, p) }
    }
  }
}

// No other oven, round or position in a round has a tray with this id.
spec fn is_only_at(ovens: [Oven], id: Int, at_oven: Int, at_round: Int, at: Int) -> Bool {
  every a, oven in ovens {
    every r, round in oven.rounds {
      every p, shelved in round.load {
        shelved.tray.id != id or (a == at_oven and r == at_round and p == at)
      }
    }
  }
}
