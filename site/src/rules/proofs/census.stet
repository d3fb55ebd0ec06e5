// Shows that counting the trays and comparing their places come to the same.
part of census

// A tray is counted if it's somewhere, and counted twice only if it's in two places. These show
// that for a round, an oven and then all the ovens.
proof fn counts_in_round(round: Round, tray: Tray) {
  claim round.copies(tray) >= 0
  claim (round.copies(tray) > 0) == any shelved in round.load { shelved.tray == tray }
  claim (round.copies(tray) <= 1) == every p, one in round.load {
    every q, other in round.load {
      if one.tray == tray and other.tray == tray { p == q }
    }
  }
}

proof fn counts_in_oven(oven: Oven, tray: Tray) {
  claim oven.copies(tray) >= 0
  claim (oven.copies(tray) > 0) == any round in oven.rounds { round.copies(tray) > 0 }
  claim (oven.copies(tray) <= 1) == every r, one in oven.rounds {
    one.copies(tray) <= 1 and every s, other in oven.rounds {
      r == s or one.copies(tray) == 0 or other.copies(tray) == 0
    }
  }
}

proof fn counts_in_ovens(ovens: [Oven], tray: Tray) {
  total = ovens.sum(oven => oven.copies(tray))
  claim total >= 0
  claim (total > 0) == any oven in ovens { oven.copies(tray) > 0 }
  claim (total <= 1) == every a, one in ovens {
    one.copies(tray) <= 1
      and every b, other in ovens { a == b or one.copies(tray) == 0 or other.copies(tray) == 0 }
  }
}

proof fn counts_on_bench(bench: [Tray], tray: Tray) {
  total = bench.count(other => other == tray)
  claim (total > 0) == any other in bench { other == tray }
  claim (total <= 1) == every i, one in bench {
    every j, other in bench {
      if one == tray and other == tray { i == j }
    }
  }
}

proof fn counts_everywhere(ovens: [Oven], tray: Tray) {
  total = ovens.sum(oven => oven.copies(tray))
  claim total >= 0
  claim (total > 0) == any oven in ovens {
    any round in oven.rounds {
      any shelved in round.load { shelved.tray == tray }
    }
  }
}

proof fn once_in_ovens(ovens: [Oven], tray: Tray) {
  require differ_in_ovens(ovens)
  claim ovens.sum(oven => oven.copies(tray)) <= 1

  counts_in_ovens(ovens, tray)
  prove every oven in ovens { oven.copies(tray) <= 1 } by {
    counts_in_oven(oven, tray)
    prove every round in oven.rounds { round.copies(tray) <= 1 } by { counts_in_round(round, tray) }
  }
}

proof fn places_to_counts(ovens: [Oven], bench: [Tray]) {
  claim if differ_in_ovens(ovens) and differ_on_bench(ovens, bench) {
    counts_each_id_once(ovens, bench)
  }

  if differ_in_ovens(ovens) and differ_on_bench(ovens, bench) {
    prove every one: Tray { copies(ovens, bench, one) <= 1 } by {
      once_in_ovens(ovens, one)
      counts_on_bench(bench, one)
    }
  }
}

proof fn only_there(ovens: [Oven], bench: [Tray], a: Int, r: Int, p: Int) {
  require counts_each_id_once(ovens, bench)
  require 0 <= a < ovens.size
    and 0 <= r < ovens[a].rounds.size
    and 0 <= p < ovens[a].rounds[r].load.size

  tray = ovens[a].rounds[r].load[p].tray

  claim is_only_at(ovens, tray.id, a, r, p)
  claim every other in bench { other.id != tray.id }

  counts_in_ovens(ovens, tray)
  counts_in_oven(ovens[a], tray)
  counts_in_round(ovens[a].rounds[r], tray)
  prove every b, oven in ovens {
    every s, round in oven.rounds {
      every q, shelved in round.load {
        shelved.tray.id != tray.id or (b == a and s == r and q == p)
      }
    }
  } by {
    counts_in_oven(oven, tray)
  }
}

proof fn counts_to_places(ovens: [Oven], bench: [Tray]) {
  claim if counts_each_id_once(ovens, bench) {
    differ_in_ovens(ovens) and differ_on_bench(ovens, bench)
  }

  if counts_each_id_once(ovens, bench) {
    prove every a, oven in ovens {
      every r, round in oven.rounds {
        every p, shelved in round.load {
          is_only_at(ovens, shelved.tray.id, a, r, p)
            and every other in bench { other.id != shelved.tray.id }
        }
      }
    } by {
      only_there(ovens, bench, a, r, p)
    }
  }
}
