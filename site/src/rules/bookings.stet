// The timetable from each tray's point of view.
import ./kitchen { Kitchen }
import ./oven { Oven }
import ./timetable { Bake, Firing }

pub data Booking {
  oven: Text,
  round: Size,
  celsius: Int,
  has_steam: Bool,
  bake: Bake,
  oven_shut_until: Int?,
}

spec fn has_bake(
  all: Map<Int, Booking>,
  oven: Oven,
  round: Int,
  firing: Firing,
  bake: Bake,
) -> Bool {
  all.get(bake.tray.id) is some(booking)
    and booking.oven == oven.model.name
    and booking.round == round
    and booking.celsius == firing.celsius
    and booking.has_steam == firing.has_steam
    and booking.bake == bake
    and booking.oven_shut_until == firing.oven_shut_until(bake)
}

spec fn has_oven(all: Map<Int, Booking>, oven: Oven, firings: [Firing]) -> Bool {
  every round, firing in firings {
    every bake in firing.bakes { has_bake(all, oven, round, firing, bake) }
  }
}

spec fn has_ovens(all: Map<Int, Booking>, kitchen: Kitchen, count: Size) -> Bool {
  every number, oven in kitchen.ovens {
    number >= count or has_oven(all, oven, timetable.firings(oven, kitchen.lesson.opens))
  }
}

// No other bake has this one's id, so its booking replaces none.
proof fn has_own_id(kitchen: Kitchen, at_oven: Size, at_round: Size, at: Size) {
  require at_oven < kitchen.ovens.size

  rounds = kitchen.ovens[at_oven].rounds

  require at_round < rounds.size and at < rounds[at_round].load.size

  claim every number, oven in kitchen.ovens {
    every round, firing in timetable.firings(oven, kitchen.lesson.opens) {
      every position, bake in firing.bakes {
        (bake.tray.id == rounds[at_round].load[at].tray.id)
          == (number == at_oven and round == at_round and position == at)
      }
    }
  }
}

// The booking of each tray that's in an oven, by the tray's id.
pub fn by_tray(kitchen: Kitchen) -> Map<Int, Booking> {
  claim every oven in kitchen.ovens {
    has_oven(result, oven, timetable.firings(oven, kitchen.lesson.opens))
  }

  claim every tray in kitchen.bench { not result.has(tray.id) }

  var all = Map<Int, Booking>()
  for number, oven in kitchen.ovens {
    firings = timetable.firings(oven, kitchen.lesson.opens)
    for round, firing in firings {
      (celsius, has_steam) = (firing.celsius, firing.has_steam)
      for position, bake in firing.bakes {
        invariant has_ovens(all, kitchen, number) and has_oven(all, oven, firings[..round])
        invariant every earlier in firing.bakes[..position] {
          has_bake(all, oven, round, firing, earlier)
        }

        proof has_own_id(kitchen, number, round, position)
        oven_shut_until = firing.oven_shut_until(bake)
        all[bake.tray.id] = Booking {
          oven: oven.model.name,
          round,
          celsius,
          has_steam,
          bake,
          oven_shut_until,
        }
      }
    }
  }

  all
}

pub fn Booking.place(self) -> Text { "{@oven}, round {@round + 1}, shelf {@bake.shelf + 1}" }
