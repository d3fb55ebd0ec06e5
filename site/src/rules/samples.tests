// Short ways for tests to make trays and ovens.
import ./oven { Model, Oven, Slot }
import ./tray { Needs, Steam, Step, Tray, Window }

pub fn a_tray(
  id: Int,
  coolest: Int = 180,
  hottest: Int = 200,
  steam: Steam = :either,
  minutes: Int = 20,
  closed: Int = 0,
  ready: Int = 600,
  keeps: Int = 30,
) -> Tray {
  Tray {
    id,
    student: "Student {id}",
    pastry: "buns",
    picture: :brioche,
    needs: Needs { coolest, hottest, steam, minutes, closed_minutes: closed },
    ready: Window { from: ready, until: ready + keeps },
    steps: [Step { name: "Mix", minutes: 15 }, Step { name: "Prove", minutes: 45 }],
  }
}

pub const deck = Model { name: "Deck", shelves: 3, has_steam: true, heats: 10, cools: 4 }

// An oven with these rounds, each filled from the top shelf down.
pub fn an_oven(rounds: [List<Tray>]) -> Oven {
  var oven = Oven(deck)
  for round, trays in rounds {
    for shelf, tray in trays {
      oven.put(tray, Slot { round, shelf, is_new_round: shelf == 0 })
    }
  }

  oven
}

pub fn ids_by_round(oven: Oven) -> List<List<Int>> {
  oven.rounds.map(round => round.load.map(shelved => shelved.tray.id))
}
