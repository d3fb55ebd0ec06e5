// Short ways for tests to make trays, ovens and kitchens.
import ./kitchen { Kitchen, Lesson, Spot }
import ./oven { Model, Oven, Slot }
import ./tray { Needs, Steam, Step, Tray, Window }

pub fn a_tray(
  id: Int,
  coolest: Int = 180,
  hottest: Int = 200,
  steam: Steam = :either,
  minutes: Int = 20,
  closed: Int = 0,
  ready: Int = 600,
  keeps: Int = 30,
) -> Tray {
  Tray {
    id,
    student: "Student {id}",
    pastry: "buns",
    picture: :brioche,
    needs: Needs { coolest, hottest, steam, minutes, closed_minutes: closed },
    ready: Window { from: ready, until: ready + keeps },
    steps: [Step { name: "Mix", minutes: 15 }, Step { name: "Prove", minutes: 45 }],
  }
}

pub const deck = Model { name: "Deck", shelves: 3, has_steam: true, heats: 10, cools: 4 }

// An oven with these rounds, each filled from the top shelf down.
pub fn an_oven(rounds: [List<Tray>]) -> Oven {
  var oven = Oven(deck)
  for round, trays in rounds {
    for shelf, tray in trays {
      oven.put(tray, Slot { round, shelf, is_new_round: shelf == 0 })
    }
  }

  oven
}

pub fn ids_by_round(oven: Oven) -> List<List<Int>> {
  oven.rounds.map(round => round.load.map(shelved => shelved.tray.id))
}

// A kitchen that's open from 08:00 to 13:00. Its first oven has these rounds, and its second none.
pub fn a_kitchen(rounds: [List<Tray>], bench: [Tray] = []) -> Kitchen {
  lesson = Lesson { title: "Test", opens: 480, closes: 780 }
  var kitchen = Kitchen(lesson, [deck, Model { ..deck, name: "Spare" }])
  for round, trays in rounds {
    for shelf, tray in trays {
      kitchen.save(tray)
      kitchen.place(tray.id, Spot {
        oven: 0,
        slot: Slot { round, shelf, is_new_round: shelf == 0 },
      })
    }
  }

  for tray in bench { kitchen.save(tray) }
  kitchen
}
