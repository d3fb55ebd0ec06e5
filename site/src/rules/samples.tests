// Short ways for tests to make trays.
import ./tray { Needs, Steam, Step, Tray, Window }

pub fn a_tray(
  id: Int,
  coolest: Int = 180,
  hottest: Int = 200,
  steam: Steam = :either,
  minutes: Int = 20,
  closed: Int = 0,
  ready: Int = 600,
  keeps: Int = 30,
) -> Tray {
  Tray {
    id,
    student: "Student {id}",
    pastry: "buns",
    picture: :brioche,
    needs: Needs { coolest, hottest, steam, minutes, closed_minutes: closed },
    ready: Window { from: ready, until: ready + keeps },
    steps: [Step { name: "Mix", minutes: 15 }, Step { name: "Prove", minutes: 45 }],
  }
}
