// The timetable from each tray's point of view.
import ./kitchen { Kitchen }
import ./timetable { Bake }

pub data Booking { oven: Text, round: Size, celsius: Int, has_steam: Bool, bake: Bake }

// The booking of each tray that's in an oven, by the tray's id.
pub fn by_tray(kitchen: Kitchen) -> Map<Int, Booking> {
  var all = Map<Int, Booking>()
  for oven in kitchen.ovens {
    for round, firing in timetable.firings(oven, kitchen.lesson.opens) {
      (celsius, has_steam) = (firing.celsius, firing.has_steam)
      for bake in firing.bakes {
        all[bake.tray.id] = Booking { oven: oven.model.name, round, celsius, has_steam, bake }
      }
    }
  }

  all
}

pub fn Booking.place(self) -> Text { "{@oven}, round {@round + 1}, shelf {@bake.shelf + 1}" }
