// What would happen if a tray were put somewhere, so that it can be shown before the move is made.
import ./bookings { Booking }
import ./kitchen { Kitchen, Lesson, Spot }
import ./round { Refusal }
import ./warnings { Warning }

// `troubles` has the warnings that would be about this tray, and any others that the move would
// bring on or make worse.
pub type Forecast = refused(Refusal) | allowed(booking: Booking, troubles: List<Warning>)

// Whether two warnings are about the same thing, though their times may differ. A tray's loading,
// its turn and its removal each open the door, so a warning of one doesn't stand for another.
pub fn are_alike(one: Warning, other: Warning) -> Bool {
  match (one, other) {
    (:door(_, opening, _), :door(_, other_opening, _)) if opening != other_opening => false
    (:door(..), :door(..))
        | (:left_too_long(_), :left_too_long(_))
        | (:after_closing(_), :after_closing(_))
        | (:before_opening(_), :before_opening(_))
        | (:two_at_once(_), :two_at_once(_)) => {
      one.trays().map(tray => tray.id) == other.trays().map(tray => tray.id)
    }
    else => false
  }
}

pub fn is_new_or_worse(warning: Warning, before: [Warning], lesson: Lesson) -> Bool {
  not before.any(
    earlier => are_alike(earlier, warning) and earlier.weight(lesson) >= warning.weight(lesson)
  )
}

pub fn of_move(plan: Kitchen, id: Int, spot: Spot) -> Forecast {
  var after = copy plan
  after.place(id, spot) catch refusal { return :refused(refusal) }

  before = warnings.in_ovens(plan)
  troubles = warnings.in_ovens(after)
    .filter(warning => warning.involves(id) or is_new_or_worse(warning, before, plan.lesson))
  booking = bookings.by_tray(after).get(id) else panic("the tray was just placed")
  :allowed(booking, troubles)
}
