// The page's sentences about a plan. A pastry's name may be singular or plural, so no verb here has
// to agree with one.
import ./rules/clock
import ./rules/forecast { Forecast }
import ./rules/kitchen { Kitchen, Lesson, Spot }
import ./rules/remedies { Remedy }
import ./rules/round { Refusal }
import ./rules/slips
import ./rules/timetable { Firing }
import ./rules/tray { Needs, Tray }
import ./rules/warnings { Warning }

pub fn range(coolest: Int, hottest: Int) -> Text {
  if coolest == hottest { "{coolest}°" } else { "{coolest}–{hottest}°" }
}

pub fn needs(wanted: Needs) -> Text {
  steam = match wanted.steam {
    :needed => " · steam"
    :dry => " · dry"
    :either => ""
  }

  "{range(wanted.coolest, wanted.hottest)}{steam} · {clock.length(wanted.minutes)}"
}

pub fn changeover(firing: Firing, is_first: Bool) -> Text {
  change = firing.changeover
  length = clock.length(change.ends - change.starts)
  venting = if change.vents { " and vents" } else { "" }
  if is_first {
    "On at {clock.text(change.starts)}, heats for {length}"
  } else if firing.celsius > change.from_celsius {
    "Heats{venting} for {length}"
  } else if firing.celsius < change.from_celsius {
    "Cools{venting} for {length}"
  } else if change.vents {
    "Vents for {length}"
  } else {
    "Stays at {firing.celsius}°"
  }
}

pub table heading(about: Warning) -> Str {
  :door(_, _, _)     => "Door opened too soon"
  :left_too_long(_)  => "Dough left too long"
  :after_closing(_)  => "Runs past the lesson"
  :before_opening(_) => "Starts before the lesson"
  :two_at_once(_)    => "Two things at once"
}

pub fn warning(about: Warning, lesson: Lesson) -> Text {
  match about {
    :door(opener, opening, bake) => {
      errand = match opening {
        :loading => "put in"
        :turn => "turn"
        :removal => "take out"
      }

      "The door opens at {clock.text(opener.opening_time(opening))} to {errand} {opener.tray.title()}, "
        + "but has to stay shut until {clock.text(bake.tray_shut_until())} for {bake.tray.title()}."
    }
    :left_too_long(bake) => {
      late = clock.length(bake.goes_in - bake.tray.ready.until)
      "{bake.tray.title()} would go in at {clock.text(bake.goes_in)}, {late} after the dough’s "
        + "window ends at {clock.text(bake.tray.ready.until)}."
    }
    :after_closing(bake) => {
      "{bake.tray.title()} would come out at {clock.text(bake.comes_out)}, and the lesson ends at "
        + "{clock.text(lesson.closes)}."
    }
    :before_opening(tray) => {
      needed = if slips.morning_step(tray) is some(timed) {
        "need “{timed.step.name}” begun at {clock.text(timed.starts)}"
      } else {
        "have to be begun at {clock.text(tray.starts_at())}"
      }

      "{tray.title()} would {needed}, and the lesson starts at {clock.text(lesson.opens)}."
    }
    :two_at_once(clash) => {
      (one, other) = (clash.one, clash.other)
      "At {clock.text(clash.at)} {one.student} would be doing both "
        + "“{one.steps[clash.one_step].name}” for {one.pastry} and "
        + "“{other.steps[clash.other_step].name}” for {other.pastry}."
    }
  }
}

pub fn spot(place: Spot, kitchen: Kitchen) -> Text {
  (oven, slot) = (kitchen.ovens[place.oven].model.name, place.slot)
  if slot.is_new_round() {
    "{oven}, new round {slot.round + 1}"
  } else {
    "{oven}, round {slot.round + 1}, shelf {slot.shelf + 1}"
  }
}

pub fn added(tray: Tray) -> Text { "Put {tray.title()} on the bench." }

pub fn refusal(reason: Refusal, tray: Tray) -> Text {
  match reason {
    :temperature(other) => {
      "No temperature suits both {tray.title()} ({range(tray.needs.coolest, tray.needs.hottest)}) "
        + "and {other.title()} ({range(other.needs.coolest, other.needs.hottest)})."
    }
    :steam(other) if other.needs.steam == :needed =>
      "The steam for {other.title()} would spoil {tray.title()}."
    :steam(other) => "The steam for {tray.title()} would spoil {other.title()}."
    :shelf_taken(other) => "That shelf is taken by {other.title()}."
    :oven_has_no_steam => "That oven can’t make the steam for {tray.title()}."
    :no_such_place => "That place is no longer in the plan."
  }
}

// A few words, to fit on a shelf.
pub fn forecast(outcome: Forecast, tray: Tray) -> Text {
  match outcome {
    :refused(:temperature(other)) if other.needs.coolest > tray.needs.hottest => "Too hot here"
    :refused(:temperature(_)) => "Too cool here"
    :refused(:steam(other)) if other.needs.steam == :needed => "This round has steam"
    :refused(:steam(_)) => "This round stays dry"
    :refused(:oven_has_no_steam) => "No steam in this oven"
    :refused(:shelf_taken(_) | :no_such_place) => "Not free"
    :allowed(booking, []) => "In at {clock.text(booking.bake.goes_in)}, {booking.celsius}°"
    :allowed(_, [only]) => trouble(only, tray)
    :allowed(_, [first, _]) => "{trouble(first, tray)}, +1 more"
    :allowed(_, troubles) => "{troubles.size} warnings"
  }
}

fn trouble(about: Warning, held: Tray) -> Text {
  match about {
    :door(_, _, bake) => "Door opens on {bake.tray.student}"
    :left_too_long(bake) => {
      late = clock.length(bake.goes_in - bake.tray.ready.until)
      if bake.tray.id == held.id { "{late} late" } else { "{bake.tray.student} {late} late" }
    }
    :after_closing(_) | :before_opening(_) | :two_at_once(_) => heading(about)
  }
}

pub fn remedy(offer: Remedy, about: Warning, kitchen: Kitchen) -> Text {
  match offer {
    :move(tray, place) => {
      target = if place.slot.is_new_round() {
        "a new round"
      } else {
        "round {place.slot.round + 1}"
      }

      "Move {tray.student} to {target} in {kitchen.ovens[place.oven].model.name}"
    }
    :start_later(tray, ready_at) => {
      // Two things at once are both one student's, so the name wouldn't say which is delayed.
      delayed = if about is :two_at_once(_) { tray.title() } else { tray.student }
      "Start {delayed} {clock.length(ready_at - tray.ready.from)} later"
    }
    :change_loading(_, _, :together) => "Load the round all together"
    :change_loading(_, _, :as_ready) => "Load each tray when it’s ready"
  }
}
