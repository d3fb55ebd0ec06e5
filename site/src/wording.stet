// The page's sentences about a plan. A pastry's name may be singular or plural, so no verb here has
// to agree with one.
import ./rules/clock
import ./rules/kitchen { Lesson }
import ./rules/timetable { Firing }
import ./rules/tray { Needs }
import ./rules/warnings { Warning, closed_until, opening_time }

pub fn range(coolest: Int, hottest: Int) -> Text {
  if coolest == hottest { "{coolest}°" } else { "{coolest}–{hottest}°" }
}

pub fn needs(wanted: Needs) -> Text {
  steam = match wanted.steam {
    :needed => " · steam"
    :dry => " · dry"
    :either => ""
  }

  "{range(wanted.coolest, wanted.hottest)}{steam} · {clock.length(wanted.minutes)}"
}

pub fn changeover(firing: Firing, is_first: Bool) -> Text {
  change = firing.changeover
  length = clock.length(change.ends - change.starts)
  venting = if change.vents { " and vents" } else { "" }
  if is_first {
    "On at {clock.text(change.starts)}, heats for {length}"
  } else if firing.celsius > change.from_celsius {
    "Heats{venting} for {length}"
  } else if firing.celsius < change.from_celsius {
    "Cools{venting} for {length}"
  } else if change.vents {
    "Vents for {length}"
  } else {
    "Stays at {firing.celsius}°"
  }
}

pub table heading(about: Warning) -> Str {
  :door(_, _, _)     => "Door opened too soon"
  :left_too_long(_)  => "Dough left too long"
  :after_closing(_)  => "Runs past the lesson"
  :before_opening(_) => "Starts before the lesson"
}

pub fn warning(about: Warning, lesson: Lesson) -> Text {
  match about {
    :door(opener, opening, bake) => {
      errand = if opening == :loading { "put in" } else { "take out" }
      "The door opens at {clock.text(opening_time(opener, opening))} to {errand} {opener.tray.title()}, "
        + "but has to stay shut until {clock.text(closed_until(bake))} for {bake.tray.title()}."
    }
    :left_too_long(bake) => {
      late = clock.length(bake.goes_in - bake.tray.ready.until)
      "{bake.tray.title()} would go in at {clock.text(bake.goes_in)}, {late} after the dough’s "
        + "window ends at {clock.text(bake.tray.ready.until)}."
    }
    :after_closing(bake) => {
      "{bake.tray.title()} would come out at {clock.text(bake.comes_out)}, and the lesson ends at "
        + "{clock.text(lesson.closes)}."
    }
    :before_opening(tray) => {
      "{tray.title()} would have to be begun at {clock.text(tray.starts_at())}, and the lesson "
        + "starts at {clock.text(lesson.opens)}."
    }
  }
}
