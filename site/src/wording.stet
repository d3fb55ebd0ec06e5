// The page's sentences about a plan. A pastry's name may be singular or plural, so no verb here has
// to agree with one.
import ./rules/clock
import ./rules/timetable { Firing }
import ./rules/tray { Needs }

pub fn range(coolest: Int, hottest: Int) -> Text {
  if coolest == hottest { "{coolest}°" } else { "{coolest}–{hottest}°" }
}

pub fn needs(wanted: Needs) -> Text {
  steam = match wanted.steam {
    :needed => " · steam"
    :dry => " · dry"
    :either => ""
  }

  "{range(wanted.coolest, wanted.hottest)}{steam} · {clock.length(wanted.minutes)}"
}

pub fn changeover(firing: Firing, is_first: Bool) -> Text {
  change = firing.changeover
  length = clock.length(change.ends - change.starts)
  venting = if change.vents { " and vents" } else { "" }
  if is_first {
    "On at {clock.text(change.starts)}, heats for {length}"
  } else if firing.celsius > change.from_celsius {
    "Heats{venting} for {length}"
  } else if firing.celsius < change.from_celsius {
    "Cools{venting} for {length}"
  } else if change.vents {
    "Vents for {length}"
  } else {
    "Stays at {firing.celsius}°"
  }
}
