// One student's bake: what it needs from an oven, and how it's prepared.
import json { Json }
import ./clock { Time, minutes_a_day }

pub const min_celsius = 40
pub const max_celsius = 400

// This is long enough for a dough that spends a weekend in the fridge.
pub const max_minutes = 3 * minutes_a_day

pub type Celsius = Int where min_celsius <= it <= max_celsius
pub type Minutes = Int where 0 <= it <= max_minutes

pub table Steam | label: Str {
  needed        | "Needs steam"
  dry           | "Must stay dry"
  either        | "Doesn’t mind"
}

// Which drawing stands for a tray.
pub table Picture | label: Str {
  baguette        | "Baguette"
  loaf            | "Round loaf"
  croissant       | "Croissant"
  brioche         | "Brioche"
  swirl           | "Swirl"
  eclair          | "Éclair"
  macaron         | "Macaron"
  tart            | "Tart"
  souffle         | "Soufflé"
  madeleine       | "Madeleine"
}

// A waiting step leaves the student's hands free for another tray.
pub table StepKind | label: Str {
  hands_on         | "Hands-on"
  waiting          | "Waiting"
}

pub data Step { name: Text, minutes: Minutes, kind: StepKind = :hands_on }

pub Step is Json {
  version = 2
  fn upgrade(take old: StepV1) -> Step { Step.named(old.name, old.minutes) }
}

// A step as it was saved before steps had kinds.
data StepV1 { name: Text, minutes: Minutes }

pub StepV1 is Json

// A step of a recipe or of an older class, whose name says which kind it is.
pub fn Step.named(name: Str, minutes: Minutes) -> Step {
  waits = name is "First rise" | "Final proof" | "Proof" | "Chill" | "Cool" | "Let skins form"
  Step { name, minutes, kind: if waits { :waiting } else { :hands_on } }
}

// What a bake needs from an oven. The door has to stay shut for its first `closed_minutes`.
pub data Needs {
  coolest: Celsius,
  hottest: Celsius,
  steam: Steam,
  minutes: Minutes,
  closed_minutes: Minutes,
} where coolest <= hottest and 1 <= minutes and closed_minutes <= minutes

// The dough can go in at any time from `from` to `until`. After that it has been left too long.
pub data Window { from: Time, until: Time } where from <= until

pub data Tray {
  key id: Int,
  student: Text,
  pastry: Text,
  picture: Picture,
  needs: Needs,
  ready: Window,
  steps: List<Step>,
  // The page chooses when a free tray is ready. Any other is fixed, at a time that was typed.
  is_free: Bool = false,
  turn_halfway: Bool = false,
}

pub fn Needs.suits(self, celsius: Int) -> Bool { @coolest <= celsius <= @hottest }

pub fn Needs.overlaps(self, other: Needs) -> Bool {
  claim result == any celsius: Int { @suits(celsius) and other.suits(celsius) }

  lowest = max(@coolest, other.coolest)
  @suits(lowest) and other.suits(lowest)
}

pub table steam_agrees(one: Steam, other: Steam) -> Bool {
  :needed | :dry    => false
  :dry    | :needed => false
  _       | _       => true
}

pub fn Tray.can_share_with(self, other: Tray) -> Bool {
  // The claims about rounds, ovens and moves all rest on this, so here is the rule with no helpers.
  claim result
    == (@needs.coolest <= other.needs.hottest
      and other.needs.coolest <= @needs.hottest
      and (@needs.steam == other.needs.steam
        or @needs.steam == :either
        or other.needs.steam == :either))

  @needs.overlaps(other.needs) and steam_agrees(@needs.steam, other.needs.steam)
}

pub fn preparation_minutes(steps: [Step]) -> Int { steps.sum(step => Int(step.minutes)) }

// How many minutes the dough can wait, once it's ready.
pub fn Tray.keeps(self) -> Int { @ready.until - @ready.from }

// When the student has to begin, so that the last step ends as the dough is due to be ready.
pub fn Tray.starts_at(self) -> Int { @ready.from - preparation_minutes(@steps) }

pub fn Tray.title(self) -> Text { "{@student}’s {@pastry}" }
