// The recipe book that a new tray can start from. The figures are typical ones, for the instructor
// to correct.
import ./rules/clock { Time, minutes_a_day }
import ./rules/tray { Needs, Picture, Steam, Step, Tray, Window }

// `closed` is how long the door stays shut, and `keeps` is how long the dough can wait.
pub table Recipe | pastry: Str | picture: Picture | coolest: Int | hottest: Int | steam: Steam
    | minutes: Int | closed: Int | keeps: Int {
  baguettes  | "baguettes"       | :baguette  | 230 | 250 | :needed | 22 | 10 | 20
  loaf       | "country loaf"    | :loaf      | 225 | 245 | :needed | 38 | 20 | 25
  croissants | "croissants"      | :croissant | 190 | 205 | :either | 18 | 10 | 20
  brioche    | "brioche"         | :brioche   | 170 | 190 | :either | 28 | 10 | 25
  swirls     | "cinnamon swirls" | :swirl     | 180 | 195 | :either | 20 | 0  | 25
  eclairs    | "éclairs"         | :eclair    | 180 | 200 | :dry    | 32 | 25 | 30
  macarons   | "macarons"        | :macaron   | 145 | 155 | :dry    | 16 | 8  | 20
  tart       | "lemon tart"      | :tart      | 165 | 185 | :dry    | 25 | 0  | 60
  souffles   | "soufflés"        | :souffle   | 185 | 200 | :dry    | 14 | 14 | 5
  madeleines | "madeleines"      | :madeleine | 190 | 210 | :dry    | 11 | 6  | 40
}

table method(recipe: Recipe) -> List<(Text, Int)> {
  :baguettes  => [("Mix and knead", 20), ("First rise", 60), ("Shape", 15), ("Final proof", 40)]
  :loaf       => [("Mix and knead", 20), ("First rise", 80), ("Shape", 10), ("Final proof", 45)]
  :croissants => [("Mix", 15), ("Chill", 30), ("Laminate", 50), ("Shape", 15), ("Proof", 75)]
  :brioche    => [("Mix in the butter", 25), ("First rise", 60), ("Shape", 15), ("Proof", 50)]
  :swirls     => [("Mix and knead", 20), ("First rise", 50), ("Fill and roll", 15), ("Proof", 35)]
  :eclairs    => [("Cook the panade", 15), ("Beat in the eggs", 10), ("Pipe", 15)]
  :macarons   => [("Whip the meringue", 15), ("Fold", 15), ("Pipe", 10), ("Let skins form", 35)]
  :tart       => [("Mix the pastry", 15), ("Chill", 45), ("Line the tin", 15), ("Cook the curd", 15)]
  :souffles   => [("Cook the base", 20), ("Cool", 15), ("Whip and fold", 10)]
  :madeleines => [("Mix the batter", 15), ("Chill", 60), ("Fill the molds", 5)]
}

pub fn Recipe.steps(self) -> List<Step> {
  method(self).map(((name, minutes)) => Step.named(name, minutes))
}

pub fn Recipe.tray(self, id: Int, student: Str, ready_at: Time) -> Tray {
  Tray {
    id,
    student,
    pastry: @pastry,
    picture: @picture,
    needs: Needs {
      coolest: @coolest,
      hottest: @hottest,
      steam: @steam,
      minutes: @minutes,
      closed_minutes: @closed,
    },
    ready: Window { from: ready_at, until: min(ready_at + @keeps, minutes_a_day - 1) },
    steps: @steps(),
  }
}

test "every recipe makes a tray, even in the last minute of the day" {
  for recipe in Recipe.all {
    expect recipe.tray(1, "Ada", minutes_a_day - 1).starts_at() < minutes_a_day - 1
  }
}
