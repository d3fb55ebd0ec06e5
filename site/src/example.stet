// The class that a first visit shows. It's most of the way planned, with two mistakes to mend.
import ./recipes { Recipe }
import ./rules/clock { Time, at }
import ./rules/kitchen { Kitchen, Lesson, Spot }
import ./rules/oven { Model, Slot }

const ovens: List<Model> = [
  Model { name: "Deck", shelves: 3, has_steam: true, heats: 6, cools: 3 },
  Model { name: "Combi", shelves: 3, has_steam: true, heats: 12, cools: 6 },
  Model { name: "Convection", shelves: 3, has_steam: false, heats: 8, cools: 4 },
]

data Entry { student: Text, recipe: Recipe, ready_at: Time }

fn entry(student: Str, recipe: Recipe, ready_at: Time) -> Entry {
  Entry { student, recipe, ready_at }
}

fn add_to_bench(edit plan: Kitchen, entry: Entry) -> ignorable Int {
  id = plan.unused_id()
  plan.save(entry.recipe.tray(id, entry.student, entry.ready_at))
  id
}

fn add_round(edit plan: Kitchen, oven: Size, entries: [Entry]) {
  round = plan.ovens[oven].rounds.size
  for shelf, entry in entries {
    spot = Spot { oven, slot: if shelf == 0 { Slot.gap(round) } else { Slot { round, shelf } } }
    id = add_to_bench(edit plan, entry)
    plan.place(id, spot) catch _ { panic("the example breaks a rule") }
  }
}

pub fn class() -> Kitchen {
  var plan =
    Kitchen(Lesson { title: "Friday pastry class", opens: at(8, 0), closes: at(12, 30) }, ovens)
  add_round(edit plan, 0, [
    entry("Amara", :baguettes, at(10, 20)),
    entry("Bruno", :baguettes, at(10, 25)),
    entry("Chloé", :loaf, at(10, 35)),
  ])
  add_round(edit plan, 0, [
    entry("Dev", :croissants, at(11, 5)), entry("Elif", :croissants, at(11, 15)),
  ])
  add_round(edit plan, 1, [
    entry("Farid", :eclairs, at(9, 30)), entry("Greta", :madeleines, at(9, 25)),
  ])
  add_round(edit plan, 1, [entry("Hana", :brioche, at(10, 40)), entry("Ivo", :swirls, at(10, 30))])
  add_round(edit plan, 2, [entry("Jun", :macarons, at(9, 20)), entry("Kofi", :macarons, at(9, 25))])
  add_round(edit plan, 2, [entry("Léa", :tart, at(10, 0)), entry("Mateo", :eclairs, at(9, 55))])
  add_to_bench(edit plan, entry("Noor", :souffles, at(11, 0)))
  add_to_bench(edit plan, entry("Oskar", :swirls, at(10, 35)))
  add_to_bench(edit plan, entry("Priya", :baguettes, at(11, 20)))
  plan
}
