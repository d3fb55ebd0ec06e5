import test_tabs { BrowserTab, css, open_tab }
import ./example
import ./page_helpers { choose, in_round, on_bench, pick_up, saved_plan, warning_texts }

with test_tabs

fn open_setup() -> BrowserTab {
  tab = open_tab("/")
  choose(tab, "Lesson and ovens")
  tab
}

test "an oven that cools faster is ready sooner" {
  tab = open_setup()
  tab.type(css("#cools-0"), "10")
  tab.click("Save")
  expect tab.texts(css("[aria-label=Deck] .when")) == ["10:35–11:13", "11:17–11:35"]
  expect warning_texts(tab).size == 1
}

test "shorter hours bring warnings at both ends" {
  tab = open_setup()
  tab.type("Starts", "08:01")
  tab.type("Ends", "11:40")
  tab.click("Save")
  expect tab.is_visible("Elif’s croissants would come out at 11:45, and the lesson ends at 11:40.")
  expect tab.is_visible(
    "Chloé’s country loaf would have to be begun at 08:00, and the lesson starts at 08:01."
  )
}

test "removing, shrinking and adding ovens at once changes the right ones" {
  tab = open_setup()
  tab.type(css("#shelves-2"), "1")
  tab.click("Remove oven 2")
  tab.click("Add an oven")
  tab.type(css("#name-3"), "Rack")
  tab.click("Save")
  expect tab.texts(css(".oven h2")) == ["Deck", "Convection", "Rack"]
  expect in_round(tab, "Convection", 1) == ["Jun"] and in_round(tab, "Rack", 1).is_empty()
  expect tab.is_visible("6 trays went back to the bench.") and on_bench(tab).size == 9
}

test "each field of an oven is saved as that figure, and the other ovens are left alone" {
  tab = open_setup()
  for (field, typed) in [("name", "Rack"), ("shelves", "8"), ("heats", "7"), ("cools", "5")] {
    tab.type(css("#{field}-1"), typed)
  }

  tab.click(css("[aria-label='Oven 2'] [role=switch]"))
  tab.click("Save")
  (before, after) = (example.class().ovens, saved_plan(tab).ovens)
  expect after[1].model == Model { name: "Rack", shelves: 8, has_steam: false, heats: 7, cools: 5 }
  expect after[1].rounds == before[1].rounds and after[0] == before[0] and after[2] == before[2]
}

test "a mistake is explained, and nothing is saved" {
  (field, typed, message) = each(
    ("#closes", "08:00", "The lesson has to end after it starts."),
    ("#name-1", " deck", "Two ovens are called “deck”."),
    ("#heats-2", "0", "The heating rate has to be from 1 to 60."),
  )
  tab = open_setup()
  tab.type(css(field), typed)
  tab.click("Save")
  expect tab.is_visible(message) and tab.is_focused(css(field))
  tab.click("Cancel")
  expect tab.is_disabled("Undo")
}

test "a form that's open while another tab removes an oven doesn't refit the wrong one" {
  (slow, quick) = (open_setup(), open_setup())
  quick.click("Remove oven 1")
  quick.click("Save")
  slow.click("Save")
  expect slow.texts(css(".oven h2")) == ["Combi", "Convection"]
  expect in_round(slow, "Combi", 1) == ["Farid", "Greta"]
}

test "a form that's left open doesn't take away a shelf that another tab has added and filled" {
  (slow, quick) = (open_setup(), open_setup())
  quick.type(css("#shelves-0"), "4")
  quick.click("Save")
  pick_up(quick, "Priya")
  quick.click("Deck, round 1, shelf 4")
  slow.type("Class", "Monday breads")
  slow.click("Save")
  expect in_round(quick, "Deck", 1) == ["Amara", "Bruno", "Chloé", "Priya"]
}

type Edit = title | opens | closes | name | shelves | heats | cools | steam | add_oven | remove_oven

fn make(tab: BrowserTab, change: Edit) {
  match change {
    :title => tab.type("Class", "Monday breads")
    :opens => tab.type("Starts", "07:30")
    :closes => tab.type("Ends", "13:00")
    :name => tab.type(css("#name-1"), "Rack")
    :shelves | :heats | :cools => tab.type(css("#{change.name}-1"), "1")
    :steam => tab.click(css("[aria-label='Oven 2'] [role=switch]"))
    :add_oven => {
      tab.click("Add an oven")
      tab.type(css("#name-3"), "Rack")
    }
    :remove_oven => tab.click("Remove oven 1")
  }
}

test "whatever setting another tab changes, neither that nor what's typed here is lost" {
  set_time_limit(120s)
  (slow, quick) = (open_setup(), open_setup())
  slow.type(css("#cools-2"), "9")
  make(quick, each(Edit.all))
  quick.click("Save")
  theirs = saved_plan(quick)
  expect theirs != example.class()

  slow.click("Save")
  expect saved_plan(slow) == theirs
  expect slow.value(css("#cools-2")) == "9"
  expect slow.has_text(css(".setup [role=alert]"), "Another tab has changed")

  slow.click("Cancel")
  choose(slow, "Lesson and ovens")
  slow.click("Save")
  expect saved_plan(slow) == theirs and slow.count(css(".setup")) == 0
}

test "the form is still saved if another tab has only moved a tray" {
  (slow, quick) = (open_setup(), open_tab("/"))
  slow.type(css("#cools-2"), "9")
  pick_up(quick, "Oskar")
  quick.click("Combi, round 2, shelf 3")
  slow.click("Save")
  expect saved_plan(slow).ovens[2].model.cools == 9
  expect in_round(slow, "Combi", 2) == ["Hana", "Ivo", "Oskar"]
}
