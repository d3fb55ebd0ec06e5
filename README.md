# Oven Slots

A planner for a pastry class that shares a few ovens. It's a web page with no server, and it keeps
the plan in your browser. It's written in Stet, whose pages are experimental, and it has been tried
only in Chromium.

    stet run --watch    # serves it at http://127.0.0.1:8080 (needs Node 22.15 or later)
    stet test           # many of the page's tests need Chromium
    stet prove
    stet release        # writes the site to site/dist

## Using it

It opens on an example class of sixteen, with three trays to place and two mistakes to mend.

- **Add a tray** for each bake, from a recipe or from nothing: its temperature range, time, steam,
  closed-door time, ready window and preparation steps.
- **Plan.** Click or drag a tray, and every free place says what would come of putting it there. Or
  press *Place them for me*. The page picks each round's temperature, adds heating and cooling
  time, and lists warnings. The first four offer a remedy, if a single change would do.
- **Trays** lists all that you've entered, and **Rehearse** plays the lesson through on a timeline.
- **Slips** tell each student when to start mixing, and the **Run sheet** tells the instructor what
  to do at the ovens. Both print.
- The **⋯** menu has the lesson's hours and the ovens, a new class, and downloading or opening one.
  The last 200 changes can be undone, until the page is reloaded or another tab changes the plan.

## The rules, and what's proved

The rules are in site/src/rules/, which has no vars or views. These are proved for every plan:

1. **Trays share an oven only when their ranges overlap and their steam needs agree.** No round can
   hold two that don't, or two on one shelf, and an oven's rounds never overlap in time. An oven
   takes every tray that the rules allow.
2. **Every tray gets what it asked for:** a temperature in its range, steam or none as it needs,
   and its own baking time. It never goes in before its dough is ready, or before the oven has had
   time to heat or cool at its stated rates.
3. **No loading or removal opens the door in another tray's closed-door time without a warning,**
   and every dough that goes in after its window has one too.
4. **Each student's start time includes every preparation step** of each of their trays, and is no
   earlier than that needs. Every tray that's given to the slips is on one with its student's name.
5. **Moving a tray never loses or doubles it,** and a move that's refused changes nothing.

The rest is only tested. That's everything the page draws, including that it shows those warnings
and times, and gathering the trays and oven times that go on the slips. It's also that a moved tray
lands where it was sent, that editing a tray or an oven loses none, that no tray waits longer than
it has to, venting, the warnings about the lesson's hours, forecasts, remedies, the forms, saving
and undo. A saved or opened plan is checked against rule 1 as it's read. Automatic placing can't
break these rules, but it's a heuristic, and may leave warnings that a better plan would avoid.

## Where the brief was silent

- A ready window is a time of day and how long the dough can then wait. A student's start is counted
  back from the beginning of the window, so it doesn't move when a tray changes oven.
- A tray needs steam, must stay dry, or doesn't mind. A dry round gets at least 5 minutes to vent
  after one with steam.
- Closed-door time is the first minutes of a bake. Trays that go in in the same minute don't disturb
  each other, and the door may open in the minute that the time ends.
- A round's trays go in together when the last is ready, unless it's set to *Each when ready*.
- A round's temperature is the middle of the shared range, moved to the nearest 5° if that suits.
- Ovens are cold, at 20°C, when the lesson starts, and heat and cool at steady rates.
- A start before the lesson gets a warning, unless it's on an earlier day, as for overnight dough.
- Trays with one student's name, in any case, share a slip, so two students need different names.
  Nothing checks that a student has a free hand for two trays at once.
- Temperatures are Celsius, times are on a 24-hour clock, and the recipes' figures are only typical.

## Stet's parts

The page uses the look, icons, dialogs, menus, tabs, toasts, tooltips, shortcuts, uploads,
extra/data_table, extra/undo and extra/sortable. It leaves these:

- extra/sortable's *board*, since shelves are fixed places that may stay empty or refuse a tray, and
  not a list to reorder. The ovens use its `dragging` helper, and the steps use its list.
- widgets/range_slider, since a recipe gives exact temperatures, which are quicker to type.
- widgets/combobox, since most students have one tray, so there's seldom a name to suggest.
