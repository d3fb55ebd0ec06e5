# Oven Slots

A planner for a pastry class that shares a few ovens. It's a web page with no server, and it keeps
the plan in your browser. It's written in Stet, whose pages are experimental.

    stet run --watch    # serves it at http://127.0.0.1:8080 (needs Node 22.15 or later)
    stet test           # many of the page's tests need Chromium
    stet prove
    stet release        # writes the site to site/dist

## Using it

It opens on an example class of sixteen, with three trays to place and two mistakes to mend.

- **Add a tray** for each bake, from a recipe or from nothing: its temperature range, time, steam,
  closed-door time, ready window and preparation steps, and whether it's turned halfway.
  *Save and add another* says which tray it added, under the student's name. No toast shows while a
  form is open.
- **Plan.** Click or drag a tray, and every free place says what would come of putting it there. Or
  press *Place them for me*, above the bench's cards. The page picks each round's temperature, adds
  heating and cooling time, and lists warnings. Every place can be scrolled clear of the bar for the
  tray in hand, which cuts a name short after three lines.
- The first four warnings offer a **remedy**, if one of these changes clears the warning without
  causing or worsening another. No others are tried, so another change may work where none is
  offered, such as a shorter delay, or moving a tray that the warning doesn't name.
  - For late dough, delaying that tray until the time that it would go in. For a start before the
    lesson, or two things at once, delaying the tray by just enough.
  - For late dough, a door that's opened too soon or a bake that runs past the lesson, moving a tray
    that the warning names to any free shelf or new round, or changing how its round is loaded. Only
    the best of those is offered.
- **Trays** lists each tray's figures and place. It doesn't show the "Turn halfway" tick, which is in
  the tray's form. **Rehearse** plays the lesson through on a timeline.
- **Slips** tell each student when to start mixing, and the **Run sheet** tells the instructor what
  to do at the ovens. Both print. **Print the slips again after any change,** even placing more
  trays, since that can move the times of trays that already had an oven.
- While a tray is on the bench, there's no all-clear, and the warnings and Rehearse say how many
  trays have no oven yet. That isn't a warning, and has no remedy. The run sheet names them above
  its jobs, in the bench's order, whichever oven it's filtered to. A toast that says that every tray
  has an oven goes as soon as one hasn't.
- "Door shut until", on a slip and on a loading's line, is the latest end of a closed-door time among
  the trays that are in the oven once that one has gone in. It's left out if it's no later than the
  loading. A tray that goes in later isn't counted, so it may need the door shut for longer. On the
  run sheet, every later line that opens that door before then has a caution, except loadings in
  that same minute.
- The **⋯** menu has the lesson's hours and the ovens, a new class, and downloading or opening one.
  The last 200 changes can be undone, until the page is reloaded or another tab changes the plan.
- If another tab changes what an open form shows, the form says so and doesn't overwrite it. A
  tray's form then adds a new tray, and the ovens' form has to be opened again.

## Free and fixed times

- A tray whose "Dough is ready at" is typed is *fixed*. One that's left blank is *free*: its form
  opens blank, and Trays marks it "chosen by the page".
- A new free tray starts with the lesson. An edited one keeps its start, or takes the lesson's if
  that's later. A blank is refused if the steps and the baking together are longer than the lesson,
  or if the dough wouldn't then be ready by 23:59.
- *Place them for me* and *Plan every tray afresh* choose the start of each free tray that they
  place. They aim for no warnings, and then for free trays coming out early, by the sum of their
  times. One Undo takes it all back.
- A chosen start is never before the lesson, and the window keeps its length and ends by 23:59. If
  no start allows that, or no oven can take the tray, it keeps its time. Within those bounds, the
  dough is ready in the minute that it goes in, unless its waiting avoids a warning: that is,
  unless being ready just then would give its student two things at once.
- Moving a tray by hand, or changing the ovens or the hours, changes no ready time. A remedy may
  delay either kind of tray, and leaves its kind alone.

## One pair of hands

- A step is hands-on, as a new one is, or waiting, which a slip marks "hands free".
- Each pair of one student's trays whose hands-on steps overlap gets one warning, "Two things at
  once", on the bench and on an earlier day too. It gives the first such minute, and names the
  earlier-added tray first. A step may begin in the minute that another ends, one of 0 minutes
  overlaps nothing, and loading and removal don't count. A shelf's forecast leaves it out.
- Its remedy delays the tray that starts later, or on a tie the later-added, by the fewest minutes
  that clear the pair. No remedy may cause this warning, or worsen it by adding to the minutes that
  a pair overlaps.
- A class from before these settings opens with every time fixed. Its steps are waiting if they're
  named exactly First rise, Final proof, Proof, Chill, Cool or Let skins form, as in the recipes.

## Turning a tray

- "Turn halfway" starts unticked in a new tray's form, in the example and in older classes. Choosing
  a recipe leaves it alone, and *Save and add another* keeps it.
- A ticked tray is turned once half its baking time has passed, rounded down to the minute, or when
  its own closed-door time ends, whichever is later. A turn takes no time, and no student's hands.
- A bake of 1 minute has no turn, and nor has a tray on the bench, or one whose door is shut for its
  whole bake, like the recipes' soufflés. That one keeps its tick, and its form says why it isn't
  turned.
- The turn is on the slip, between In and Out, and on the run sheet. Within a minute, a round's turns
  come first, lowest shelf number first, then its removals, and then its loadings.
- **A turn opens the door,** as a loading or a removal does. So one that falls in another tray's
  closed-door time gets the warning "Door opened too soon" and a caution on the run sheet, and
  forecasts, remedies and automatic placing count it. The turn isn't moved or dropped.
- Rehearse marks a turn that's too soon on its timeline, and otherwise doesn't draw turns.

## The rules, and what's proved

The rules are in site/src/rules/, with the forms' and the run sheet's beside it in draft.stet,
setup.stet and run_sheet.stet. None of those has vars or views. These are proved for every plan:

1. **Trays share an oven only when their ranges overlap and their steam needs agree.** No round can
   hold two that don't, or two on one shelf, and an oven's rounds never overlap in time. A move is
   made whenever that allows it, if the oven has the shelf and any steam that the tray needs.
2. **Every tray gets what it asked for:** a temperature in its range, steam or none as it needs,
   and its own baking time. It never goes in before its dough is ready, or before the oven has had
   time to heat or cool at its stated rates. A round with a tray that must stay dry goes in at least
   5 minutes after that oven's last round with steam. A tray waits for nothing else, except the
   oven's earlier rounds, and the other doughs if its round goes in together.
3. **No loading, turn or removal opens the door in a tray's closed-door time without a warning.**
   The minute that the tray goes in doesn't count, so another tray may be put in, turned or taken
   out in that minute with no warning. There's a warning too for every dough that goes in after its
   window, every tray that comes out after the lesson, and every tray with a step that's begun that
   day before the lesson. No warning is a false alarm. The run sheet has every loading, turn and
   removal in order of time, with a caution on just those that open the door too soon or put dough
   in late.
4. **Each student's start time includes every preparation step** of each of their trays, and is no
   earlier than that needs. A student has one slip, with each of their trays once and nobody else's.
   A slip is given the plan's own oven, temperature and times for each tray. A tray's form gives it
   the figures and the tick that were entered, and steps that add up to all the minutes typed for
   them. It's free just if its time was blank, and then the form starts it no earlier than the
   lesson.
5. **No tray is lost or doubled** by a move, by automatic placing, or by emptying, changing or
   removing an oven. A tray's form replaces the tray that it showed and no other, and not even that
   one if it has changed since. A new tray never replaces another. A moved tray lands on the shelf
   and in the round that it was sent to, the others keep their shelves and the order of their
   rounds, and a move that's refused changes nothing.
6. **Every tray is on the run sheet in just one way:** put in once and taken out once, or named once
   as having no oven. The warnings panel gives its all-clear just when there are no warnings and
   every tray has an oven.
7. **At a slip's "door shut until", the door can open without disturbing its tray, or any that went
   in before it or with it.** A tray that goes in later isn't counted. The time is no later than it
   has to be, and is left out just when none of those trays needs the door shut. The tray's own turn
   or removal may be planned before that time, and then has rule 3's warning. On the run sheet,
   every line after that loading's that puts in, turns or takes out a tray of that oven before that
   time has a caution, except loadings in the same minute. That's proved for a plan whose ovens have
   different names, as the forms and an opened file require.
8. **Automatic placing changes nothing that you entered for a tray.** It only moves the ready window
   of a free tray from the bench, which for *Plan every tray afresh* is any free tray. The window
   keeps its length, leaves time for every step after the lesson's start, and ends by 23:59. A tray
   that already had an oven may still go in at another time, or at another temperature in its range.
9. **No student has hands-on steps of two trays at once without a warning,** wherever the trays are.
   Each such warning is about one student's trays, and gives their first overlapping minute and the
   two steps that are under way in it.
10. **No tray is turned in its own closed-door time.** A ticked tray that has an oven is turned just
    once, if it bakes for 2 minutes or more and isn't shut in for all of them, and no other tray is.
    The run sheet has that turn halfway, rounded down, or when the tray's closed-door time ends if
    that's later. It's after the tray goes in and before it comes out, and its slip is given the
    same time.
11. **Saving a tray that keeps its place, or moving it to another shelf of its round, changes how no
    round is loaded,** even if it's the round's only tray.

### Where the proofs stop

The proofs cover the lists and figures that the screens are given, and not how they're shown. Nor do
they show that the page can't fail with an error. These are only tested:

- **Everything the page draws or prints,** and that each control calls the right rule. That includes
  handing all the trays to the slips, showing all the warnings, every sentence, and writing minutes
  as a time of day. site/src/crowd.tests reads each screen back for a class of sixty trays, and
  site/src/in_reach.tests checks that no toast covers a form, nor the bar a place.
- **The rest of the run sheet:** its lines for switching on, setting, venting and switching off,
  that it has no other lines, the order of a minute's jobs apart from its loadings coming after its
  turns and removals, that a loading's line gives the slip's "door shut until", and the count and
  the order of the trays with no oven.
- **How good a plan automatic placing finds.** It can't break the rules above, but may leave
  warnings that a better plan would avoid. It's tested to place every tray that an oven can take,
  to leave placed trays on their shelves, to choose each free start that it can, and to keep no free
  dough waiting for nothing. Its toast never says that every tray has an oven while one hasn't.
- **Forecasts, remedies and Rehearse.**
- **The rest of the forms:** that they accept all that's valid and save it as it is, each step's own
  name, minutes, kind and place in the order, and the oven form's figures. A recipe and *Save and
  add another* keep the tick, and an edited free tray keeps its start. Text that isn't a number,
  such as "1h", is stopped by the browser.
- **What a change leaves alone.** An edited tray, or one whose oven is changed, keeps its place if
  it still fits, as a delayed one always does. A round keeps its way of loading when a tray leaves
  it or its oven is changed. Editing or benching a tray leaves the others in their places, and no
  change to the trays alters the lesson's hours or an oven's figures.
- **Students' hands:** which spellings of a name are one student, which of the recipes' steps are
  waiting, that a turn takes no hands, and that a pair of trays gets only one "Two things at once".
- That an oven starts at 20°C, and that venting takes no more than 5 minutes.
- Saving, reading older classes, two tabs, and undo.

**Checked at run time:** a saved or opened plan is refused as it's read if a round breaks rule 1, a
tray doesn't fit its oven, a figure is out of range, or two trays have one id. A file is also
refused if it has a blank name or two ovens of one name.

## Where the brief was silent

- A ready window is a time of day and how long the dough can then wait. A student's start is counted
  back from the beginning of the window, so it doesn't move when a tray changes oven.
- A tray needs steam, must stay dry, or doesn't mind. A round with a dry tray waits until 5
  minutes after the last one with steam, even if a very short round comes in between.
- Closed-door time is the first minutes of a bake. Trays that go in in the same minute don't disturb
  each other, and the door may open in the minute that the time ends.
- A round's trays go in together when the last is ready, unless it's set to *Each when ready*. It
  keeps that setting while it has one tray, though the choice only shows for two or more. A new round
  starts as *All in together*, even if its tray has come from a round of its own.
- A round's temperature is the middle of the shared range, moved to the nearest 5° if that suits,
  even when that makes dough late. The middle leaves room for an oven that runs hot or cold.
- Ovens are cold, at 20°C, when the lesson starts, and heat and cool at steady rates.
- A step that's begun before the lesson gets a warning. One that's begun on an earlier day is taken
  to be meant, as when dough is mixed the evening before, and gets none.
- One name, in any case, is one student with one slip, so two students need different names. Names
  that differ in their inner spaces or their apostrophes are different students, as O'Neil and O’Neil
  are, so each gets a slip, and their steps aren't checked against each other.
- A file with a blank name or two ovens of one name is refused, but a plan that's already saved in
  the browser is still read.
- Temperatures are Celsius, times are on a 24-hour clock, and the recipes' figures are only typical.

## Limits

- Escape or a reload discards a half-filled form.
- The notice that the browser couldn't save a change does show over an open form, until it's
  dismissed.
- A saved plan that can't be read isn't offered back, so download a class that's worth keeping.
- Automatic placing may miss a clean plan. If it finds none, it would much rather run past the lesson
  than give a student two things at once.
- A class that's saved or downloaded now can't be opened by a copy of the page from before free times.
  One from before turns opens it without its ticks.
- The page is tried only in Chromium.

## Stet's parts

The page uses the look, icons, dialogs, menus, tabs, toasts, tooltips, shortcuts, uploads,
extra/data_table, extra/undo and extra/sortable. It leaves these:

- extra/sortable's *board*, since shelves are fixed places that may stay empty or refuse a tray, and
  not a list to reorder. The ovens use its `dragging` helper, and the steps use its list.
- extra/data_table for the run sheet's "No oven yet", which is a list of sentences that the table's
  filter mustn't touch.
- widgets/range_slider, since a recipe gives exact temperatures, which are quicker to type.
- widgets/combobox, since most students have one tray, so there's seldom a name to suggest.
