# Oven Slots

Oven Slots plans a pastry class whose students share a few ovens. You enter each student's tray, and
put the trays into *rounds*, which are the trays that share an oven at one temperature. The page
picks each round's temperature, allows for heating and cooling, and warns you of anything that would
spoil a bake. It then prints a slip that tells each student when to start mixing, and a run sheet
that tells you what to do at the ovens.

It's a web page with no server, and it keeps the plan in your browser.

## Planning a class

Run this in the project's folder, and open http://127.0.0.1:8080. It needs Stet, and Node 22.15 or
later.

    stet run --watch

The page opens on an example class of sixteen, with three trays to place and two mistakes to mend.
These steps plan a class of three in its place.

1. **Start a class.** In the **⋯** menu, choose *New class*, and then *Start over*. The form that
   opens has the lesson's hours, 08:00–12:30, and the example's three ovens. Press *Save*.
2. **Enter the trays.** Press *Add a tray*, and choose the recipe for baguettes. It fills in the
   temperature range, baking time, steam, closed-door time, how long the dough can wait, and the
   steps of preparation, any of which you can change or type from nothing.
   - Type Amara as the student, and 10:15 for "Dough is ready at". Press *Save and add another*.
   - Type Bruno and 10:25, and press *Save and add another* again.
   - Choose éclairs, type Chloé, and clear the time so that the page chooses it. Press *Save*.
3. **Give them ovens.** The trays are now on the *bench*, where those with no oven wait. Press
   *Place them for me*, above the bench's cards. All three go in the Deck, with no warnings. To move
   one yourself, click it and then a free place, or drag it there.
4. **Check the plan.** *Trays* lists each tray's figures and place, and *Rehearse* plays the lesson
   through on a timeline.
5. **Print.** Open *Run sheet*, which begins by having you switch on the Deck at 08:11, and press
   *Print the run sheet*. Then open *Slips*, and press *Print the slips*. They give these times:

   | Student | Starts mixing | In    | Place                  | Oven             | Door shut until | Out   |
   |---------|---------------|-------|------------------------|------------------|-----------------|-------|
   | Amara   | 08:00         | 10:25 | Deck, round 2, shelf 1 | 240°C with steam | 10:35           | 10:47 |
   | Chloé   | 08:00         | 08:40 | Deck, round 1, shelf 1 | 190°C            | 09:05           | 09:12 |
   | Bruno   | 08:10         | 10:25 | Deck, round 2, shelf 2 | 240°C with steam | 10:35           | 10:47 |

**Print the slips again after any change.** Even placing more trays can move the times of those that
already had an oven, and the page doesn't say that it has.

The **⋯** menu also changes the hours and the ovens, plans every tray afresh, and downloads or opens
a class. Temperatures are in Celsius, and times are on a 24-hour clock.

## What is proved, and what is only tested

These are the page's rules. One that's *proved* holds for every plan, and one that's *only tested*
has been tried on examples or on generated classes.

The proofs cover the lists and figures that the screens are given, and they don't show that the page
can't fail with an error. So **all that the page draws or prints is only tested.** That includes
every sentence and time of day, that each control calls the right rule, and that the screens are
handed all the trays and show all the warnings.

### Sharing an oven

These are proved:

- Trays share an oven only when their temperature ranges overlap and their steam needs agree. A tray
  needs steam, must stay dry, or doesn't mind. A shelf holds one tray, and an oven's rounds never
  overlap in time.
- Every tray gets a temperature in its range, steam or none as it needs, and its own baking time.
- A tray never goes in before its dough is ready, or before the oven has had time to heat or cool at
  its stated, steady rates. A round with a tray that must stay dry goes in at least 5 minutes after
  that oven's last round with steam, even if a very short round comes in between.
- A tray waits for nothing else, except the oven's earlier rounds and, if its round is loaded *All
  in together*, the round's other doughs. In a round that's set to *Each when ready*, it doesn't wait
  for them.

These are only tested:

- A round's temperature is the middle of the shared range, moved to the nearest 5° if that suits,
  even when that makes dough late. The middle leaves room for an oven that runs hot or cold.
- An oven is at 20°C when the lesson starts, and venting takes no more than 5 minutes.

### Changing the plan

These are proved:

- A move is made whenever the rules for sharing allow it, if the oven has the shelf and any steam
  that the tray needs. The tray lands on the shelf and in the round that it was sent to, and the
  others keep their shelves and the order of their rounds. A move that's refused changes nothing.
- No tray is lost or doubled by a move, by automatic placing, or by emptying, changing or removing
  an oven. Moving a tray by hand, or changing the ovens or the hours, changes no ready time.
- Saving a tray that keeps its place, or moving it to another shelf of its round, changes how no
  round is loaded, even if it's the round's only tray.

These are only tested:

- A round also keeps its way of loading when a tray leaves it or its oven is changed, though the
  choice only shows for two trays or more. A new round starts as *All in together*, even if its tray
  has come from a round of its own.
- A tray that's edited, or whose oven is changed, keeps its place if it still fits, as a delayed one
  always does. Editing or benching a tray leaves the others in their places, and no change to the
  trays alters the lesson's hours or an oven's figures.
- Every place can be scrolled clear of the bar for the tray in hand, which cuts a name short after
  three lines.

### The door, and turning a tray

A tray's closed-door time is the first minutes of its bake. Each loading, turn and removal opens the
door, and a turn takes no time.

These are proved:

- The door never opens in a tray's closed-door time without the warning "Door opened too soon". The
  minute that the tray goes in doesn't count, and nor does the minute in which that time ends.
- A tray that has an oven and is ticked "Turn halfway" is turned just once, and no other tray is.
  The exceptions are a bake of 1 minute, and one whose door is shut throughout, like the recipes'
  soufflés, which aren't turned.
- The turn comes when half the baking time has passed, rounded down to the minute, or when the
  tray's own closed-door time ends, whichever is later. It's after the tray goes in and before it
  comes out, and the slip is given the same time as the run sheet. It isn't moved or dropped for
  another tray's closed-door time, and gets the warning.
- A slip's "door shut until" is the latest end of a closed-door time among its tray and those that
  went in before it or with it, so opening the door then disturbs none of them. It's left out just
  when it's no later than the loading. A tray that goes in later isn't counted, and may need the
  door shut for longer. The tray's own turn or removal may be planned before that time, and then has
  the warning.
- On the run sheet, every line after a loading's that opens that door before its "door shut until"
  has a caution, except loadings in the same minute. The proof takes the ovens to have different
  names, as the forms and an opened file require.

These are only tested:

- A loading's line on the run sheet gives the slip's "door shut until", and a slip has the turn
  between In and Out.
- The tick is off in a new tray's form and in the example. Choosing a recipe leaves it alone, and
  *Save and add another* keeps it. A tray that's shut in throughout keeps its tick, and its form says
  why it isn't turned.
- Forecasts, remedies and automatic placing count a turn's warning, and Rehearse marks it on the
  timeline.

### The other warnings, and their remedies

These are proved:

- There's a warning for every dough that goes in after its ready window, and for every tray that
  comes out after the lesson. A ready window is a time of day, and how long the dough can then wait.
- There's a warning for every tray with a step that's begun that day before the lesson. A step on an
  earlier day is taken to be meant, as when dough is mixed the evening before, and gets none.
- No student has hands-on steps of two trays at once without the warning "Two things at once", even
  on the bench or on an earlier day. It gives the first such minute and the two steps that are under
  way in it. A step may begin in the minute that another ends, one of 0 minutes overlaps nothing,
  and waiting steps, loadings and removals don't count.
- No warning of any kind is a false alarm. The all-clear is given just when there are no warnings
  and every tray has an oven.

These are only tested:

- A pair of trays gets only one "Two things at once", which names the earlier-added tray first. A
  turn takes no student's hands.
- A free place's *forecast* says what would come of putting the tray there, but leaves out "Two
  things at once". Nothing about forecasts or Rehearse is proved.
- The warnings and Rehearse say how many trays have no oven yet. That isn't a warning, and has no
  remedy. A toast never says that every tray has an oven while one hasn't.
- The first four warnings offer a *remedy*, if one of the changes below clears the warning without
  causing or worsening another. "Two things at once" is worsened by more minutes of overlap.
  - For late dough, the tray is delayed until the time that it would go in.
  - For a start before the lesson, the tray is delayed by just enough.
  - For two things at once, the tray that starts later, or on a tie the later-added, is delayed by
    the fewest minutes that clear the pair.
  - For late dough, a door that's opened too soon or a bake that runs past the lesson, a tray that
    the warning names is moved to any free shelf or new round, or its round is loaded the other way.
    Only the best of those is offered.

### Ready times, and automatic placing

A tray whose "Dough is ready at" is typed is *fixed*. One that's left blank is *free*, and *Place
them for me* or *Plan every tray afresh* chooses its start as it places it.

It's proved that automatic placing changes nothing that you entered for a tray. It only moves the
ready window of a free tray from the bench, which for *Plan every tray afresh* is any free tray. The
window keeps its length, leaves time for every step after the lesson's start, and ends by 23:59. A
tray that already had an oven may still go in at another time, or at another temperature in its
range.

These are only tested:

- Automatic placing places every tray that an oven can take, and leaves placed trays on their
  shelves. It aims for no warnings, and then for free trays coming out early, by the sum of their
  times. One Undo takes it all back.
- A free tray keeps its time if no start would do, or if no oven can take it. Otherwise, as far as
  the bounds above allow, its dough is ready in the minute that it goes in, unless that would give
  its student two things at once.
- A free tray's form opens with the time blank, and Trays marks it "chosen by the page". A remedy
  may delay either kind of tray, and leaves its kind alone.

### Slips and the run sheet

These are proved:

- Each student's start time includes every preparation step of each of their trays, and is no
  earlier than that needs. It's counted back from the beginning of the ready window, so it doesn't
  move when a tray changes oven.
- A student has one slip, with each of their trays once and nobody else's. It's given the plan's own
  oven, temperature and times for each tray.
- Every tray is on the run sheet in just one way: it's put in once and taken out once, or it's named
  once as having no oven.
- The run sheet has every loading, turn and removal in order of time, with a caution on just those
  that open the door too soon or put dough in late. If the ovens' names differ, an oven's loadings
  come after its turns and removals in the same minute.

These are only tested:

- One name, in any case, is one student. Names that differ in their inner spaces or their
  apostrophes, as O'Neil and O’Neil do, are different students.
- A step is hands-on, as a new one is, or waiting, which a slip marks "hands free". The recipes'
  waiting steps are First rise, Final proof, Proof, Chill, Cool and Let skins form.
- Within a minute, a round's turns come before its removals, with the lowest shelf number first. The
  run sheet's only other lines are for switching on, setting, venting and switching off.
- The trays with no oven are named above the jobs, in the bench's order, whichever oven the sheet is
  filtered to.

### Forms and saving

These are proved:

- A tray's form gives it the figures and the tick that were entered, and steps that add up to all
  the minutes typed for them. The tray is free just if its time was blank.
- A blank time is accepted only if the steps and the baking together fit in the lesson's length, and
  the dough is then ready by 23:59. The form starts that tray no earlier than the lesson.
- A tray's form replaces the tray that it showed and no other, and a new tray never replaces
  another. If another tab has changed the tray since, saving adds a new one.

These are only tested:

- The forms accept all that's valid and save it as it is, including each step's name, minutes, kind
  and place in the order, and an oven's figures. Text that isn't a number, such as "1h", is stopped
  by the browser.
- A new free tray starts with the lesson. An edited one keeps its start, or takes the lesson's if
  that's later.
- *Save and add another* says which tray it added, under the student's name. No toast shows while a
  form is open.
- A form says so if another tab changes what it shows. The ovens' form then overwrites nothing, and
  has to be opened again.
- The plan is saved at each change. The last 200 changes can be undone, until the page is reloaded
  or another tab changes the plan.
- A class from an earlier version of the page still opens. If it has no free times, step kinds or
  ticks, its times are fixed, its trays are unticked, and a step is waiting just if it has exactly
  the name of one of the recipes' waiting steps.

A saved or opened plan is **checked each time that it's read.** It's refused if a round breaks the
rules for sharing, a tray doesn't fit its oven, a figure is out of range, or two trays have one id.
A file is also refused if it has a blank name or two ovens of one name, but a plan that's already
saved in the browser isn't.

## Limits

- The recipes' figures are only typical.
- Automatic placing may miss a clean plan. If it finds none, it would much rather run past the lesson
  than give a student two things at once.
- No remedies are tried but those above, so another change may work where none is offered, such as
  a shorter delay, or moving a tray that the warning doesn't name.
- A warning with no remedy still counts among the first four.
- A remedy may name only the student, and not which of their trays it moves or delays.
- A toast that says that there are no warnings stays after an Undo that brings some back.
- Rehearse's oven windows don't show turns, so one may say to keep the door shut in the minute that
  the run sheet has a turn that's too soon.
- Trays doesn't show the "Turn halfway" tick, which is in the tray's form.
- Nothing flags a step that's typed far too long, such as 600 minutes for 60, if it only moves steps
  to the day before.
- Two students with one name are taken for one, so they share a slip and may be told of two things
  at once. Give them different names.
- A slip that's longer than a page goes on without its student's name.
- Escape or a reload discards a half-filled form, without asking.
- The notice that the browser couldn't save a change does show over an open form, until it's
  dismissed.
- A saved plan that can't be read gives way to the example class, with a notice that goes at the
  first change. It isn't offered back, so download a class that's worth keeping.
- A copy of the page from before free times can't open a class that's saved or downloaded now, and
  one from before turns opens it without its ticks.
- The page has been tried only in Chromium.

## Working on the code

The page is written in Stet, whose pages are experimental.

    stet test       # many of the page's tests need Chromium
    stet prove
    stet release    # writes the site to site/dist

The code is in site/src. The rules are in rules/, with the forms' and the run sheet's beside it in
draft.stet, setup.stet and run_sheet.stet, and none of those has vars or views. Spec functions and
slow models repeat the code on purpose, so keep them apart from what they check. The tests share the
helpers in rules/samples.tests and page_helpers.tests. crowd.tests reads each screen back for a class
of sixty trays, and readme.tests follows the steps above.

The page uses Stet's look, icons, dialogs, menus, tabs, toasts, tooltips, shortcuts, uploads,
extra/data_table, extra/undo and extra/sortable. It leaves these parts:

- It leaves extra/sortable's *board*, since shelves are fixed places that may stay empty or refuse a
  tray, and not a list to reorder. The ovens use its `dragging` helper, and the steps use its list.
- The run sheet's "No oven yet" isn't an extra/data_table, since it's a list of sentences that the
  table's filter mustn't touch.
- It leaves widgets/range_slider, since a recipe gives exact temperatures, which are quicker to type.
- It leaves widgets/combobox, since most students have one tray, so there's seldom a name to suggest.
