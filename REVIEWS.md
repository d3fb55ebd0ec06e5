# Reviews

## 2027-01-09, of 754cd1c

Two small bugs. Nothing that was tried broke the spec's three rules or the ticket's, or lost a tray.

**Tried,** in the built page in Chromium unless it says otherwise:

- 600 generated classes, with free, fixed and ticked trays, placed automatically. Their loadings,
  turns, removals, door cautions and counts of each warning all matched a separate model.
- Through the rules alone: 400 classes for needless waits, and 1,500 for missed remedies.
- Odd numbers and a half-typed time, double clicks, Ctrl+Z in a form, two tabs, full storage, files
  that were cut short or broke a rule, undoing an opened or a new class, and printing in dark mode.
- Placing 96 free trays, half of them ticked, which took under a second.

The cases below use the example's ovens, hours and recipes, and fixed times.

### Bugs

1. **Saving the form of a round's only tray loses *Each when ready*.**
   - Input: put Amara's cinnamon swirls (10:00) and Bruno's (10:30) in one round of the Deck, and
     set it to *Each when ready*. Send Bruno's back to the bench. Open Amara's form, and press
     *Save* with nothing changed. Put Bruno's back on shelf 2.
   - Right: Amara's goes in at 10:00 and there are no warnings, as happens without the *Save*.
     README.md says that when a tray is edited, "a round keeps its way of loading".
   - Seen: the round is *All in together*, and Amara's goes in at 10:30, with "Dough left too long".
     Nothing says that the setting has changed.
2. **A warning offers no remedy, though one move would clear it.**
   - Input: the Deck's first round has Jun's macarons (12:00). Its second has Léa's lemon tart
     (11:40) and Mateo's éclairs (11:55). The other ovens are empty.
   - Right: Léa's "Runs past the lesson" offers a remedy. Moving Jun to a new round in the Combi
     gives the all-clear, and README.md says that the first four warnings "offer a remedy, if a
     single change would do".
   - Seen: hers is the first of two warnings, and offers nothing.

### For the owner to decide

Each was seen, and may be as you want it.

- **The door can open just after a delicate tray goes in, with an all-clear.** In a round set to
  *Each when ready*, with Amara's swirls (10:00) and Noor's soufflés (10:20), the run sheet has
  "10:20 Put Noor’s soufflés on shelf 2, door shut until 10:34", and then "10:20 Take out Amara’s
  cinnamon swirls" with no caution. So it is with a turn, for ticked swirls at 10:30 and a brioche at
  10:40. Should the minute that a tray goes in count as closed, or the loading come last?
- **Warnings that can't be mended use up the four places for remedies.** Two ticked trays of éclairs
  in one round give four door warnings, two of them with no remedy. A "Dough left too long" below
  them then offers none.
- **Rehearse contradicts the run sheet at a turn that's too soon.** For ticked soufflés at 10:00, the
  oven's window says "Keep the door shut until 10:14" at 10:07, when the run sheet says to turn them.
- **A remedy may not say which tray it moves.** With Amara's éclairs (09:30) and her madeleines
  (09:25) in one round, it's just "Move Amara to a new round in Combi".
- **Trays doesn't show the tick,** though README.md says that it lists all that you've entered.
- **Placing more trays can make printed slips wrong, and nothing says so.** With only the Deck and a
  lesson that ends at 11:15, Amara's ticked brioche goes in at 10:30. *Place them for me* adds Dev's
  swirls (10:45) to her round, and hers then goes in at 10:45.

These gaps are named in README.md, and could still hurt someone:

- 600 typed for the 60 minutes of Amara's first rise gets no warning. Her slip says to start at
  "23:05 the day before".
- With baguettes at 10:15 and 10:25, *Each when ready*, the first slip says "door shut until 10:25",
  though the second tray needs it shut until 10:35.
- Two students called Amara get one slip, and a false "Two things at once".
- Escape discards a half-filled form without asking. A saved plan that's cut short gives way to the
  example class, and the notice about that goes at the first change.

## 2027-01-09, of 8f52791

Two small bugs, both where one part of the page hides another, and more ways to reach the last
review's two. Nothing that was tried broke the spec's three rules, or lost a saved tray.

**Tried,** in the built page in Chromium, where the last review didn't look:

- Taps, swipes and drags on emulated phones and tablets, the keyboard alone, and redoing an oven's
  removal while a tray is held or dragged, or while Rehearse plays.
- Printing to A4 PDFs, for up to 96 trays. Every loading, turn, removal and slip was there.
- The run sheet's filter with odd or renamed ovens, and searching, sorting and paging Trays.
- Reordering and removing steps that hold mistakes, and downloading and opening oddly named classes.
- 600 generated classes with odd figures (lessons at midnight or of one minute, ovens of 1 or 8
  shelves and of 1° or 60° a minute, overnight steps), and about 10,000 moves, remedies and placings
  in them. None gave an error. Each remedy left fewer warnings, each clear forecast came true, and
  Undo and Redo were exact. With 200 trays, placing and moving each took under a second.

### Bugs

1. **On a phone, the last oven's last place can't be seen or tapped.**
   - Input: open the example on a touch screen of 390 by 800. Tap Oskar's swirls on the bench, and
     scroll to the very bottom. It's the same at 360 by 640 and at 412 by 915.
   - Right: a new round after Convection's round 2 is offered, and a tap puts the tray there, in at
     10:35, as on a tablet. README.md says that "every free place says what would come of putting it
     there".
   - Seen: the bar "Choose a place for Oskar’s cinnamon swirls" covers that place entirely, and the
     page scrolls no further. All of Convection's places that can be seen warn or refuse. If the last
     oven is empty, as in a new class, that's its only place, so no tap can give it a tray. A long
     press and a drag does reach it.
2. **The toasts from *Save and add another* cover that button and *Save*.**
   - Input: in a window of 1280 by 800, open *Add a tray* and choose baguettes. Type Ann, Ben and Cy,
     two seconds apart, clicking the middle of *Save and add another* after each.
   - Right: three trays are added. The button is there for entering a class one name after another.
   - Seen: two are. The third click lands on "Put Ben’s baguettes on the bench.", and does nothing.
     With the pointer left there, the toasts still hid the buttons 30 seconds later. At 1280 by 720,
     on a tablet (1024 by 768) and on a phone, the first toast is enough, so Ben isn't added.

The last review's bugs are still open, and each is wider than it says. These cases have only the
example's Deck, with its hours and recipes, and fixed times.

- ***Each when ready* is lost without any form.** In that review's first case, don't save Amara's
  form, but move her tray to shelf 3 of its own round. Or fix hers at 09:50, and accept "Start Amara
  10 min later". Either way the round is *All in together* when Bruno's comes back, and hers goes in
  at 10:30, left too long, and not at 10:00.
- **A remedy is missed when a short delay would do.** Round 1 has Chloé's country loaf (10:35), round
  2 has Dev's croissants (11:05), and his éclairs (10:40) are on the bench. The only warning is that
  his croissants go in 2 minutes late, and it offers nothing. Making them ready at 11:07 leaves no
  warnings, so README.md promises a remedy.

### For the owner to decide

Each was seen, and may be as you want it.

- **One student can become two, with an all-clear.** Add a brioche for "Anna Lee", and another with
  two spaces in her name, and place them. There are two slips that both read "Anna Lee" and both
  start at 08:00, and no "Two things at once". So it is with O'Neil and O’Neil. Should such
  spellings be one name?
- **A toast can say "there are no warnings" beside two.** In the example, press *Place them for me*,
  then *Plan every tray afresh*, and then Undo. The toast stays, though the warnings are back.
- **A slip that's longer than a page goes on without its student's name.** That was with eight trays
  to a student.
