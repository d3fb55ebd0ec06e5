# Reviews

## 2027-01-09, of 754cd1c

Two small bugs. Nothing that was tried broke the spec's three rules or the ticket's, or lost a tray.

**Tried,** in the built page in Chromium unless it says otherwise:

- 600 generated classes, with free, fixed and ticked trays, placed automatically. Their loadings,
  turns, removals, door cautions and counts of each warning all matched a separate model.
- Through the rules alone: 400 classes for needless waits, and 1,500 for missed remedies.
- Odd numbers and a half-typed time, double clicks, Ctrl+Z in a form, two tabs, full storage, files
  that were cut short or broke a rule, undoing an opened or a new class, and printing in dark mode.
- Placing 96 free trays, half of them ticked, which took under a second.

The cases below use the example's ovens, hours and recipes, and fixed times.

### Bugs

1. **Saving the form of a round's only tray loses *Each when ready*.**
   - Input: put Amara's cinnamon swirls (10:00) and Bruno's (10:30) in one round of the Deck, and
     set it to *Each when ready*. Send Bruno's back to the bench. Open Amara's form, and press
     *Save* with nothing changed. Put Bruno's back on shelf 2.
   - Right: Amara's goes in at 10:00 and there are no warnings, as happens without the *Save*.
     README.md says that when a tray is edited, "a round keeps its way of loading".
   - Seen: the round is *All in together*, and Amara's goes in at 10:30, with "Dough left too long".
     Nothing says that the setting has changed.
2. **A warning offers no remedy, though one move would clear it.**
   - Input: the Deck's first round has Jun's macarons (12:00). Its second has Léa's lemon tart
     (11:40) and Mateo's éclairs (11:55). The other ovens are empty.
   - Right: Léa's "Runs past the lesson" offers a remedy. Moving Jun to a new round in the Combi
     gives the all-clear, and README.md says that the first four warnings "offer a remedy, if a
     single change would do".
   - Seen: hers is the first of two warnings, and offers nothing.

### For the owner to decide

Each was seen, and may be as you want it.

- **The door can open just after a delicate tray goes in, with an all-clear.** In a round set to
  *Each when ready*, with Amara's swirls (10:00) and Noor's soufflés (10:20), the run sheet has
  "10:20 Put Noor’s soufflés on shelf 2, door shut until 10:34", and then "10:20 Take out Amara’s
  cinnamon swirls" with no caution. So it is with a turn, for ticked swirls at 10:30 and a brioche at
  10:40. Should the minute that a tray goes in count as closed, or the loading come last?
- **Warnings that can't be mended use up the four places for remedies.** Two ticked trays of éclairs
  in one round give four door warnings, two of them with no remedy. A "Dough left too long" below
  them then offers none.
- **Rehearse contradicts the run sheet at a turn that's too soon.** For ticked soufflés at 10:00, the
  oven's window says "Keep the door shut until 10:14" at 10:07, when the run sheet says to turn them.
- **A remedy may not say which tray it moves.** With Amara's éclairs (09:30) and her madeleines
  (09:25) in one round, it's just "Move Amara to a new round in Combi".
- **Trays doesn't show the tick,** though README.md says that it lists all that you've entered.
- **Placing more trays can make printed slips wrong, and nothing says so.** With only the Deck and a
  lesson that ends at 11:15, Amara's ticked brioche goes in at 10:30. *Place them for me* adds Dev's
  swirls (10:45) to her round, and hers then goes in at 10:45.

These gaps are named in README.md, and could still hurt someone:

- 600 typed for the 60 minutes of Amara's first rise gets no warning. Her slip says to start at
  "23:05 the day before".
- With baguettes at 10:15 and 10:25, *Each when ready*, the first slip says "door shut until 10:25",
  though the second tray needs it shut until 10:35.
- Two students called Amara get one slip, and a false "Two things at once".
- Escape discards a half-filled form without asking. A saved plan that's cut short gives way to the
  example class, and the notice about that goes at the first change.
