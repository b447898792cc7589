# Reviews

## 2027-01-09, of 84f8f69

One small bug was found, in Recent. None was found in the jams, the groups, the moves or the sheet.

### What was tried

All but the last of these were on the built page, in Chromium.

- 226 random sequences of one to five cylinders, with random cuts, against a model written for this review.
  They had 1,025 moves by key and by mouse, among Undo, Redo and fresh cuts. The jams, the fewest groups, the
  kept cuts, the notices, the save and a second tab all agreed with it.
- A bench piped from the words of each of their sheets kept the diagram's order for two cycles, with its
  valves and rods in random orders.
- Twenty groups on screen and printed on A4, a phone's width, the same notice twice, text pasted with
  no-break spaces, half-typed text across Undo, shortcuts in the exercise and menus, and a full Recent.
- README.md assumes that Start stays on for direct wiring. In a model, letting it go at any moment upsets
  none of the 51 circuits that the page says run as drawn.

### Bug: picking the oldest of ten entries takes it out of Recent

- **Input.** Type ten different sequences, beginning with `A+ A-`, and open the example "Peck drilling" after
  each. Recent now has ten, with `A+ A−` last. Type `A+ B+ C+ C- B- A-`, and pick `A+ A−` from Recent.
- **Right answer.** `A+ A−` opens and is still in Recent. README.md says that picking an entry "leaves it
  listed", so one can edit it and count on getting the original back.
- **What it did.** `A+ A−` opened, but went from Recent with no notice, and the nine that weren't picked
  stayed. After "Add a cylinder" and a reload, it was in neither Recent nor the save.

### For the owner to decide

These were all seen. README.md or the ticket allows each, but they could cost an apprentice some work. In the
first three, begin by cutting `A+ B+ C+ C- B- A-` before steps 1, 4 and 6.

1. **Cuts that are set aside aren't saved.** Press "Add a cylinder", reload, and type the first sequence
   again. It gets the proposal. Without the reload the cuts come back, and the page never says that they're
   at risk.
2. **A move can drop cuts that are set aside, with no notice.** Type `(A+ B+) C+ C- B- A-`, and press Right on
   B+. The first strokes are back, but with the proposal, where typing them would bring the cuts back.
   README.md says so, but the ticket has "A move never takes away a cut of mine without the page saying so."
3. **Cutting other strokes drops them too.** Type `A+ B+ A- B-`, cut it before steps 1, 2 and 3, and press
   Undo. The first sequence is back, with the proposal.
4. **Typing that's cancelled still counts as editing a link.** With work saved, open
   `/?strokes=A%2BB%2BB-A-`, type `A+ A-` and press Escape. The link's sequence is now the saved one, and the
   work has gone to Recent.
5. **An edit in another tab closes a link that's only being looked at.** The tab shows the other's work, the
   link leaves its address, and Undo is off. A teacher's exercise has to be found and opened again.
