# Reviews

## 2027-01-09, of 84f8f69

One small bug was found, in Recent. None was found in the jams, the groups, the moves or the sheet.

### What was tried

All but the last of these were on the built page, in Chromium.

- 226 random sequences of one to five cylinders, with random cuts, against a model written for this review.
  They had 1,025 moves by key and by mouse, among Undo, Redo and fresh cuts. The jams, the fewest groups, the
  kept cuts, the notices, the save and a second tab all agreed with it.
- A bench piped from the words of each of their sheets kept the diagram's order for two cycles, with its
  valves and rods in random orders.
- Twenty groups on screen and printed on A4, a phone's width, the same notice twice, text pasted with
  no-break spaces, half-typed text across Undo, shortcuts in the exercise and menus, and a full Recent.
- README.md assumes that Start stays on for direct wiring. In a model, letting it go at any moment upsets
  none of the 51 circuits that the page says run as drawn.

### Bug: picking the oldest of ten entries takes it out of Recent

- **Input.** Type ten different sequences, beginning with `A+ A-`, and open the example "Peck drilling" after
  each. Recent now has ten, with `A+ A−` last. Type `A+ B+ C+ C- B- A-`, and pick `A+ A−` from Recent.
- **Right answer.** `A+ A−` opens and is still in Recent. README.md says that picking an entry "leaves it
  listed", so one can edit it and count on getting the original back.
- **What it did.** `A+ A−` opened, but went from Recent with no notice, and the nine that weren't picked
  stayed. After "Add a cylinder" and a reload, it was in neither Recent nor the save.

### For the owner to decide

These were all seen. README.md or the ticket allows each, but they could cost an apprentice some work. In the
first three, begin by cutting `A+ B+ C+ C- B- A-` before steps 1, 4 and 6.

1. **Cuts that are set aside aren't saved.** Press "Add a cylinder", reload, and type the first sequence
   again. It gets the proposal. Without the reload the cuts come back, and the page never says that they're
   at risk.
2. **A move can drop cuts that are set aside, with no notice.** Type `(A+ B+) C+ C- B- A-`, and press Right on
   B+. The first strokes are back, but with the proposal, where typing them would bring the cuts back.
   README.md says so, but the ticket has "A move never takes away a cut of mine without the page saying so."
3. **Cutting other strokes drops them too.** Type `A+ B+ A- B-`, cut it before steps 1, 2 and 3, and press
   Undo. The first sequence is back, with the proposal.
4. **Typing that's cancelled still counts as editing a link.** With work saved, open
   `/?strokes=A%2BB%2BB-A-`, type `A+ A-` and press Escape. The link's sequence is now the saved one, and the
   work has gone to Recent.
5. **An edit in another tab closes a link that's only being looked at.** The tab shows the other's work, the
   link leaves its address, and Undo is off. A teacher's exercise has to be found and opened again.

## 2027-01-09, of e7a81bf

This one looked where the review above didn't. One bug was found, in the sequence field. The code hasn't
changed since that review, so its bug in Recent is still open.

### What was tried

All of these were on the built page, in Chromium. Touch was emulated.

- 1,410 random actions: the cylinders' menus, typing letter by letter, examples, links, Recent, Undo, Redo,
  reloads and runs. The sequence, the trigger table, the bars on the pilots and the pressed switches agreed with
  a model written for this review. The save followed the page, and what an opening replaced got to Recent.
- Dragging by finger with one's own cuts, a cancelled touch, a second finger, and taps and slips at the edge of
  a diagram that scrolls.
- Back and Forward to a page that the browser had kept, a frozen tab, and storage that's full or blocked.
- Ten odd or broken links, five cylinders in every step, and the colors of a sheet printed to PDF in dark mode.
- Undo and Redo by key in the field, in dialogs and after pasting.

### Bug: Ctrl+Z in the field joins the old sequence onto the new one, and saves that

- **Input.** In a fresh browser the page has `A+ B+ C+ A− C− B−`. Click the field, press Ctrl+A and then
  Backspace, type `A+ B+ B- A-`, and press Enter. Then press Ctrl+Z.
- **Right answer.** `A+ B+ C+ A− C− B−` comes back, as it does with the Undo button. The help lists Ctrl+Z as
  Undo, and an undo should never give a sequence that nobody made.
- **What it did.** The field read `A+ B+ B− A−A+ B+ C+ A− C− B−`. The page drew those ten steps, reported
  7 jams and saved them, with no complaint. Escape or the Undo button then goes back to `A+ B+ B− A−`.
- **It can cost one's cuts.** After the Enter, cut the sequence before steps 1, 3 and 4. Click the field, press
  Ctrl+Z and reload. The ten steps are still there, and the sequence and its cuts are in neither the save nor
  Recent.
- Without the Backspace, typing or pasting straight over the selection, Ctrl+Z after Enter does nothing until
  the focus has left the field.

### For the owner to decide

These were all seen. README.md allows the first two, and says nothing of the third.

1. **One click can end one's own cuts for good.** Cut `A+ B+ C+ C- B- A-` before steps 1, 4 and 6, and reload.
   "Use the fewest groups" drops the cuts without asking, Undo stays off, and nothing goes to Recent. Running
   other cuts does the same. "Try it yourself" doesn't show the cuts that it would replace, and with Direct on,
   as it is after a reload, the page doesn't say that there are any.
2. **A link's cuts are dropped with no notice.** `/?strokes=A%2BB%2BB-A-&cuts=1+3+4.`, with the full stop of a
   teacher's sentence, gives the proposal's two groups and not three. So does `cuts=1,3,4`. Strokes that can't
   be read do get a notice.
3. **With forced colors, as in Windows' contrast themes, the diagram has no bars** for air on a pilot or for a
   jam, though its legend still names them. The cards and the bench can still be read.
