# Cylinder Sequence Trainer

This is a web page for apprentices who are learning to make air cylinders move in order, and for their
teachers. You draw or type the order of the strokes. The page works out which end switch starts each one,
runs the circuit on a drawn bench, and shows where it jams because a valve is told to go both ways. It then
cures the jams by the cascade method, which divides the cycle into groups that each have their own air line,
and gives you a sheet from which to build the circuit.

The page runs in the browser, and has no server of its own. It's written in Stet, whose pages are
experimental, and it has only been tried in Chromium.

## Starting it

You need Stet, and Node 22.15 or later. Run this in the project's folder, and open http://127.0.0.1:8080.

    stet run --watch

To publish the page, run `stet release`, and serve site/dist at the top of a site.

## From a sequence to a build sheet

In this example, cylinder A holds a part while cylinder B goes out and comes back.

1. **Type the sequence.** Replace the text above the stroke diagram with `A+ B+ B- A-`, and press Enter.
   `A+` is A's outward stroke, and `A-` is its return. A's rod presses the switch a0 when it's in, and a1
   when it's out.

2. **Read its jams.** The page says "2 jams when wired directly", and has a card for each.

       Step 1: valve A is told both ways
       a0 (with Start) calls for A+, but b0 is still pressed and calls for A−.

       Step 3: valve B is told both ways
       b1 calls for B−, but a1 is still pressed and calls for B+.

   Press "Run", and the machine stalls in step 1.

3. **Cure them.** Press "Divide into groups and run". The page says "2 jams cured by the cascade", and the
   machine goes round its cycle with these two groups. Only one group's line has air at a time, so a switch
   that stays pressed can no longer oppose a stroke of the other.

       I    A+ B+    Switched on by Start·a0
       II   B− A−    Switched on by b1

4. **Get the build sheet.** Press "Build sheet", and then "Print" if you want it on paper. It lists two
   cylinders, their valves VA and VB, the reversing valve R1, four end switches and Start. It says how to
   set them before the air goes on, and numbers the 20 hoses. Here are step 3's, where `b1:2` is port 2 of b1.

       16. line I → b1:1
       17. b1:2 → R1:12
       18. line II → VB:12

## What else you can do

- You can have up to five cylinders, and brackets hold strokes that are made together, as in `A+ B+ (A- B-)`.
  A cylinder's menu sets its tool, starts it extended or makes it go twice.
- You can drag a stroke along the timeline, or move it with the arrow keys. Arrow keys with Alt, Ctrl or Meta
  are left to the browser.
- "Step" makes one step, and a step's number takes the machine there. The pipes light up where they have air.
  On a laptop the bench shrinks to fit the window, and its caption stays in view.
- "Try it yourself" lets you cut the cycle into groups by hand, and marks your cuts.
- Your work is saved in the browser. "Copy a link" shares it, and "Recent" has the work that was replaced.
- "Examples" has sequences to start from, and pressing `?` gives a short lesson.

## What is proved, and what is only tested

These things are proved for every sequence, on the ideal machine that's described below.

- Each cylinder alternates outward and return strokes, and ends the cycle where it began.
- Every jam that's found has two switches that are pressed at once, and no jam is missed.
- No group has both strokes of one cylinder, and no division has fewer groups than the one that's proposed.
- A cascade waits for Start. As each step begins, its strokes get their signal and none is opposed. No other
  stroke sets off until they have all arrived.
- The list of hoses has just one for each inlet, from the right outlet.

The proofs take the machine one instant at a time. That a whole cycle runs is only tested, on models of the
hardware. So is all that the page draws and says, and so are typing, dragging, Undo, saving and links.
The full lists are in [The proofs and tests in detail](#the-proofs-and-tests-in-detail).

## Limits

- With forced colors, as in Windows' contrast themes, the diagram has no bars for air on a pilot or for a
  jam. The cards and the bench can still be read.
- Typing a whole sequence over a link counts as editing it, even if the typing is taken back. The link's
  sequence is then the saved one, and the earlier work is in Recent.
- An edit that changes the strokes, other than a move, sets your own cuts aside until those strokes are back.
  Cuts that are set aside aren't saved, so a reload loses them.

## The rules

### Edits, Undo and Redo

- Typing, a move, adding a cylinder and a change from a cylinder's menu are edits. So are running one's own
  groups and giving them up.
- Each edit or opening is one step for Undo. All of a spell of typing is one step, and so is a move with what
  it does to the cuts. Running the cuts that are already one's own adds none.
- Undo and Redo only ever give a sequence that one had, with the tools and cuts that it had then.
- Text that was refused goes at the next edit, Undo or Redo.
- Ctrl+Z and Ctrl+Shift+Z do what the buttons do, in the sequence field too. But while the typing there
  is unfinished or refused, Ctrl+Z takes all of it back, as Escape does, and Ctrl+Shift+Z does nothing.
  The Undo in the browser's own menus does nothing in the field.

### One's own cuts

- While "Try it yourself" is open, the page behind it is wired directly, so as not to give the answer away.
- One's own cuts are labelled whenever they differ from the proposal, with a button that goes back to it.
- They outlast a move by dragging or by the arrow keys, in either wiring, even if they matched the proposal.
  Each stays where it was among the other strokes, and the moved stroke joins the group that it lands in. On a
  grid line that has a cut, that's the group on the side that it came from.
- A group that a move leaves empty goes, and its neighbours stay apart. A notice says so. Groups are numbered
  afresh, with step 1 in group I.
- No group may have two strokes of one cylinder. If a stroke lands in a group that has another of its own,
  every cut stays and one is added, right beside the step of the stroke that didn't move. A notice says
  so, and the new cut counts as one's own from then on.
- Typing and the other edits set one's own cuts aside while the strokes differ from those that were cut.
  Until they're back, a move gets the proposal, even if it arrives at those strokes.

### Saving, links and other tabs

- The sequence is saved in the browser with its tools and one's own cuts, and is the same in every tab.
  So is Recent.
- A link has the same three, as in `/?strokes=A%2BB%2BB-A-&tools=clamp+drill&cuts=1+3+4`. Its sequence
  replaces the saved one only once it's edited. A cylinder whose tool is unknown gets one that no other has.
- Saved or linked cuts that can't be read, or that the exercise would turn down, give way to the page's
  proposal. A link then says so as it opens, in a notice that stays until it's dismissed. One whose cuts
  are missing or blank gets no notice.
- A tab that's only looking at a link keeps it when another tab edits, with its address, its wiring and any
  open exercise or sheet. Undo there goes to the work that's saved at that moment, and is off while that's
  the same as the link. Any other tab takes the edit, and forgets its own steps.

### Recent

- When an example, an edited link or a recent sequence replaces the saved one, that goes into Recent. So
  does whatever is replaced by undoing or redoing such an opening. A link's first change puts in the work
  that's saved at that moment, even if it arrives at just the same. Ordinary edits add nothing.
- Recent keeps ten, newest first, with no repeats and no unedited examples. The same strokes with other
  tools or cuts aren't a repeat. Picking an entry opens it as an example is opened, and it counts as new.
  It moves to the top, and any work that it replaces then goes in above it.
- If the browser has no room to save Recent, the saved sequence isn't replaced.

### The machine that it models

- Each cylinder has a 5/2 valve with two pilots, which stays put unless exactly one has air. Air on
  both pilots of a rod that should stand still is no jam.
- A step is started by all the switches that the step before it arrived at, in series. A jam names one
  switch from each side, and mentions any that are in series with it.
- Start stays on for the whole cycle, and the machine must wait for it. So `A+ A- B+ B-` jams at A−,
  which a brief push would avoid.
- A rod that goes twice has a second pair of switches, a0′ and a1′, so each stroke has its own.
- In the preview, strokes that share a step take the same time, and a jam in one stalls them all.
- A jammed stroke "may only be late" just when some order in which its step's rods leave lets its valve
  shift. A rod can leave once its own valve has shifted. The report names the stroke that frees it last,
  in the order that takes the fewest rods. If several do, it takes the first by their letters.
- A switch that's pressed too soon can set a stroke off out of turn, as a step begins or once its rods
  have left their switches. The page reports the first such step and outlines the stray rod, but the
  preview keeps to the diagram, and stalls only at a jam.
- A stroke that goes before Start is out of turn too. So `A+ A- A+ A-` has no jam but needs a cascade.
- On a real bench, a step's valves shift together, and each rod may then leave and arrive at any moment.
  It's a race if some timing sets a stroke off out of turn, or calls a rod back. In a sequence with no
  other fault, the page reports the first step that has one, and offers the cascade. Each cylinder that
  can go wrong there gets a card, with a timing in which as little as possible has happened. The
  preview still follows the diagram.
- The bench draws a shuttle's ball in the middle unless just one of its inlets has air.
- The cycle is a ring, so its last strokes join group I if that saves a line.
- Valves finish shifting before a rod moves.

### Parts and ports

- Cylinder A's 5/2 valve is VA. Pilot 14 joins its port 1 to 4, which feeds the cap end. Pilot 12 joins 1
  to 2, which feeds the rod end.
- Start and each switch is a 3/2 valve, with inlet 1 and outlet 2. A trigger's air passes Start first,
  then its switches alphabetically.
- Two signals for one pilot meet in a shuttle valve, such as SB+. The earlier step's goes to 1 and the
  later's to 3, and the outlet is 2.
- Air and each line are rails with any number of outlets. Any other outlet needs a tee for each hose
  beyond its first. Exhausts have no hoses.
- A cascade of n groups has the reversing valves R1 to R(n − 1). Air feeds port 1 of the last. Each one's
  port 4 feeds port 1 of the one before, and R1's feeds line I.
- Rk's port 2 feeds line k + 1, and that group's trigger goes to its pilot 12. Group I's trigger goes to
  the last valve's pilot 14, and every other Rk is reset at 14 by line k + 2.

### The build sheet

- It's for the wiring on show, and follows changes from another tab. Opening or printing it isn't an edit.
- A faulty direct circuit gets one too, headed by its verdict and cards.
- The supplies, the cylinders' hoses and the reversing chain come first, and the resets count as part of
  the chain. Then come each step's hoses, in order of flow. A shuttle's outlet goes with its later step.
- A tee is named by the outlet that it's on, and adds no hose to the count. Rails aren't counted as parts.

## The proofs and tests in detail

### What is proved

The rules in these three tables are proved for every sequence, in site/src/rules.

| Sequences, groups and saved work | Where |
|-|-|
| Each cylinder makes two or four strokes, alternately outward and back, and ends the cycle where it began. | `Sequence`, `Sequence.strokes_of` |
| No group contains both strokes of one cylinder, wherever its cuts came from. Every stroke is in one group. | `Grouping`, `Grouping.strokes_on` |
| No way of dividing the cycle has fewer groups than the page proposes. | `Grouping.propose` |
| The exercise turns an attempt down only if opposite strokes of a cylinder have no cut between them. One that passes is grouped just as it was cut. | `marking.mark` |
| Cuts that have been read from a save or a link are used just as they are, or dropped because the exercise would turn them down. | `Drawing.with_cuts` |
| Having one's own cuts doesn't change where a moved stroke goes. A move that costs a group reports it, even if it also adds a cut. | `regroup` |
| After a move, there's a cut wherever two of the old groups meet. Any other cut is reported as added, and is for opposite strokes that had none between them. Finding each step's old group is only tested. | `regrouping.divide` |
| Recent has ten entries at most, and no two are the same. An entry is pushed out only by ten newer ones. | shelf.stet |

| Faults in direct wiring, and the preview | Where |
|-|-|
| Every reported jam has two switches with different names, which are pressed at once and send one valve opposite ways. No stroke that's opposed when it's due goes unreported. They're listed in the cycle's order, each stroke once. | `faults.jams` |
| The preview stalls in just the steps that have a reported jam, as soon as both pilots have air. No valve shifts and no rod moves there, and the stall comes with all of that step's jams. | playhead.stet, `faults.jams_in` |
| In the preview, a rod presses the switches at the end that it's at, and none while it travels. No step is cut short. | `Playhead.instant`, `Playhead.after` |
| A stroke that's reported as out of turn does set off then. In the first step that has any, up to the first jam, no stray rod is missed. | `faults.false_starts` |
| If no jam or stroke out of turn is reported, and a step's rods keep together, nothing moves before Start, each stroke sets off when it's due, and no other rod does. | `faults.runs_as_drawn` |
| If no race is reported either, the rods needn't keep together: no valve shifts until all of a step's rods have arrived. | `timing.first_races` |
| The timing that's given for a race does shift that valve the wrong way. No earlier step has a race, and one is reported for each cylinder that can go wrong in this step. | `timing.first_races` |
| A jammed stroke "may only be late" just when its step's rods can leave in an order that lets its valve shift. The stroke that's named as freeing it is the last of a shortest such order. | `faults.release_of` |

| The cascade and the build sheet | Where |
|-|-|
| A cascade stays at rest until Start. As each step begins, its strokes get their signal and none is opposed. In whatever order its rods leave and arrive, no other stroke sets off and the supply stays on its line until they all have. | The four proofs in cure.stet |
| With the reversing valves settled, only the trigger that opens a group can shift one. That one shift brings the group's line on, and the line resets any valve that is then out of place. | reversing.stet |
| Every inlet has exactly one hose, which comes from the outlet that "Parts and ports" gives it. There are no other hoses. The port numbers that are printed, such as 12 and 14, are only tested. | `hoses_for`, plan.stet |
| The parts that are read off the hoses are just the circuit's, each once. An outlet that isn't a rail gets a tee for each hose beyond its first. | `parts_for`, `tees_for`, `nothing_is_missing_or_spare` |
| At rest, each cylinder's valve is set to hold its rod at home, and the reversing valves as the last step leaves them. | `valves_at_rest` |
| In a cascade that's piped with those hoses, exactly one line has air and no reversing valve has air on both pilots, wherever the rods and valves are. | flow.stet |
| With those hoses, in either wiring, each pilot has air just when the rules above say that it has. Each rod is sent where its valve says. | flow.stet |

### Where the proofs stop

- They're about the machine above. For direct wiring, that means that Start stays on. The cascade's
  proofs don't assume so. Hoses have no delay, and don't leak.
- Each is about one instant or one shift. That they add up to a whole cycle on a real bench is tested.
- They cover what the rules work out, and not what the page then does with it. So no claim covers the
  verdict, a notice, a drawing, or which cuts the page keeps, shows and saves after a move or other edit.
- They say nothing of code that crashes or never ends. Finding the faults, proposing groups, marking and the
  preview's clock are proved never to crash. Reading a typed sequence, editing, regrouping and making the
  sheet aren't.
- That each cylinder has two or four strokes, and that no step is idle, is checked whenever a sequence
  is made. What's proved is that no sequence gets round that check.

### What is only tested

- The circuit works as hardware. The model in hardware.tests pipes itself from the diagram and then
  runs freely, on generated sequences and on all the small ones. It follows the diagram with any
  cascade. Wired directly, it first goes wrong in the step that the page reports.
- A bench that's piped and set from the sheet alone waits for Start, and then keeps the diagram's order.
  The model in workshop.tests reads only the sheet's words, and tries every order of valves shifting and
  every timing of the rods. It runs cascades of generated sequences and cuts, of all the small sequences
  and of twenty groups, and all 51 direct circuits that run as drawn. A faulty one goes wrong.
- The names of the ports, the order of the hoses, and sorting the parts into kinds.
- The rods can get to each race's timing, one move at a time, before anything else has gone wrong. That's
  tried on all 1,956 sequences that have no other fault, not counting those that only swap letters or
  turn a cylinder round.
- A group's strokes are listed in the order that they're made.
- Where a rod is drawn while it travels.
- Every well-formed sequence is accepted, and dragging, typing and the menus give the one that was
  asked for.
- Which group each step comes from after a move, where an added cut goes, and that a group is said to have
  gone only when it was left empty. The model in regrouping.tests moves strokes along a row of cards. It's
  tried on every move and every sound set of cuts for the sequences of up to six strokes, not counting those
  that only swap letters or turn a cylinder round, and on generated ones.
- Whatever is replaced gets to Recent, which is in order and leaves out unedited examples. A picked entry
  counts as new, and a link stays open in its tab. The model in openings.tests follows two tabs through
  three random runs of openings and edits.
- Undo and Redo give just what one had, by button or by key. The model in undoing.tests is a list of what the
  page showed and saved, in four random runs of typing, cutting, moving, changing a tool and opening an example.
- A link's cuts are read as they're written, and the page says so when it doesn't use them.
- All that the page draws and says, such as its verdict, a stall's caption or a move's notice.
- That the page keeps the cuts that a move works out, and saving and links.
- The sheet fits a phone and the width of A4. Its page breaks and its colors in print were only looked at.

## The code

Run `stet test` for the tests, which need Chromium too, and `stet prove` for the proofs. The code is in site/src.

| Where | What it has |
|-|-|
| rules/ | The rules and their claims, with no vars or views. rules/proofs/ has some of the lemmas. |
| work.stet | The work that's on show, with Undo and Redo, and what another tab's save does to them. |
| changes.stet | The edits and openings that the controls ask for. What an edit does to one's own cuts is in rules/version.stet. |
| saving.stet, recent.stet, sharing.stet | The save, Recent and links. |
| diagnosis.stet, wiring.stet, preview.stet | The sequence's faults, its groups and circuit, and running it. |
| diagram/, machine/, report/, sheet/ | The views of the stroke diagram, the bench, the findings and the build sheet. |

A file's tests are beside it. Subjects that cross several files have theirs in undoing.tests, moves.tests,
openings.tests and tabs.tests. The page tests share the helpers in visits.tests, and the rules' tests those in
rules/samples.tests. The spec functions and the tests' models may look like copies of the code that they check.
They're kept apart from it on purpose, so that one slip can't change both.

The page uses Stet's look, icons, data table, menus, dialog, toasts, tooltips, shortcuts, undo and
extra/sortable's dragging. Three parts were left out.

- extra/sortable's list, since a stroke can join a step as well as go between two.
- extra/zoomable, which was tried for the bench. Its buttons covered the piping, and on a phone the
  frame was too low to zoom in, so the bench scrolls to the moving rod instead.
- widgets/tabs, since Direct and Cascade rewire the whole page and don't choose a panel.
