# Cylinder Sequence Trainer

A stroke diagram editor for air cylinders. It works out which end switch starts each stroke, runs the
circuit on a bench, and stalls where a valve is told to go both ways. Then it cures the jam by the
cascade method, which divides the cycle into groups that each have their own air line.

- **Draw.** Drag a stroke along the timeline, move it with the arrow keys, or type a sequence such as
  `A+ B+ (A- B-)`, where brackets hold strokes made together. A cylinder's menu sets its tool, starts
  it extended or makes it go twice. There can be five cylinders.
- **Run.** Press Run or Step, or a step's number. The pipes light up where they have air.
- **Cure.** Let the page divide the sequence, or choose "Try it yourself" and have your cuts marked.

The sequence is saved in the browser, and "Copy a link" shares it. Press `?` for a short lesson.

It's written in Stet, whose pages are experimental. It has only been tried in Chromium.

    stet run --watch    # serves it at http://127.0.0.1:8080
    stet test           # needs Node 22.15 or later, and Chromium
    stet prove
    stet release        # writes site/dist, to be served at the top of a site

## The machine that it models

The brief leaves these open, so they were decided here.

- Each cylinder has a 5/2 valve with two pilots, which stays put unless exactly one has air.
- A step is started by all the switches that the step before it arrived at, in series. A jam names one
  switch from each side, and mentions any that are in series with it.
- Start stays on for the whole cycle. So `A+ A- B+ B-` jams at A−, which a brief push would avoid.
- A rod that goes twice has a second pair of switches, a0′ and a1′, so each stroke has its own.
- Strokes that share a step take the same time, and a jam in one stalls them all. Where one of them
  would free the other on a real bench, the report says so.
- A switch that's pressed too soon can set a stroke off out of turn. The page reports the first such
  step and outlines the stray rod, but the preview keeps to the diagram until it meets a jam.
- The cycle is a ring, so its last strokes join group I if that saves a line.
- The cascade's reversing valves are one ideal selector, which gives air to one line at a time.

## The rules, and how they're checked

These are proved for every sequence, in site/src/rules. The proofs are about calls that return, and
don't rule out a panic.

| Rule | Where |
|-|-|
| Each cylinder alternates outward and return strokes, and ends the cycle where it began. | `Sequence.strokes_of` |
| No group contains both strokes of one cylinder, whether the page or a person cut it. Every stroke is in one group. | `Grouping`, `Grouping.strokes_on` |
| Every reported jam has two different switches that are pressed at once and send one valve opposite ways. No stroke that's opposed when it's due goes unreported. | `faults.jams` |
| In a cascade, as each step begins, its strokes get their signal, none of them is opposed, no other stroke sets off, and the supply doesn't change line too soon. | cure.stet |
| The preview's clock stops in a jammed step before the rods' time to travel, and stops nowhere else. | `Playhead.after` |

These are only tested.

- The page proposes the fewest groups. That's compared with every possible cut, for three cylinders.
- The circuit works as hardware. A separate model that knows only the piping runs generated sequences.
  It follows the diagram with any cascade, and with direct wiring exactly when no fault is reported.
- A jam's two switches have different names.
- Dragging, typing and the menus give the sequence that was asked for, and an attempt is marked rightly.
- All that the page draws and says, and Undo, saving and links.

## The code

In site/src, rules/ has no vars or views. work.stet holds the sequence, and preview.stet runs it.
diagram/, machine/ and report/ draw the page.

It uses Stet's look, icons, data table, menus, dialog, toasts, tooltips, shortcuts, undo and
extra/sortable's dragging. Three parts were left out.

- extra/sortable's list, since a stroke can join a step as well as go between two.
- extra/zoomable, which was tried for the bench. Its buttons covered the piping, and on a phone the
  frame was too low to zoom in, so the bench scrolls to the moving rod instead.
- widgets/tabs, since Direct and Cascade rewire the whole page and don't choose a panel.
