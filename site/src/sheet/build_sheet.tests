import test_tabs { BrowserTab, becomes_true, css, open_tab, wait }
import ../rules/notation
import ../rules/sequence { End }
import ../rules/workshop { Paper }
import ../visits { enter, open_twenty_groups, open_with, rows, run_cuts }

with test_tabs

fn sheet_of(sequence: Str, wiring: Str) -> BrowserTab {
  tab = open_with(sequence)
  tab.click(wiring)
  tab.click("Build sheet")
  tab
}

fn listed(tab: BrowserTab, selector: Str) -> Text {
  tab.texts(css(".build-sheet {selector}")).join(" | ")
}

test "Clamp and drill's sheet has its sequence, parts, settings and numbered hoses" {
  tab = open_tab("/")
  for target in ["Examples", "Clamp and drill", "Cascade", "Build sheet"] { tab.click(target) }
  expect listed(tab, ".notation, .tools li") == "A+ B+ B− A− | A Clamp | B Drill"
  expect listed(tab, ".wiring") == "A cascade of 2 groups, as the page proposes."
  expect listed(tab, ".groups li") == "Group I: A+ B+ | Group II: B− A−"
  expect rows(tab, ".parts", 3) == [
    "2 | Double-acting cylinder | A, B",
    "2 | 5/2 cylinder valve | VA, VB",
    "1 | 5/2 reversing valve | R1",
    "4 | 3/2 end switch | a0, a1, b0, b1",
    "1 | 3/2 Start valve | Start",
  ]
  expect listed(tab, ".at-rest li") == "Rod A in | Rod B in | VA at 1→2 | VB at 1→2 | R1 at 1→2"
  expect listed(tab, ".at-rest p") == "Leave Start off. Line II will have air."
  expect listed(tab, ".hoses h3") == "20 hoses" and tab.count(css(".run.first li")) == 9
  expect tab.texts(css(".run li b")) == List.filled_by(20, at => "{at + 1}.")
  expect listed(tab, ".run:nth-child(4) :is(h4, li)")
    == "Step 3: B− | 16. line I → b1:1 | 17. b1:2 → R1:12 | 18. line II → VB:12"
  expect tab.count(css(".faults")) == 0
}

test "a rod that begins out is set out, and a cycle may rest on line I" {
  expect listed(sheet_of("A- B+ B- A+", "Direct"), ".at-rest li")
    == "Rod A out | Rod B in | VA at 1→4 | VB at 1→2"
  expect listed(sheet_of("A+ A- B+ B-", "Cascade"), ".at-rest p").ends_with("Line I will have air.")
}

test "a sound direct circuit's sheet has tees, and no groups or verdict" {
  tab = sheet_of("(A+ B+) (A- C+) (B- C-)", "Direct")
  expect rows(tab, ".parts", 3)[2..] == [
    "6 | 3/2 end switch | a0, a1, b0, b1, c0, c1",
    "1 | 3/2 Start valve | Start",
    "3 | Tee | on c0:2, on b1:2, on c1:2",
  ]
  expect listed(tab, ".wiring, .groups, .hoses h3") == "Wired directly. | 22 hoses"
  expect tab.count(css(".faults")) == 0
}

test "the longest trigger has its gates in one order, in the diagram, the bench and the sheet" {
  tab = open_with("(A+ B+ C+ D+ E+) (A- B- C- D- E-)")
  expect tab.texts(css("#verdict")) == ["No jams. It runs as drawn."]
  expect tab.texts(css(".heading small"))[0] == "Start·a0·b0·c0·d0·e0"
  gates = css("#valve-0 .feed:has(.start) .tag")
  expect tab.texts(gates) == ["Start", "a0", "b0", "c0", "d0", "e0"]
  boxes = tab.bounding_boxes(gates)
  for at in 1..boxes.size { expect boxes[at].y < boxes[at - 1].y }

  tab.click("Build sheet")
  expect listed(tab, ".hoses h3") == "36 hoses"
  tees = List.filled(4, "on e0:2") + List.filled(4, "on e1:2")
  expect rows(tab, ".parts", 3).last() == "8 | Tee | {tees.join(", ")}"
  expect tab.texts(css(".run li span"))[15..22] == [
    "Air → Start:1", "Start:2 → a0:1", "a0:2 → b0:1", "b0:2 → c0:1", "c0:2 → d0:1", "d0:2 → e0:1",
    "e0:2 → VA:14",
  ]
}

test "a faulty direct circuit's sheet begins with its verdict and cards" {
  (sequence, verdict, cards) = each(
    ("A+ B+ B- A-", "2 jams when wired directly", 2),
    ("A+ A- A+ A-", "No jams, but a stroke won’t wait", 1),
    ("(A+ B+) (A- C+) (A+ B-) (A- C-)", "No jams, but it depends on timing", 1),
  )
  tab = sheet_of(sequence, "Direct")
  expect listed(tab, "> header + section h2") == verdict
  expect tab.count(css(".faults .fault")) == cards
  expect tab.texts(css(".faults :is(h3, p)")) == tab.texts(css(".findings :is(h3, p)"))
}

test "opening and printing a link's sheet saves nothing" {
  mine = open_with("A+ B+ C+ C- B- A-")
  before = (mine.stored(:local, "sequence"), mine.stored(:local, "recent"))
  tab = open_tab("/?strokes=A%2BB%2BB-A-&cuts=1+3+4")
  for target in ["Cascade", "Build sheet", "Print"] { tab.click(target) }
  expect listed(tab, ".wiring") == "A cascade of 3 groups, with your own cuts."
  expect rows(tab, ".parts", 3).has("2 | 5/2 reversing valve | R1, R2")
  hoses = tab.texts(css(".run li span"))
  expect hoses.size == 24 and hoses.has("b0:2 → R2:12") and hoses.has("line III → VA:12")
  tab.click("Close")
  expect tab.count(css("dialog")) == 0 and tab.is_focused("Build sheet")
  expect (tab.stored(:local, "sequence"), tab.stored(:local, "recent")) == before
  expect open_tab("/").value("Sequence") == "A+ B+ C+ C− B− A−"
}

test "an open sheet follows another tab's cuts and strokes" {
  tab = sheet_of("A+ B+ B- A-", "Cascade")
  other = open_tab("/")
  run_cuts(other, [1, 3, 4])
  wait(100ms)
  expect listed(tab, ".hoses h3") == "24 hoses"
  enter(other, "A+ A-")
  wait(100ms)
  expect listed(tab, ".notation, .hoses h3") == "A+ A− | 13 hoses"
  expect rows(tab, ".parts", 3)[0] == "1 | Double-acting cylinder | A"
}

test "a cascade's sheet has each step's live line and reversing valves, and a direct one doesn't" {
  expect rows(sheet_of("A+ B+ B- C+ C- A-", "Cascade"), ".checks", 4) == [
    "1 | I | none | R1, R2",
    "2 | I | none | R1, R2",
    "3 | II | R1 | R2",
    "4 | II | R1 | R2",
    "5 | III | R2 | R1",
    "6 | III | R2 | R1",
  ]
  expect sheet_of("A+ B+ B- C+ C- A-", "Direct").count(css(".checks")) == 0
}

test "a bench that is built from what the page shows waits for Start, and keeps the order" {
  (sequence, wiring) = each(
    ("A- B+ B- B+ B- A+", "Cascade"),
    ("A+ B+ (A- C+) C- D+ (B- D-) E+ E-", "Cascade"),
    ("(A+ B-) (A- C+) (B+ C-)", "Direct"),
  )
  tab = sheet_of(sequence, wiring)
  at_rest = listed(tab, ".at-rest p").cut_text("Line ").1.map(rest => "line {rest.cut(' ').0}")
  in_steps = tab.texts(css(".checks td:nth-child(2)")).map(line => "line {line}")
  paper = Paper {
    parts: tab.texts(css(".parts td:last-child")).join(", ").split_text(", ").map(it => "{it}"),
    rods: tab.texts(css(".rods li"))
      .map(rod => if rod.ends_with("out") { End.extended } else { End.retracted }),
    valves: tab.texts(css(".valves li")),
    hoses: tab.texts(css(".run li span")),
    lines: if at_rest is some(line) { [line] + in_steps } else { in_steps },
  }

  paper.expect_complete()
  reversed = tab.texts(css(".checks td:nth-child(3)"))
  wrong = paper.first_wrong_step(notation.read(sequence), (step, valves) => {
    found =
      valves.filter(it => it.starts_with("R") and it.ends_with("2")).map(it => "{it.cut(' ').0}")
    expect (found.first() else "none") == (reversed.get(step) else "none") and found.size <= 1
  })

  expect wrong is none
}

// Where a rod's line is at the end of each step, with 1 for out.
fn levels(tab: BrowserTab, cylinder: Size, steps: Size) -> Text {
  List
    .filled_by(steps, step => css(".strip .cylinder-{cylinder} line:nth-of-type({step + 1})"))
    .map(line => if tab.attribute(line, "y2") == "6" { "1" } else { "0" })
    .join("")
}

test "the sheet's diagram follows each rod, and marks the groups" {
  tab = sheet_of("A- A+ B+ B-", "Cascade")
  expect levels(tab, 0, 4) == "0111" and levels(tab, 1, 4) == "0010"
  expect listed(tab, ".move") == "A− | A+ | B+ | B−"
  expect listed(tab, ".numeral") == "I | II | II | I" and tab.count(css(".strip .cut")) == 2
}

fn largest_sheet() -> BrowserTab {
  tab = open_twenty_groups(strokes: "A+B+C+D+E+A-B-C-D-E-".repeat(2))
  tab.click("Cascade")
  tab.click("Build sheet")
  tab
}

test "the sheet for twenty groups leaves nothing out" {
  tab = largest_sheet()
  expect rows(tab, ".parts", 3).map(row => "{row.cut(' ').0}") == ["5", "5", "19", "20", "1", "10"]
  expect tab.texts(css(".run li b")) == List.filled_by(143, at => "{at + 1}.")
  expect tab.texts(css(".valves li"))[5..].filter(it => it.ends_with("1→2")) == ["R19 at 1→2"]
  expect tab.texts(css(".strip .step")) == List.filled_by(20, at => "{at + 1}")
  expect tab.count(css(".strip")) == 3 and tab.count(css(".move")) == 20

  checks = rows(tab, ".checks", 4)
  expect checks.size == 20 and checks[0] == "1 | I | none | R1 to R19"
  expect checks[3] == "4 | IV | R3 | R1, R2, R4 to R19"
    and checks[19] == "20 | XX | R19 | R1 to R18"
}

// Nothing sticks out of the window, and no hose runs into the next column.
fn expect_to_fit(tab: BrowserTab, width: F64) {
  expect not tab.overflows_horizontally(css(".build-sheet"))
  for box in tab.bounding_boxes(css(".build-sheet :is(li, li span, p, th, td, text)")) {
    expect 0.0 <= box.x and box.x + box.width <= width
  }

  items = tab.bounding_boxes(css(".run li"))
  for at, hose in tab.bounding_boxes(css(".run li span")) {
    expect hose.x + hose.width <= items[at].x + items[at].width
  }

  numerals = tab.bounding_boxes(css(".strip .numeral"))
  for at in 1..numerals.size { expect not numerals[at - 1].overlaps(numerals[at]) }
}

test "the sheet for twenty groups fits a small phone" {
  tab = largest_sheet()
  tab.resize(375, 667)
  wait(1s)
  expect_to_fit(tab, 375.0)
  tab.scroll_by(css(".build-sheet"), 0.0, 20000.0)
  expect becomes_true(5s, () => tab.bounding_box(css(".checks tbody tr:last-child")).y < 667.0)
  expect 0.0 <= tab.bounding_box("Print").y < 60.0
}

test "it is printed alone and whole, within the width of A4" {
  tab = largest_sheet()

  // This is A4, less margins of 2 cm.
  tab.resize(642, 971)
  tab.set_printing(true)
  wait(1s)
  expect_to_fit(tab, 642.0)
  expect not tab.overflows_horizontally(css("html"))
  expect tab.is_visible("143 hoses") and not tab.is_visible("Print")
  expect tab.bounding_box(css(".page")).height == 0.0

  // The sheet runs on over the pages, and doesn't scroll.
  sheet = tab.bounding_box(css(".build-sheet"))
  last_row = tab.bounding_box(css(".checks tbody tr:last-child"))
  expect 971.0 < last_row.y and last_row.y + last_row.height <= sheet.y + sheet.height + 1.0
}
