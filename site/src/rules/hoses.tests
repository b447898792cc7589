import ./examples { Example }
import ./grouping { Grouping }
import ./notation

fn direct(text: Str) -> List<Hose> { hoses_for(Circuit.direct(notation.read(text))) }

fn cascade(text: Str) -> List<Hose> {
  hoses_for(Circuit.cascade(Grouping.propose(notation.read(text))))
}

// The hoses under this step's number, or with none those that come first.
fn under(hoses: [Hose], number: Int?) -> Text {
  hoses
    .filter(hose => hose.step.map(step => Int(step) + 1) == number)
    .map(it => it.label())
    .join(", ")
}

fn expect_among(hoses: [Hose], labels: Str) {
  for label in labels.split_text(", ") { expect hoses.any(hose => hose.label() == label) }
}

test "Clamp and drill has twenty hoses in a cascade, and fifteen when wired directly" {
  hoses = cascade("A+ B+ B- A-")
  expect hoses.size == 20 and direct("A+ B+ B- A-").size == 15
  expect under(hoses[..9], none)
    == "Air → VA:1, Air → VB:1, Air → R1:1, VA:4 → A cap end, VA:2 → A rod end, "
      + "VB:4 → B cap end, VB:2 → B rod end, R1:4 → line I, R1:2 → line II"
  expect under(hoses, 1) == "line II → Start:1, Start:2 → a0:1, a0:2 → R1:14, line I → VA:14"
  expect under(hoses, 2) == "line I → a1:1, a1:2 → VB:14"
  expect under(hoses, 3) == "line I → b1:1, b1:2 → R1:12, line II → VB:12"
  expect under(hoses, 4) == "line II → b0:1, b0:2 → VA:12"
}

test "three groups have a chain of two valves, and line III resets the first" {
  hoses = cascade("A+ B+ B- C+ C- A-")
  expect hoses.size == 31
  expect_among(hoses[..15], "Air → R2:1, R2:4 → R1:1, R2:2 → line III, line III → R1:14")
  expect_among(hoses, "b1:2 → R1:12, c1:2 → R2:12, a0:2 → R2:14")
}

test "Start goes to a cylinder's valve if group I opens before the end of the cycle" {
  hoses = cascade("A+ A- B+ B-")
  expect under(hoses, 1) == "line I → Start:1, Start:2 → b0:1, b0:2 → VA:14"
  expect under(hoses, 4) == "line II → b1:1, b1:2 → R1:14, line I → VB:12"
}

test "two signals for one pilot meet in a shuttle, with the earlier at 1" {
  hoses = cascade("A+ B+ B- B+ B- A-")
  expect hoses.size == 34
  expect under(hoses, 2) == "line I → a1:1, a1:2 → SB+:1"
  expect under(hoses, 4) == "line II → b0:1, b0:2 → R2:12, line III → SB+:3, SB+:2 → VB:14"
  expect_among(hoses, "line II → SB−:1, line IV → SB−:3, SB−:2 → VB:12")
  expect_among(hoses, "b1′:2 → R3:12, line IV → R2:14")
}

test "a trigger passes Start and then its switches, and goes to each valve of its step" {
  hoses = direct("(A+ B+) (A- C+) (B- C-)")
  expect hoses.size == 22
  expect under(hoses, 1) == "Air → Start:1, Start:2 → b0:1, b0:2 → c0:1, c0:2 → VA:14, c0:2 → VB:14"
}

test "in the whole cell, two switches in series shift a reversing valve" {
  hoses = cascade(Example.whole_cell.strokes)
  expect hoses.size == 49
  expect under(hoses, 4) == "line II → a0:1, a0:2 → c1:1, c1:2 → R2:12, line III → VC:12"
}
