import ./examples { Example }
import ./faults
import ./grouping { Grouping }
import ./hardware { Bench }
import ./notation
import ./parts { stock_for }
import ./samples {
  Row, cascade_of, direct_of, grouping_from, promising_sequences, sequence_from, small_sequences,
}
import ./setting
import ./timing { first_races }
import ./workshop { Paper }

// The hoses under this step's number, or with none those that come first.
fn under(hoses: [Hose], number: Int?) -> Text {
  hoses
    .filter(hose => hose.step.map(step => Int(step) + 1) == number)
    .map(it => it.label())
    .join(", ")
}

fn expect_among(hoses: [Hose], labels: Str) {
  for label in labels.split_text(", ") { expect hoses.any(hose => hose.label() == label) }
}

test "Clamp and drill has twenty hoses in a cascade, and fifteen when wired directly" {
  hoses = hoses_for(cascade_of("A+ B+ B- A-"))
  expect hoses.size == 20 and hoses_for(direct_of("A+ B+ B- A-")).size == 15
  expect under(hoses[..9], none)
    == "Air → VA:1, Air → VB:1, Air → R1:1, VA:4 → A cap end, VA:2 → A rod end, "
      + "VB:4 → B cap end, VB:2 → B rod end, R1:4 → line I, R1:2 → line II"
  expect under(hoses, 1) == "line II → Start:1, Start:2 → a0:1, a0:2 → R1:14, line I → VA:14"
  expect under(hoses, 2) == "line I → a1:1, a1:2 → VB:14"
  expect under(hoses, 3) == "line I → b1:1, b1:2 → R1:12, line II → VB:12"
  expect under(hoses, 4) == "line II → b0:1, b0:2 → VA:12"
}

test "three groups have a chain of two valves, and line III resets the first" {
  hoses = hoses_for(cascade_of("A+ B+ B- C+ C- A-"))
  expect hoses.size == 31
  expect_among(hoses[..15], "Air → R2:1, R2:4 → R1:1, R2:2 → line III, line III → R1:14")
  expect_among(hoses, "b1:2 → R1:12, c1:2 → R2:12, a0:2 → R2:14")
}

test "Start goes to a cylinder's valve if group I opens before the end of the cycle" {
  hoses = hoses_for(cascade_of("A+ A- B+ B-"))
  expect under(hoses, 1) == "line I → Start:1, Start:2 → b0:1, b0:2 → VA:14"
  expect under(hoses, 4) == "line II → b1:1, b1:2 → R1:14, line I → VB:12"
}

test "two signals for one pilot meet in a shuttle, with the earlier at 1" {
  hoses = hoses_for(cascade_of("A+ B+ B- B+ B- A-"))
  expect hoses.size == 34
  expect under(hoses, 2) == "line I → a1:1, a1:2 → SB+:1"
  expect under(hoses, 4) == "line II → b0:1, b0:2 → R2:12, line III → SB+:3, SB+:2 → VB:14"
  expect_among(hoses, "line II → SB−:1, line IV → SB−:3, SB−:2 → VB:12")
  expect_among(hoses, "b1′:2 → R3:12, line IV → R2:14")
}

test "a trigger passes Start and then its switches, and goes to each valve of its step" {
  hoses = hoses_for(direct_of("(A+ B+) (A- C+) (B- C-)"))
  expect hoses.size == 22
  expect under(hoses, 1) == "Air → Start:1, Start:2 → b0:1, b0:2 → c0:1, c0:2 → VA:14, c0:2 → VB:14"
}

test "in the whole cell, two switches in series shift a reversing valve" {
  hoses = hoses_for(cascade_of(Example.whole_cell.strokes))
  expect hoses.size == 49
  expect under(hoses, 4) == "line II → a0:1, a0:2 → c1:1, c1:2 → R2:12, line III → VC:12"
}

// Builds a bench from the circuit's sheet, and runs it.
fn first_wrong_step(circuit: Circuit) -> Size? {
  sequence = circuit.sequence
  hoses = hoses_for(circuit)
  lines = if circuit.line_count() == 1 {
    []
  } else {
    [setting.line_at_rest(circuit)] + circuit.lines
  }

  paper = Paper {
    parts: stock_for(hoses).flat_map(stock => stock.names),
    rods: List.filled_by(sequence.cylinders.size, cylinder => sequence.home(cylinder)),
    valves: setting.valves_at_rest(circuit).map(it => it.label()),
    hoses: hoses.map(hose => hose.label()),
    lines: lines.map(line => Outlet.line(line).label()),
  }

  paper.expect_complete()
  paper.first_wrong_step(sequence, (step, valves) => {
    expect valves[sequence.cylinders.size..]
      == setting.chain_on(circuit, circuit.lines[step]).map(it => it.label())
  })
}

// The bench goes wrong just if a fault is reported, and in the same step as the hardware model.
fn expect_direct_sheet_builds_any_fault(sequence: Sequence) {
  var reported = faults.jams(sequence).map(jam => jam.stroke.step)
    + faults.false_starts(sequence).map(false_start => false_start.step)
  if reported.is_empty() { reported = first_races(sequence).map(race => race.step) }

  // A race isn't reported beside other faults, and may come before them.
  wrong = first_wrong_step(Circuit.direct(sequence))
  expect (wrong is none) == reported.is_empty()
  expect wrong == Bench.direct(sequence).first_wrong_step(sequence, :one_by_one)
}

test "a bench that is built from a cascade's sheet keeps the diagram's order" (
  first: Row,
  others: List<Row>,
  cuts: List<u8>,
) {
  set_time_limit(2m)
  sequence = sequence_from(first, others)
  for grouping in [Grouping.propose(sequence), grouping_from(sequence, cuts)] {
    expect first_wrong_step(Circuit.cascade(grouping)) is none
  }
}

test "so does every small sequence's, and a direct one goes wrong just if a fault is reported" {
  set_time_limit(2m)
  for sequence in small_sequences() {
    expect first_wrong_step(Circuit.cascade(Grouping.propose(sequence))) is none
    expect_direct_sheet_builds_any_fault(sequence)
  }
}

test "a faulty direct sheet builds the fault" (first: Row, others: List<Row>) {
  expect_direct_sheet_builds_any_fault(sequence_from(first, others))
}

test "every direct circuit that runs as drawn does so when it is built from its sheet" {
  set_time_limit(2m)
  sound = [1, 2, 3, 4, 5].flat_map(cylinders => promising_sequences(cylinders)).filter(it => {
    faults.jams(it).is_empty() and faults.false_starts(it).is_empty() and first_races(it).is_empty()
  })

  expect sound.size == 51
  for sequence in sound { expect first_wrong_step(Circuit.direct(sequence)) is none }
}

test "twenty groups take 143 hoses, and run" {
  sequence = notation.read("A+ B+ C+ D+ E+ A- B- C- D- E- ".repeat(2))
  cuts = Set.of(List.filled_by(20, step => Size(step)))
  circuit = Circuit.cascade(Grouping.with_cuts(sequence, cuts))
  expect hoses_for(circuit).size == 143 and first_wrong_step(circuit) is none
}

test "a hose's outlet has been given its air by the hoses before it" (
  first: Row,
  others: List<Row>,
) {
  sequence = sequence_from(first, others)
  for circuit in [Circuit.direct(sequence), Circuit.cascade(Grouping.propose(sequence))] {
    hoses = hoses_for(circuit)
    expect hoses == hoses.sorted_by(hose => hose.step.map(step => Int(step)) else -1)
    for at, hose in hoses {
      part = hose.from.part() else continue
      expect hoses[at..].all(later => later.to.part() != part or later.to is :pilot(_, _))
    }
  }
}
