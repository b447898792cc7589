import ./notation
import ./samples { Row, sequence_from }

fn groups_in(text: Str) -> Text {
  grouping = Grouping.propose(notation.read(text))
  List
    .filled_by(grouping.count(), line => grouping.strokes_on(line).map(s => s.name()).join(" "))
    .join(" / ")
}

// Whether cutting before each step whose bit is set leaves no cylinder twice between two cuts.
fn is_sound(sequence: Sequence, cuts: Int) -> Bool {
  var moved = Set<Size>()
  for round in 0..2 * sequence.step_count {
    step = round % sequence.step_count
    if (cuts >> step) & 1 == 1 { moved = Set<Size>() }
    for stroke in sequence.strokes_in(step) {
      if moved.has(stroke.cylinder) { return false }
      moved.add(stroke.cylinder)
    }
  }

  true
}

test "the textbook sequences are divided as the textbooks divide them" {
  expect groups_in("A+ B+ B- A-") == "A+ B+ / B− A−"
  expect groups_in("A+ B+ B- C+ C- A-") == "A+ B+ / B− C+ / C− A−"
  expect groups_in("A+ B+ (A- B-)") == "A+ B+ / A− B−"
}

test "the last strokes join the first group if that saves a line" {
  expect groups_in("A+ A- B+ B-") == "B− A+ / A− B+"
}

test "the first group may have to open far from the end of the cycle" {
  expect groups_in("A+ A- B+ C+ D+ E+ B- C- D- E-") == "B− C− D− E− A+ / A− B+ C+ D+ E+"
}

test "no way of cutting the cycle gives fewer groups" (first: Row, second: Row, third: Row) {
  sequence = sequence_from(first, [second, Row { ..third, is_repeated: false }])
  grouping = Grouping.propose(sequence)
  for cuts in 0..(1 << sequence.step_count) {
    if cuts.count_ones() < grouping.count() { expect not is_sound(sequence, cuts) }
  }
}

test "step 1 is in group I, and no group is empty" (first: Row, others: List<Row>) {
  grouping = Grouping.propose(sequence_from(first, others))
  expect grouping.line_of(0) == 0
  for line in 0..grouping.count() { expect not grouping.strokes_on(line).is_empty() }
}

expect [0, 3, 8, 9, 13, 19].map(line => numeral(line)) == ["I", "IV", "IX", "X", "XIV", "XX"]

test "cutting where the proposal does gives the proposal" (first: Row, others: List<Row>) {
  sequence = sequence_from(first, others)
  proposal = Grouping.propose(sequence)
  cuts = List
    .filled_by(sequence.step_count, step => Size(step))
    .filter(step => proposal.line_of(step) != proposal.line_of(sequence.previous_step(step)))
  expect Grouping.with_cuts(sequence, Set.of(cuts)) == proposal
}
