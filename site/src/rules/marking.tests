import ./samples { Row, cuts_from, sequence_from }

test "cuts are sound exactly when the grouping needs no more of them" (
  first: Row,
  others: List<Row>,
  gaps: u32,
) {
  sequence = sequence_from(first, others)
  cuts = cuts_from(sequence, gaps)
  match mark(sequence, cuts) {
    :clashing(_) => expect Grouping.with_cuts(sequence, cuts).count() > cuts.size
    :sound(grouping) => {
      expect grouping.line_of(0) == 0
      for step in 0..sequence.step_count {
        opens = grouping.line_of(step) != grouping.line_of(sequence.previous_step(step))
        expect opens == cuts.has(step)
      }
    }
  }
}
