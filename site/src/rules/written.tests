import ./samples { Row, sequence_from }

test "a drawing reads back from its JSON with its tools and cuts" (
  first: Row,
  others: List<Row>,
  gaps: u32,
) {
  sequence = sequence_from(first, others)
  steps = List.filled_by(sequence.step_count, step => Size(step))
  cuts = Set.of(steps.filter(step => (Int(gaps) >> step) & 1 == 0))
  drawing = Drawing.with_cuts(sequence, cuts)
  expect json.decode<Written>(json.encode(Written.of(drawing))).drawing() == drawing
}
