import ./samples { Row, cuts_from, sequence_from }

test "a drawing reads back from its JSON with its tools and cuts" (
  first: Row,
  others: List<Row>,
  gaps: u32,
) {
  sequence = sequence_from(first, others)
  drawing = Drawing.with_cuts(sequence, cuts_from(sequence, gaps))
  expect json.decode<Written>(json.encode(Written.of(drawing))).drawing() == drawing
}
