import ../rules/notation

test "a rod's line is high while it is out" {
  // With its margins the diagram is 4.5 steps wide, so step 2 begins at 1.25 / 4.5 of the way.
  sequence = notation.read("A+ B- A- B+")
  expect trace(sequence, 1, spans_of(sequence, 1))
    == "M0 81 L27.78 81 L50.00 111 L72.22 111 L94.44 81 L100 81"
}
