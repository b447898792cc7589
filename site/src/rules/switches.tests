import ./notation

test "a switch is named for its rod and its end, and the second at an end is primed" {
  sequence = notation.read("A+ B- (C+ D+ E-) E+ E- (A- B+) (C- D-) E+")
  expect sequence.strokes().map(stroke => switch_at(sequence, stroke).name()).join(" ")
    == "a1 b0 c1 d1 e0 e1 e0′ a0 b1 c0 d0 e1′"
}
