import ./notation
import ./samples { direct_of }

test "a switch is named for its rod and its end, and the second at an end is primed" {
  sequence = notation.read("A+ B- (C+ D+ E-) E+ E- (A- B+) (C- D-) E+")
  expect sequence.strokes().map(stroke => switch_at(sequence, stroke).name()).join(" ")
    == "a1 b0 c1 d1 e0 e1 e0′ a0 b1 c0 d0 e1′"
}

test "a trigger's air passes Start first, if it needs that, and then its switches alphabetically" {
  circuit = direct_of("(B+ A+) (B- A-)")
  expect circuit.trigger(0).gates().map(gate => gate.label()) == ["Start", "a0", "b0"]
  expect circuit.trigger(1).gates().map(gate => gate.label()) == ["a1", "b1"]
}
