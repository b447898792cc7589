import ./examples { Example }
import ./grouping { numeral }
import ./samples { cascade_of }

fn at_rest(text: Str) -> Text {
  circuit = cascade_of(text)
  "{valves_at_rest(circuit).map(it => it.label()).join(", ")}; {numeral(line_at_rest(circuit))}"
}

test at_rest {
  "A+ B+ B- A-"       => "VA at 1→2, VB at 1→2, R1 at 1→2; II"
  "A- B+ B- A+"       => "VA at 1→4, VB at 1→2, R1 at 1→2; II"
  "A+ A- B+ B-"       => "VA at 1→2, VB at 1→2, R1 at 1→4; I"
  "A+ B+ B- C+ C- A-" => "VA at 1→2, VB at 1→2, VC at 1→2, R1 at 1→4, R2 at 1→2; III"
  "A+ B+ B- B+ B- A-" => "VA at 1→2, VB at 1→2, R1 at 1→4, R2 at 1→4, R3 at 1→2; IV"
}

expect at_rest(Example.whole_cell.strokes)
  .ends_with("VE at 1→2, R1 at 1→4, R2 at 1→4, R3 at 1→4; I")
