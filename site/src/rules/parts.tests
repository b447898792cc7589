import ./circuit { Circuit }
import ./examples { Example }
import ./hoses { hoses_for }
import ./samples { cascade_of, direct_of }

fn stock_of(circuit: Circuit) -> Text {
  stock_for(hoses_for(circuit)).map(stock => stock.names.join(" ")).join(" / ")
}

test "the textbook cascade has one reversing valve, and no shuttle or tee" {
  expect stock_of(cascade_of("A+ B+ B- A-")) == "A B / VA VB / R1 / a0 a1 b0 b1 / Start"
}

test "a cylinder that goes twice has four switches and two shuttles" {
  expect stock_of(cascade_of("A+ B+ B- B+ B- A-"))
    == "A B / VA VB / R1 R2 R3 / a0 a1 b0 b1 b0′ b1′ / Start / SB+ SB−"
}

test "a switch needs a tee for each valve beyond its first, and a line needs none" {
  expect stock_of(direct_of("(A+ B+) (A- C+) (B- C-)"))
    == "A B C / VA VB VC / a0 a1 b0 b1 c0 c1 / Start / on c0:2 on b1:2 on c1:2"
  expect stock_of(direct_of("(A+ B+ C+) A- B- C-")).ends_with("/ on c0:2 on c0:2")
  expect stock_of(cascade_of(Example.whole_cell.strokes))
    == "A B C D E / VA VB VC VD VE / R1 R2 R3 / a0 a1 b0 b1 c0 c1 d0 d1 e0 e1 / Start"
}
