import ./notation { read }

const b_out = Handle { cylinder: 1, nth: 0 }

fn as_cut() -> Version {
  Version.of(Drawing.with_cuts(read("A+ B+ C+ C- B- A-"), Set<Size>.of([0, 3, 5])))
}

test "cuts outlast a change of tool, and are set aside only while the strokes differ" {
  sequence = as_cut().drawing.sequence
  retooled = editing.set_tool(sequence, 0, :stamp)
  expect as_cut().with_sequence(retooled).drawing.cut_numbers() == [1, 4, 6]

  other = as_cut().with_sequence(read("A+ A-")).with_sequence(read("A- A+"))
  expect other.drawing.own_groups is none and other.with_sequence(sequence) == as_cut()
}

test "a move takes the cuts along, and one that goes nowhere changes nothing" {
  (moved, regrouped) = as_cut().after_move(b_out, 1)
  expect moved.drawing.cut_numbers() == [1, 3, 5] and regrouped is not none
  expect as_cut().after_move(b_out, 2) == (as_cut(), none)
}

test "a move leaves cuts set aside, unless it arrives at their strokes" {
  sequence = as_cut().drawing.sequence
  typed = as_cut().with_sequence(read("(A+ B+) C+ C- B- A-"))
  expect typed.after_move(b_out, 0).0.with_sequence(sequence) == as_cut()
  expect typed.after_move(b_out, 2).0 == Version.of(Drawing(sequence))
}
