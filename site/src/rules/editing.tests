import ./notation { read, write }
import ./samples { Row, sequence_from }

const b_back = Handle { cylinder: 1, nth: 1 }

fn classic() -> Sequence {
  read("A+ B+ B- A-") catch _ { panic("unreadable") }
}

test "a stroke joins a step, or takes a new one at a border" {
  expect write(move(classic(), b_back, 7)) == "A+ B+ (A− B−)"
  expect write(move(classic(), b_back, 8)) == "A+ B+ A− B−"
  expect write(move(classic(), Handle { cylinder: 1, nth: 0 }, 0)) == "B+ A+ B− A−"
}

test "a stroke stops short of its cylinder's other strokes" {
  expect reach(classic(), b_back) == (4, 8)
  expect reach(classic(), Handle { cylinder: 0, nth: 0 }) == (0, 6)
  expect move(classic(), b_back, -3) == classic()
}

test "nudges pass through sharing a step, and stop at the end" {
  var sequence = classic(), seen = List<Text>()
  for direction in [1, 1, 1, -1, -1, -1] {
    sequence = move(sequence, b_back, nudge(sequence, b_back, direction))
    seen.push(write(sequence).replace("A+ B+ ", ""))
  }

  expect seen == ["(A− B−)", "A− B−", "A− B−", "(A− B−)", "B− A−", "B− A−"]
}

test "cylinders are added, removed, turned round and repeated" {
  expect write(add_cylinder(classic())) == "A+ B+ B− A− C+ C−"
  expect write(remove_cylinder(classic(), 0)) == "A+ A−"
  expect remove_cylinder(classic(), 0).cylinders[0].tool == :drill
  expect write(flip(classic(), 1)) == "A+ B− B+ A−"
  expect write(toggle_repeat(classic(), 1)) == "A+ B+ B− B+ B− A−"
  expect toggle_repeat(toggle_repeat(classic(), 1), 1) == classic()
}

test "a move leaves the other cylinders in their order" (
  first: Row,
  rest: List<Row>,
  slot: i8,
  nth: u8,
) {
  before = sequence_from(first, rest + [first])
  handle = Handle { cylinder: 0, nth: Int(nth) % before.strokes_of(0).size }
  after = move(before, handle, slot)
  expect remove_cylinder(after, 0) == remove_cylinder(before, 0)
  expect after.strokes_of(0).map(it => it.to) == before.strokes_of(0).map(it => it.to)
}

test "no edit is refused" (first: Row, others: List<Row>, pick: u8) {
  sequence = sequence_from(first, others)
  cylinder = Int(pick) % sequence.cylinders.size
  _ = add_cylinder(remove_cylinder(toggle_repeat(flip(sequence, cylinder), cylinder), cylinder))
  expect add_cylinder(sequence).cylinders.size == min(sequence.cylinders.size + 1, 5)
}
