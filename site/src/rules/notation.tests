import ./samples { Row, sequence_from }

fn complaint(text: Str) -> Text {
  _ = read(text) catch mistake { return mistake.message() }
  "none"
}

test "what is written reads back the same" (first: Row, others: List<Row>) {
  sequence = sequence_from(first, others)
  expect read(write(sequence), sequence.tools()) == sequence
}

test "any text is read or refused, and never panics" (picks: List<u8>) {
  pieces = ["A+", "A-", "B+", "B-", "C", "(", ")", "+", " ", "é"]
  _ = complaint(picks.map(pick => "{pieces[Int(pick) % pieces.size]}").join(""))
}

test "case, spacing, dashes and group marks are forgiven" {
  expect write(read("a+b + / b-, A–")) == "A+ B+ B− A−"
  expect write(read("(A+) () B+ (B- A-)")) == "A+ B+ (A− B−)"
}

test "cylinders keep their tools, and a new one gets a spare" {
  sequence = read("A+ B+ C+ A- B- C-", [Tool.drill])
  expect sequence.tools() == [Tool.drill, :clamp, :feeder]
}

test "each mistake is explained" {
  expect complaint(" ") == "Write some strokes, such as A+ B+ B− A−."
  expect complaint("A+ F+").starts_with("“F” doesn’t belong here.")
  expect complaint("A+ B A-") == "B needs a + or a − after it."
  expect complaint("A+ A") == "A needs a + or a − after it."
  expect complaint("(A+ A-)") == "A can’t make two strokes in one step."
  expect complaint("A+ B+ A+ B-") == "A+ comes twice with no A− between."
  expect complaint("A+ B- A-") == "B has to end where it began, so add B+."
  expect complaint("A+ C+ A- C-") == "There’s no B. Use the letters in order."
  expect complaint("A+ A- A+ A- A+ A-") == "A can go out and back twice at most."
  for text in ["(A+ B+ A- B-", "A+ A-)", "((A+ B+)) A- B-"] {
    expect complaint(text).starts_with("Brackets go in pairs")
  }
}
