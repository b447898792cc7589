// The lemmas by which a cascade's lines come on in turn.
part of circuit

spec fn are_lines_of(grouping: Grouping, lines: [Size]) -> Bool {
  lines.size == grouping.sequence.step_count
    and every step, line in lines { line == grouping.line_of(step) }
}

proof fn groups_take_turns(grouping: Grouping, lines: [Size]) {
  spec sequence = grouping.sequence
  spec last = grouping.count() - 1

  require are_lines_of(grouping, lines)

  claim take_turns(sequence, lines) and every line in lines { line < lines.size }

  has_two_groups(grouping)
  prove every place, line in grouping.lines { line <= place }
  prove every line in lines { line <= last }

  prove every line in 0..=last {
    any step in 0..lines.size { brings_on(sequence, lines, step, line) }
  } by {
    is_brought_on(grouping, lines, line, sequence.previous_step(grouping.first_step))
  }
}

// Going back from a step, one comes to the opening of each line up to its own.
proof fn is_brought_on(grouping: Grouping, lines: [Size], line: Size, from: Size) {
  spec sequence = grouping.sequence

  require are_lines_of(grouping, lines) and from < lines.size and line <= lines[from]

  claim any step in 0..lines.size { brings_on(sequence, lines, step, line) }

  decreases grouping.place_of(from)

  has_two_groups(grouping)
  if grouping.place_of(from) > 0 and line <= lines[sequence.previous_step(from)] {
    is_brought_on(grouping, lines, line, sequence.previous_step(from))
  }
}
