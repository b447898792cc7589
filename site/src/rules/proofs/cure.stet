// The lemmas by which no stroke or change of line comes early, since a rod moves once in a group.
part of cure

// The only signal that sends a rod away from where this step leaves it is the next step's own.
proof fn calls_only_next(grouping: Grouping, stroke: Stroke, step: Size, instant: Instant) {
  spec sequence = grouping.sequence
  spec circuit = Circuit.cascade(grouping)

  require is_during(circuit, step, instant) and sequence.has(stroke)
  require circuit.is_fed(stroke.step, instant)
    and stroke.to != sequence.end_after(step, stroke.cylinder)

  claim is_over(circuit, step, instant) and not circuit.opens_group(sequence.next_step(step))

  stands_still(grouping, stroke, step)
  if grouping.place_of(stroke.step) < grouping.place_of(step) {
    stays_arrived(grouping, stroke, step)
  } else if stroke.step != sequence.next_step(step) {
    is_not_triggered(grouping, sequence.previous_step(stroke.step), step, instant)
  }
}

// A later step of the running group moves a rod that this one doesn't, so it can't seem to be over.
proof fn is_not_triggered(grouping: Grouping, later: Size, step: Size, instant: Instant) {
  spec sequence = grouping.sequence
  spec circuit = Circuit.cascade(grouping)

  require is_during(circuit, step, instant) and later < sequence.step_count
  require grouping.line_of(step) == grouping.line_of(later)
  require grouping.place_of(step) < grouping.place_of(later)

  claim not circuit.is_triggered(sequence.next_step(later), instant)

  spec stroke = sequence.strokes_in(later)[0]
  not_yet_left(grouping, stroke, step)
  stands_still(grouping, stroke, step)
}

// From a stroke to the end of its group, the rod stays where the stroke took it.
proof fn stays_arrived(grouping: Grouping, stroke: Stroke, step: Size) {
  spec sequence = grouping.sequence

  require sequence.has(stroke) and step < sequence.step_count
  require grouping.line_of(step) == grouping.line_of(stroke.step)
  require grouping.place_of(stroke.step) < grouping.place_of(step)

  claim sequence.end_before(step, stroke.cylinder) == stroke.to

  decreases grouping.place_of(step)

  previous = sequence.previous_step(step)
  if previous != stroke.step {
    stays_arrived(grouping, stroke, previous)
    stands_still(grouping, stroke, previous)
  }
}

// From the start of its group until a stroke, the rod stays at the end that the stroke leaves.
proof fn not_yet_left(grouping: Grouping, stroke: Stroke, step: Size) {
  spec sequence = grouping.sequence

  require sequence.has(stroke) and step < sequence.step_count
  require grouping.line_of(step) == grouping.line_of(stroke.step)
  require grouping.place_of(step) <= grouping.place_of(stroke.step)

  claim sequence.end_before(step, stroke.cylinder) != stroke.to

  decreases grouping.place_of(stroke.step) - grouping.place_of(step)

  if step != stroke.step { not_yet_left(grouping, stroke, sequence.next_step(step)) }
}

proof fn stands_still(grouping: Grouping, stroke: Stroke, step: Size) {
  spec sequence = grouping.sequence

  require sequence.has(stroke) and step < sequence.step_count and step != stroke.step
  require grouping.line_of(step) == grouping.line_of(stroke.step)

  claim not sequence.moves(step, stroke.cylinder)
}
