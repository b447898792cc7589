// The proof that the cascade cures every sequence. Nothing here is built into the page.
import ./circuit { Circuit }
import ./grouping { Grouping, moves_once_in_a_group }
import ./sequence { Stroke }
import ./switches { Instant }

// With the cascade, no stroke is ever opposed.
pub proof fn cascade_never_jams(grouping: Grouping, stroke: Stroke) {
  require grouping.sequence.has(stroke)
  claim Circuit.cascade(grouping).opponent(stroke) is none

  if Circuit.cascade(grouping).opponent(stroke) is some(opponent) {
    moves_once_in_a_group(grouping, stroke, opponent)
  }
}

// In either circuit, a stroke gets its signal when it is due.
pub proof fn every_stroke_is_called(circuit: Circuit, step: Size) {
  require step < circuit.sequence.step_count
  claim circuit.is_calling(step, circuit.instant_of(step))
}

// With the cascade, no valve is told to move a rod that should be standing still.
pub proof fn cascade_has_no_false_start(grouping: Grouping, step: Size, cylinder: Size) {
  require step < grouping.sequence.step_count and cylinder < grouping.sequence.cylinders.size
  require not grouping.sequence.moves(step, cylinder)

  spec circuit = Circuit.cascade(grouping)
  spec away = grouping.sequence.end_before(step, cylinder).opposite()
  claim circuit.order(cylinder, away, circuit.instant_of(step)) is none

  if circuit.order(cylinder, away, circuit.instant_of(step)) is some(stroke) {
    if grouping.place_of(stroke.step) < grouping.place_of(step) {
      // The stroke has been made, and its rod is still where it went.
      stays_arrived(grouping, stroke, step)
    } else {
      // The stroke is yet to come, and so is the step that presses its switches.
      waits_for(grouping, grouping.sequence.previous_step(stroke.step), step)
    }
  }
}

// With the cascade, the supply stays on a line until the group's last step has been made.
pub proof fn line_never_changes_early(grouping: Grouping, step: Size, opening: Size) {
  spec circuit = Circuit.cascade(grouping)

  require step < grouping.sequence.step_count and opening < grouping.sequence.step_count

  claim if circuit.opens_group(opening) {
    not circuit.is_triggered(opening, circuit.instant_of(step))
  }

  last = grouping.sequence.previous_step(opening)
  if circuit.opens_group(opening) and grouping.line_of(last) == grouping.line_of(step) {
    waits_for(grouping, last, step)
  }
}

// The step's line has air, and the rods that it doesn't move are in their places. Its own rods may
// be anywhere, and Start may be on or off.
spec fn is_during(circuit: Circuit, step: Size, instant: Instant) -> Bool {
  sequence = circuit.sequence
  step < sequence.step_count
    and instant.ends.size == sequence.cylinders.size
    and instant.live_line == circuit.lines[step]
    and every cylinder, end in instant.ends {
      sequence.moves(step, cylinder) or end == sequence.end_before(step, cylinder)
    }
}

// All of the step's rods have arrived, and Start is on if the step is the cycle's last.
spec fn is_over(circuit: Circuit, step: Size, instant: Instant) -> Bool {
  (instant.is_started or step + 1 < circuit.sequence.step_count)
    and every cylinder, end in instant.ends { end == circuit.sequence.end_after(step, cylinder) }
}

// With the cascade, it doesn't matter which rod of a step leaves or arrives first.
pub proof fn cascade_keeps_its_order(
  grouping: Grouping,
  step: Size,
  instant: Instant,
  other: Size,
  cylinder: Size,
) {
  spec sequence = grouping.sequence
  spec circuit = Circuit.cascade(grouping)
  spec next = sequence.next_step(step)

  require is_during(circuit, step, instant)
  require other < sequence.step_count and cylinder < sequence.cylinders.size

  // The next step gets its trigger just when this one is over, and no other step changes the line.
  claim circuit.is_triggered(next, instant) == is_over(circuit, step, instant)
  claim if other != next and circuit.opens_group(other) { not circuit.is_triggered(other, instant) }

  // Until then, and until the line has changed, no valve is told to leave where this step puts it.
  claim if not is_over(circuit, step, instant) or circuit.opens_group(next) {
    circuit.order(cylinder, sequence.end_after(step, cylinder).opposite(), instant) is none
  }

  spec last = sequence.previous_step(other)
  if other != next
      and circuit.opens_group(other)
      and grouping.line_of(last) == grouping.line_of(step) {
    is_not_triggered(grouping, last, step, instant)
  }

  if circuit.order(cylinder, sequence.end_after(step, cylinder).opposite(), instant)
      is some(stroke) {
    calls_only_next(grouping, stroke, step, instant)
  }
}

// With the cascade, no valve shifts and the supply stays on its line until Start is turned on.
pub proof fn cascade_waits_for_start(grouping: Grouping, step: Size, cylinder: Size) {
  spec sequence = grouping.sequence
  spec circuit = Circuit.cascade(grouping)
  spec rest = circuit.instant_at_rest()

  require step < sequence.step_count and cylinder < sequence.cylinders.size

  claim circuit.order(cylinder, sequence.home(cylinder).opposite(), rest) is none
  claim if circuit.opens_group(step) { not circuit.is_triggered(step, rest) }

  cascade_keeps_its_order(grouping, sequence.previous_step(0), rest, step, cylinder)
}

// The only signal that sends a rod away from where this step leaves it is the next step's own.
proof fn calls_only_next(grouping: Grouping, stroke: Stroke, step: Size, instant: Instant) {
  spec sequence = grouping.sequence
  spec circuit = Circuit.cascade(grouping)

  require is_during(circuit, step, instant) and sequence.has(stroke)
  require circuit.is_fed(stroke.step, instant)
    and stroke.to != sequence.end_after(step, stroke.cylinder)

  claim is_over(circuit, step, instant) and not circuit.opens_group(sequence.next_step(step))

  stands_still(grouping, stroke, step)
  if grouping.place_of(stroke.step) < grouping.place_of(step) {
    stays_arrived(grouping, stroke, step)
  } else if stroke.step != sequence.next_step(step) {
    is_not_triggered(grouping, sequence.previous_step(stroke.step), step, instant)
  }
}

// A later step of the running group moves a rod that this one doesn't, so it can't seem to be over.
proof fn is_not_triggered(grouping: Grouping, later: Size, step: Size, instant: Instant) {
  spec sequence = grouping.sequence
  spec circuit = Circuit.cascade(grouping)

  require is_during(circuit, step, instant) and later < sequence.step_count
  require grouping.line_of(step) == grouping.line_of(later)
  require grouping.place_of(step) < grouping.place_of(later)

  claim not circuit.is_triggered(sequence.next_step(later), instant)

  spec stroke = sequence.strokes_in(later)[0]
  not_yet_left(grouping, stroke, step)
  stands_still(grouping, stroke, step)
}

// Until a step of the running group has been made, one of its switches is still open.
proof fn waits_for(grouping: Grouping, later: Size, step: Size) {
  spec sequence = grouping.sequence

  require step < sequence.step_count and later < sequence.step_count
  require grouping.line_of(step) == grouping.line_of(later)
  require grouping.place_of(step) <= grouping.place_of(later)

  claim any cylinder in 0..sequence.cylinders.size {
    sequence.moves(later, cylinder)
      and sequence.end_before(step, cylinder) != sequence.end_after(later, cylinder)
  }

  not_yet_left(grouping, sequence.strokes_in(later)[0], step)
}

// From a stroke to the end of its group, the rod stays where the stroke took it.
proof fn stays_arrived(grouping: Grouping, stroke: Stroke, step: Size) {
  spec sequence = grouping.sequence

  require sequence.has(stroke) and step < sequence.step_count
  require grouping.line_of(step) == grouping.line_of(stroke.step)
  require grouping.place_of(stroke.step) < grouping.place_of(step)

  claim sequence.end_before(step, stroke.cylinder) == stroke.to

  decreases grouping.place_of(step)

  previous = sequence.previous_step(step)
  if previous != stroke.step {
    stays_arrived(grouping, stroke, previous)
    stands_still(grouping, stroke, previous)
  }
}

// From the start of its group until a stroke, the rod stays at the end that the stroke leaves.
proof fn not_yet_left(grouping: Grouping, stroke: Stroke, step: Size) {
  spec sequence = grouping.sequence

  require sequence.has(stroke) and step < sequence.step_count
  require grouping.line_of(step) == grouping.line_of(stroke.step)
  require grouping.place_of(step) <= grouping.place_of(stroke.step)

  claim sequence.end_before(step, stroke.cylinder) != stroke.to

  decreases grouping.place_of(stroke.step) - grouping.place_of(step)

  if step != stroke.step { not_yet_left(grouping, stroke, sequence.next_step(step)) }
}

proof fn stands_still(grouping: Grouping, stroke: Stroke, step: Size) {
  spec sequence = grouping.sequence

  require sequence.has(stroke) and step < sequence.step_count and step != stroke.step
  require grouping.line_of(step) == grouping.line_of(stroke.step)

  claim not sequence.moves(step, stroke.cylinder)
}
