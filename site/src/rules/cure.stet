// The proof that the cascade cures every sequence. Nothing here is built into the page.
//
// These four `pub proof fn`s together make README.md's rule, in its order: the cascade waits for
// Start, each step's strokes get their signal, none is opposed, and nothing else sets off.
import ./circuit { Circuit }
import ./grouping { Grouping, moves_once_in_a_group }
import ./sequence { Stroke }
import ./switches { Instant }

part proofs/cure

// With the cascade, no valve shifts and the supply stays on its line until Start is turned on.
pub proof fn cascade_waits_for_start(grouping: Grouping, step: Size, cylinder: Size) {
  spec sequence = grouping.sequence
  spec circuit = Circuit.cascade(grouping)
  spec rest = circuit.instant_at_rest()

  require step < sequence.step_count and cylinder < sequence.cylinders.size

  claim circuit.order(cylinder, sequence.home(cylinder).opposite(), rest) is none
  claim if circuit.opens_group(step) { not circuit.is_triggered(step, rest) }

  cascade_keeps_its_order(grouping, sequence.previous_step(0), rest, step, cylinder)
}

// In either circuit, a stroke gets its signal when it is due.
pub proof fn every_stroke_is_called(circuit: Circuit, step: Size) {
  require step < circuit.sequence.step_count
  claim circuit.is_calling(step, circuit.instant_of(step))
}

// With the cascade, no stroke is ever opposed.
pub proof fn cascade_never_jams(grouping: Grouping, stroke: Stroke) {
  require grouping.sequence.has(stroke)
  claim Circuit.cascade(grouping).opponent(stroke) is none

  if Circuit.cascade(grouping).opponent(stroke) is some(opponent) {
    moves_once_in_a_group(grouping, stroke, opponent)
  }
}

// With the cascade, it doesn't matter which rod of a step leaves or arrives first.
pub proof fn cascade_keeps_its_order(
  grouping: Grouping,
  step: Size,
  instant: Instant,
  other: Size,
  cylinder: Size,
) {
  spec sequence = grouping.sequence
  spec circuit = Circuit.cascade(grouping)
  spec next = sequence.next_step(step)

  require is_during(circuit, step, instant)
  require other < sequence.step_count and cylinder < sequence.cylinders.size

  // The next step gets its trigger just when this one is over, and no other step changes the line.
  claim circuit.is_triggered(next, instant) == is_over(circuit, step, instant)
  claim if other != next and circuit.opens_group(other) { not circuit.is_triggered(other, instant) }

  // Until then, and until the line has changed, no valve is told to leave where this step puts it.
  claim if not is_over(circuit, step, instant) or circuit.opens_group(next) {
    circuit.order(cylinder, sequence.end_after(step, cylinder).opposite(), instant) is none
  }

  spec last = sequence.previous_step(other)
  if other != next
      and circuit.opens_group(other)
      and grouping.line_of(last) == grouping.line_of(step) {
    is_not_triggered(grouping, last, step, instant)
  }

  if circuit.order(cylinder, sequence.end_after(step, cylinder).opposite(), instant)
      is some(stroke) {
    calls_only_next(grouping, stroke, step, instant)
  }
}

// The step's line has air, and the rods that it doesn't move are in their places. Its own rods may
// be anywhere, and Start may be on or off.
spec fn is_during(circuit: Circuit, step: Size, instant: Instant) -> Bool {
  sequence = circuit.sequence
  step < sequence.step_count
    and instant.ends.size == sequence.cylinders.size
    and instant.live_line == circuit.lines[step]
    and every cylinder, end in instant.ends {
      sequence.moves(step, cylinder) or end == sequence.end_before(step, cylinder)
    }
}

// All of the step's rods have arrived, and Start is on if the step is the cycle's last.
spec fn is_over(circuit: Circuit, step: Size, instant: Instant) -> Bool {
  (instant.is_started or step + 1 < circuit.sequence.step_count)
    and every cylinder, end in instant.ends { end == circuit.sequence.end_after(step, cylinder) }
}
