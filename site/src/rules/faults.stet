// What goes wrong when a sequence is wired directly.
import ./circuit { Circuit }
import ./sequence { Sequence, Stroke }
import ./switches { Switch, is_fitted, names_differ }

// `calling` asks for `stroke`, while `holding` still asks for `opponent`.
pub data Jam { stroke: Stroke, opponent: Stroke, calling: Switch, holding: Switch }

// `stroke` would set off during `step`, which isn't its turn.
pub data FalseStart { step: Size, stroke: Stroke }

// Whether the switch is part of the stroke's trigger.
spec fn starts(sequence: Sequence, switch: Switch, stroke: Stroke) -> Bool {
  is_fitted(sequence, switch) and sequence.next_step(switch.arrival.step) == stroke.step
}

spec fn is_pressed_at(sequence: Sequence, switch: Switch, step: Size) -> Bool {
  sequence.end_before(step, switch.arrival.cylinder) == switch.arrival.to
}

// When `stroke` is due, every switch that starts an opposite stroke of its cylinder is pressed.
// This is worded from the diagram alone, so that it checks the circuit's code too.
spec fn is_opposed_by(sequence: Sequence, stroke: Stroke, opponent: Stroke) -> Bool {
  sequence.has(stroke)
    and sequence.has(opponent)
    and stroke.cylinder == opponent.cylinder
    and stroke.to != opponent.to
    and every cylinder in 0..sequence.cylinders.size {
      not sequence.moves(sequence.previous_step(opponent.step), cylinder)
        or sequence.end_before(stroke.step, cylinder)
          == sequence.end_before(opponent.step, cylinder)
    }
}

// Two switches with different names are pressed at once, and send one valve opposite ways.
spec fn is_real(sequence: Sequence, jam: Jam) -> Bool {
  is_opposed_by(sequence, jam.stroke, jam.opponent)
    and jam.calling.arrival != jam.holding.arrival
    and jam.calling.name() != jam.holding.name()
    and starts(sequence, jam.calling, jam.stroke)
    and starts(sequence, jam.holding, jam.opponent)
    and is_pressed_at(sequence, jam.calling, jam.stroke.step)
    and is_pressed_at(sequence, jam.holding, jam.stroke.step)
}

fn jam_at(sequence: Sequence, stroke: Stroke) -> Jam? {
  proved require sequence.has(stroke)
  claim if result is some(jam) { jam.stroke == stroke and is_real(sequence, jam) }
  claim if result is none {
    every other: Stroke { not is_opposed_by(sequence, stroke, other) }
  }

  circuit = Circuit.direct(sequence)
  opponent = try circuit.opponent(stroke)
  calling = circuit.trigger(stroke.step).switches[0]
  holding = circuit.trigger(opponent.step).switches[0]
  proof names_differ(sequence, calling, holding)
  Jam { stroke, opponent, calling, holding }
}

// Every jam, in the order of the cycle. The machine stalls at the first, and the others are where
// it would stall if it were helped that far.
pub fn jams(sequence: Sequence) -> List<Jam> {
  claim every jam in result { is_real(sequence, jam) }

  // No jam is missed.
  claim every stroke: Stroke {
    every other: Stroke {
      if is_opposed_by(sequence, stroke, other) {
        any jam in result { jam.stroke == stroke }
      }
    }
  }

  var found = List<Jam>()
  strokes = sequence.strokes()
  for at, stroke in strokes {
    invariant every done in strokes[..at] {
      (any jam in found { jam.stroke == done })
        or every other: Stroke { not is_opposed_by(sequence, done, other) }
    }

    if jam_at(sequence, stroke) is some(jam) { found.push(jam) }
  }

  found
}

// Finds another stroke of the jam's step that is free to move, and that would take its rod off a
// switch of the opposing signal.
pub fn release_of(sequence: Sequence, jam: Jam) -> Stroke? {
  circuit = Circuit.direct(sequence)
  opposing = circuit.trigger(jam.opponent.step).switches
  sequence.strokes_in(jam.stroke.step).first_where(stroke => {
    circuit.opponent(stroke) is none
      and opposing.any(switch => switch.arrival.cylinder == stroke.cylinder)
  })
}

// The first strokes to set off out of turn, if any do before the machine has passed a jam. Later
// ones aren't worth reporting, since a real machine has left the diagram by then.
pub fn false_starts(sequence: Sequence) -> List<FalseStart> {
  circuit = Circuit.direct(sequence)
  var found = List<FalseStart>()
  for step in 0..sequence.step_count {
    for cylinder in 0..sequence.cylinders.size {
      if circuit.early_stroke(step, cylinder) is some(stroke) {
        found.push(FalseStart { step, stroke })
      }
    }

    if not found.is_empty() or circuit.is_jammed(step) { break }
  }

  found
}
