// The lemmas that tie the circuit's code to the faults' wording, which is from the diagram.
part of faults

proof fn jammed_is_stalled(sequence: Sequence, step: Size) {
  require step < sequence.step_count
  claim Circuit.direct(sequence).is_jammed(step) == stalls(sequence, step)

  prove every stroke: Stroke {
    if sequence.has(stroke) {
      (Circuit.direct(sequence).opponent(stroke) is not none)
        == any other: Stroke { is_opposed_by(sequence, stroke, other) }
    }
  }
}

spec fn has_phase(sequence: Sequence, step: Size, phase: Phase) -> Bool {
  step < sequence.step_count and (phase != :at_rest or step == 0)
}

spec fn instant_in(circuit: Circuit, step: Size, phase: Phase) -> Instant {
  match phase {
    :at_rest => circuit.instant_at_rest()
    :due => circuit.instant_of(step)
    :travelling => circuit.instant_during(step)
    :some_gone(gone) => circuit.instant_without(step, gone)
  }
}

proof fn fed_has_air(sequence: Sequence, step: Size, phase: Phase) {
  spec circuit = Circuit.direct(sequence)

  require has_phase(sequence, step, phase)

  claim every stroke: Stroke {
    has_air(sequence, stroke, step, phase)
      == (sequence.has(stroke) and circuit.is_fed(stroke.step, instant_in(circuit, step, phase)))
  }
}

proof fn unopposed_sets_off(sequence: Sequence, step: Size, cylinder: Size, phase: Phase) {
  spec circuit = Circuit.direct(sequence)

  require has_phase(sequence, step, phase)
  require cylinder < sequence.cylinders.size

  spec away = sequence.end_before(step, cylinder).opposite()
  spec found = circuit.unopposed_order(cylinder, away, instant_in(circuit, step, phase))
  claim if found is some(stroke) {
    sequence.has(stroke) and stroke.cylinder == cylinder and sets_off(sequence, stroke, step, phase)
  }

  claim if found is none {
    every stroke: Stroke {
      stroke.cylinder != cylinder or not sets_off(sequence, stroke, step, phase)
    }
  }

  fed_has_air(sequence, step, phase)
}

proof fn all_are_reached(sequence: Sequence, step: Size) {
  require jams(sequence).is_empty() and false_starts(sequence).is_empty()
  require step <= sequence.step_count
  claim is_reached(sequence, step)

  if step > 0 { all_are_reached(sequence, step - 1) }
}

proof fn may_stop_short(sequence: Sequence, step: Size, order: [Size], count: Int) {
  require step < sequence.step_count and 0 <= count <= order.size
  claim if may_leave_in(sequence, step, order) { may_leave_in(sequence, step, order[..count]) }

  if count < order.size {
    may_stop_short(sequence, step, order[..order.size - 1], count)
  }
}
