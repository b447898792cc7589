// The lemmas by which each inlet is listed just once.
part of hoses

// The step under which an inlet's hose is listed.
spec fn is_in_step(circuit: Circuit, inlet: Inlet, step: Size) -> Bool {
  sequence = circuit.sequence
  match inlet {
    :gate(:start) => step == 0
    :gate(:switch(switch)) =>
      is_fitted(sequence, switch) and sequence.next_step(switch.arrival.step) == step
    :pilot(:reversing(valve), to) => is_made_by(circuit, Shift { valve, to }, step)
    else => is_for_strokes(sequence, inlet, step)
  }
}

spec fn is_for_strokes(sequence: Sequence, inlet: Inlet, step: Size) -> Bool {
  match inlet {
    :pilot(:of_cylinder(cylinder), position) => {
      pilot = CylinderPilot { cylinder, to: position.end() }
      comes_in(sequence, pilot, has_shuttle(sequence, pilot), step)
    }
    :shuttle(pilot, is_later) =>
      has_shuttle(sequence, pilot) and comes_in(sequence, pilot, is_later, step)
    else => false
  }
}

spec fn cylinder_of(inlet: Inlet) -> Size? {
  match inlet {
    :pilot(:of_cylinder(cylinder), _) => cylinder
    :shuttle(pilot, _) => pilot.cylinder
    else => none
  }
}

spec fn comes_first(circuit: Circuit, inlet: Inlet) -> Bool {
  match inlet {
    :supply(_) | :line(_) | :chamber(_, _) => true
    :pilot(:reversing(valve), to) => is_reset(circuit, Shift { valve, to })
    else => false
  }
}

// The reversing valve whose outlet feeds this inlet, or else 0.
spec fn fed_by(inlet: Inlet) -> Int {
  match inlet {
    :line(line) => max(line, 1)
    :supply(:reversing(valve)) if valve >= 1 => valve + 1
    else => 0
  }
}

spec fn is_listed_before(circuit: Circuit, inlet: Inlet, end: Size) -> Bool {
  (has_inlet(circuit, inlet) and comes_first(circuit, inlet))
    or any step in 0..min(end, circuit.sequence.step_count) { is_in_step(circuit, inlet, step) }
}

proof fn adds_new_inlets(circuit: Circuit, step: Size) {
  require step < circuit.sequence.step_count
  claim every inlet: Inlet {
    if is_in_step(circuit, inlet, step) {
      has_inlet(circuit, inlet) and not is_listed_before(circuit, inlet, step)
    }
  } by {
    prove every other in 0..step { not is_in_step(circuit, inlet, other) } by {
      has_one_step(circuit, inlet, step, other)
    }
  }
}

proof fn all_are_listed(circuit: Circuit) {
  claim every inlet: Inlet {
    has_inlet(circuit, inlet) == is_listed_before(circuit, inlet, circuit.sequence.step_count)
  } by {
    if has_inlet(circuit, inlet) and not comes_first(circuit, inlet) { has_a_step(circuit, inlet) }
  }
}

proof fn has_one_step(circuit: Circuit, inlet: Inlet, step: Size, other: Size) {
  require step < circuit.sequence.step_count and is_in_step(circuit, inlet, step)
  claim has_inlet(circuit, inlet) and not comes_first(circuit, inlet)
  claim if other < circuit.sequence.step_count and is_in_step(circuit, inlet, other) {
    step == other
  }

  match inlet {
    :pilot(:of_cylinder(cylinder), position) => {
      spec pilot = CylinderPilot { cylinder, to: position.end() }
      comes_once(circuit.sequence, pilot, has_shuttle(circuit.sequence, pilot), step, other)
    }
    :shuttle(pilot, is_later) => comes_once(circuit.sequence, pilot, is_later, step, other)
    else => {}
  }
}

proof fn has_a_step(circuit: Circuit, inlet: Inlet) {
  spec sequence = circuit.sequence

  require has_inlet(circuit, inlet) and not comes_first(circuit, inlet)

  claim any step in 0..sequence.step_count { is_in_step(circuit, inlet, step) }

  match inlet {
    :gate(:switch(switch)) => {
      prove is_in_step(circuit, inlet, sequence.next_step(switch.arrival.step))
    }
    :pilot(:reversing(valve), to) => has_a_maker(circuit, Shift { valve, to })
    :pilot(:of_cylinder(cylinder), position) =>
      has_strokes(sequence, CylinderPilot { cylinder, to: position.end() })
    :shuttle(pilot, _) => has_strokes(sequence, pilot)
    else => {}
  }
}

proof fn has_a_maker(circuit: Circuit, shift: Shift) {
  require 1 <= shift.valve <= reversing.valve_count(circuit) and not is_reset(circuit, shift)
  claim any step in 0..circuit.sequence.step_count { is_made_by(circuit, shift, step) }

  prove any step in 0..circuit.lines.size {
    brings_on(
      circuit.sequence,
      circuit.lines,
      step,
      if shift.to == :to_2 { shift.valve } else { 0 },
    )
  }
}

// A rod goes to each end, and has a shuttle for it just if it goes twice.
proof fn has_strokes(sequence: Sequence, pilot: CylinderPilot) {
  require pilot.cylinder < sequence.cylinders.size
  claim any step in 0..sequence.step_count { comes_in(sequence, pilot, false, step) }
  claim goes_twice(sequence, pilot.cylinder) == has_shuttle(sequence, pilot)

  spec strokes = sequence.strokes_of(pilot.cylinder)
  spec first = Int(pilot.to == sequence.home(pilot.cylinder))
  prove comes_in(sequence, pilot, false, strokes[first].step)
  prove if strokes.size == 4 { comes_in(sequence, pilot, true, strokes[first + 2].step) }
}

pub proof fn comes_once(
  sequence: Sequence,
  pilot: CylinderPilot,
  is_later: Bool,
  step: Size,
  other: Size,
) {
  claim if comes_in(sequence, pilot, is_later, step)
      and comes_in(sequence, pilot, is_later, other) {
    step == other
  }

  if comes_in(sequence, pilot, is_later, step) {
    spec strokes = sequence.strokes_of(pilot.cylinder)
    prove strokes.size is 2 | 4
  }
}
