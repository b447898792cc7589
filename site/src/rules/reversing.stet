// The chain of 5/2 valves that gives air to one of a cascade's lines at a time.
//
// Air enters at the last valve, and passes down the chain until a valve at 1→2 turns it into a
// line. If none does, it ends in line I. Lines are counted from 0 here and valves from 1, so a
// valve has the number of the line at its port 2.
import ./circuit { Circuit, brings_on }
import ./sequence { End }
import ./switches { Instant, Trigger }

// The outlet that a 5/2 valve joins its port 1 to, and the pilot that puts it there.
pub table Position | label: Str | outlet: Str | pilot: Str {
  to_2             | "1→2"      | "2"         | "12"
  to_4             | "1→4"      | "4"         | "14"
}

// Where a cylinder's valve is while it sends its rod to this end.
pub fn Position.sending(to: End) -> Position {
  if to == :extended { :to_4 } else { :to_2 }
}

pub fn Position.end(self) -> End {
  if self == :to_4 { :extended } else { :retracted }
}

pub data Shift { valve: Size, to: Position }

// This is also the number of the last one. A direct circuit has none.
pub fn valve_count(circuit: Circuit) -> Size { circuit.line_count() - 1 }

pub fn name(valve: Size) -> Text { "R{valve}" }

// Where a valve comes to rest while this line has air.
pub fn settled(valve: Size, line: Size) -> Position {
  if valve == line { :to_2 } else { :to_4 }
}

// What a group's trigger does to bring its line on.
pub fn shift_for(circuit: Circuit, line: Size) -> Shift {
  if line == 0 {
    Shift { valve: valve_count(circuit), to: :to_4 }
  } else {
    Shift { valve: line, to: :to_2 }
  }
}

// The step opens a group, and its trigger goes to the pilot that makes this shift.
pub spec fn is_made_by(circuit: Circuit, shift: Shift, step: Size) -> Bool {
  step < circuit.sequence.step_count
    and circuit.opens_group(step)
    and shift == shift_for(circuit, circuit.lines[step])
}

pub spec fn is_reset(circuit: Circuit, shift: Shift) -> Bool {
  shift.to == :to_4 and shift.valve < valve_count(circuit)
}

// Whether there is air at the pilot that makes this shift.
pub spec fn is_called(circuit: Circuit, shift: Shift, instant: Instant) -> Bool {
  if is_reset(circuit, shift) { return instant.live_line == shift.valve + 1 }
  any step in 0..circuit.sequence.step_count {
    is_made_by(circuit, shift, step) and circuit.is_triggered(step, instant)
  }
}

// The way that air gets to the pilot that makes this shift.
pub fn pilot_feed(circuit: Circuit, shift: Shift) -> Trigger {
  require 1 <= shift.valve <= valve_count(circuit)
  claim if is_reset(circuit, shift) {
    result.line == shift.valve + 1 and result.switches.is_empty() and not result.needs_start
  } else {
    any step in 0..circuit.sequence.step_count {
      is_made_by(circuit, shift, step) and result == circuit.trigger(step)
    }
  }

  if shift.to == :to_2 { return trigger_of(circuit, shift.valve) }
  if shift.valve == valve_count(circuit) { return trigger_of(circuit, 0) }

  // Any other valve is reset by the line after its own.
  Trigger { line: shift.valve + 1, switches: [], needs_start: false }
}

fn trigger_of(circuit: Circuit, line: Size) -> Trigger {
  claim any step in 0..circuit.sequence.step_count {
    brings_on(circuit.sequence, circuit.lines, step, line) and result == circuit.trigger(step)
  }

  for step in 0..circuit.sequence.step_count {
    if circuit.lines[step] == line and circuit.opens_group(step) { return circuit.trigger(step) }
  }

  panic("no step opens that group")
}

// No valve has air on both pilots, wherever the rods are and whichever line is live.
pub proof fn never_told_both_ways(circuit: Circuit, valve: Size, instant: Instant) {
  require 1 <= valve <= valve_count(circuit)
  require instant.ends.size == circuit.sequence.cylinders.size
  claim not (is_called(circuit, Shift { valve, to: :to_2 }, instant)
    and is_called(circuit, Shift { valve, to: :to_4 }, instant))
}

// Air gets down the chain to this line. `positions` begins with R1's.
pub spec fn reaches(positions: [Position], line: Size) -> Bool {
  line <= positions.size
    and (line == 0 or positions[line - 1] == :to_2)
    and every at in line..positions.size { positions[at] == :to_4 }
}

pub spec fn are_settled(circuit: Circuit, positions: [Position], line: Size) -> Bool {
  positions.size == valve_count(circuit)
    and every at, position in positions { position == settled(at + 1, line) }
}

// Settled valves give air to their line, and only the trigger that opens a group can move one.
pub proof fn holds_its_line(
  circuit: Circuit,
  positions: [Position],
  instant: Instant,
  shift: Shift,
) {
  require instant.ends.size == circuit.sequence.cylinders.size
  require are_settled(circuit, positions, instant.live_line)
  require instant.live_line <= valve_count(circuit) and 1 <= shift.valve <= valve_count(circuit)

  claim reaches(positions, instant.live_line)
  claim (is_called(circuit, shift, instant) and shift.to != positions[shift.valve - 1])
    == any step in 0..circuit.sequence.step_count {
      is_made_by(circuit, shift, step) and circuit.is_triggered(step, instant)
    }
}

// That one shift brings the group's line on. Any valve that isn't settled then is being reset.
pub proof fn changes_line(circuit: Circuit, step: Size, positions: [Position], instant: Instant) {
  spec before = circuit.lines[circuit.sequence.previous_step(step)]
  spec line = circuit.lines[step]
  spec shift = shift_for(circuit, line)

  require step < circuit.sequence.step_count and circuit.opens_group(step)
  require positions.size == valve_count(circuit) and instant.live_line == line
  require every at, position in positions {
    position == if at + 1 == shift.valve { shift.to } else { settled(at + 1, before) }
  }

  claim reaches(positions, line)
  claim every at, position in positions {
    to = settled(at + 1, line)
    position == to or is_called(circuit, Shift { valve: at + 1, to }, instant)
  }
}
