// The chain of 5/2 valves that gives air to one of a cascade's lines at a time.
//
// Air enters at the last valve, and passes down the chain until a valve at 1→2 turns it into a
// line. If none does, it ends in line I. Lines are counted from 0 here and valves from 1, so a
// valve has the number of the line at its port 2.
import ./circuit { Circuit }
import ./sequence { End }
import ./switches { Trigger }

// The outlet that a 5/2 valve joins its port 1 to, and the pilot that puts it there.
pub table Position | label: Str | outlet: Str | pilot: Str {
  to_2             | "1→2"      | "2"         | "12"
  to_4             | "1→4"      | "4"         | "14"
}

// Where a cylinder's valve is while it sends its rod to this end.
pub fn Position.sending(to: End) -> Position {
  if to == :extended { :to_4 } else { :to_2 }
}

pub fn Position.end(self) -> End {
  if self == :to_4 { :extended } else { :retracted }
}

pub data Shift { valve: Size, to: Position }

// This is also the number of the last one. A direct circuit has none.
pub fn valve_count(circuit: Circuit) -> Size { circuit.line_count() - 1 }

pub fn name(valve: Size) -> Text { "R{valve}" }

// Where a valve comes to rest while this line has air.
pub fn settled(valve: Size, line: Size) -> Position {
  if valve == line { :to_2 } else { :to_4 }
}

// What a group's trigger does to bring its line on.
pub fn shift_for(circuit: Circuit, line: Size) -> Shift {
  if line == 0 {
    Shift { valve: valve_count(circuit), to: :to_4 }
  } else {
    Shift { valve: line, to: :to_2 }
  }
}

// The way that air gets to the pilot that makes this shift.
pub fn pilot_feed(circuit: Circuit, shift: Shift) -> Trigger {
  if shift.to == :to_2 { return trigger_of(circuit, shift.valve) }
  if shift.valve == valve_count(circuit) { return trigger_of(circuit, 0) }

  // Any other valve is reset by the line after its own.
  Trigger { line: shift.valve + 1, switches: [], needs_start: false }
}

fn trigger_of(circuit: Circuit, line: Size) -> Trigger {
  for step in 0..circuit.sequence.step_count {
    if circuit.lines[step] == line and circuit.opens_group(step) { return circuit.trigger(step) }
  }

  panic("no step opens that group")
}
