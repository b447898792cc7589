// The end switches, and the signals that they pass.
import ./sequence { End, Sequence, Stroke, letter }

// Every stroke arrives at a switch of its own. So a rod that reaches the same end twice in a cycle
// has two switches there, such as a1 and a1′, and presses them both each time.
pub data Switch { arrival: Stroke, is_second: Bool }

// What the circuit can sense at one instant. A rod that is travelling is at neither end.
pub data Instant { ends: List<End?>, live_line: Size, is_started: Bool }

// A way for air to get from a supply line to a valve. Its switches are in series.
pub data Trigger { line: Size, switches: List<Switch>, needs_start: Bool }

pub fn Switch.name(self) -> Text {
  "{letter(@arrival.cylinder).lower_ascii()}{@arrival.to.digit}{if @is_second { "′" } else { "" }}"
}

pub fn Switch.is_pressed(self, instant: Instant) -> Bool {
  instant.ends[@arrival.cylinder] == @arrival.to
}

pub fn Trigger.is_live(self, instant: Instant) -> Bool {
  @line == instant.live_line
    and (instant.is_started or not @needs_start)
    and @switches.all(switch => switch.is_pressed(instant))
}

pub fn switch_at(sequence: Sequence, arrival: Stroke) -> Switch {
  claim result.arrival == arrival

  is_second = sequence.strokes_of(arrival.cylinder)
    .any(other => other.to == arrival.to and other.step < arrival.step)
  Switch { arrival, is_second }
}

// The switches that together report that a step has finished.
pub fn switches_after(sequence: Sequence, step: Size) -> List<Switch> {
  require step < sequence.step_count
  claim not result.is_empty()
  claim every switch in result { sequence.has(switch.arrival) and switch.arrival.step == step }
  claim every cylinder in 0..sequence.cylinders.size {
    sequence.moves(step, cylinder) == any switch in result { switch.arrival.cylinder == cylinder }
  }

  sequence.strokes_in(step).map(stroke => switch_at(sequence, stroke))
}
