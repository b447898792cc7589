// How far the preview has got. The rods follow the diagram, and stop at a step that is jammed.
import ./circuit { Circuit }
import ./sequence { End, Sequence }
import ./switches { Instant }

// These are milliseconds into a step. The supply changes line first, if it has to. Then the valves
// shift, and then the rods travel.
pub const line_changed = 250
pub const valves_shifted = 500
pub const rods_arrived = 1400

pub type Elapsed = Int where 0 <= it < rods_arrived

pub data Playhead { step: Size = 0, elapsed: Elapsed = 0, is_started: Bool = false }

// A step with its signals given, just before its rods move.
pub fn Playhead.at(step: Size) -> Playhead {
  Playhead { step, elapsed: valves_shifted, is_started: true }
}

// Time that is left over at the end of a step is dropped, so that no step can be skipped.
pub fn Playhead.after(self, circuit: Circuit, ms: u16) -> Playhead {
  require @step < circuit.sequence.step_count
  claim never panics
  claim result.step < circuit.sequence.step_count and result.is_started

  // No rod moves in a jammed step, and the preview never gets past one.
  claim if circuit.is_jammed(@step) { result.step == @step and result.elapsed <= valves_shifted }

  // It comes to a stall there, which is what makes the page name the jam.
  claim if circuit.is_jammed(@step) { result.is_stalled(circuit) }

  // Nothing else stops it.
  claim if not circuit.is_jammed(@step) and ms > 0 {
    (result.step == @step and result.elapsed > @elapsed)
      or result.step == circuit.sequence.next_step(@step)
  }

  // A step isn't left until its rods have had their time, and the next is shown from its beginning.
  claim if result.step != @step { @elapsed + ms >= rods_arrived and result.elapsed == 0 }

  elapsed = @elapsed + ms
  if circuit.is_jammed(@step) {
    Playhead.at(@step)
  } else if elapsed < rods_arrived {
    Playhead { step: @step, elapsed, is_started: true }
  } else {
    Playhead { step: circuit.sequence.next_step(@step), elapsed: 0, is_started: true }
  }
}

pub fn Playhead.is_stalled(self, circuit: Circuit) -> Bool {
  claim if result { circuit.is_jammed(@step) }

  @is_started and circuit.is_jammed(@step)
}

// How much of this step's strokes has been made, from 0 to 1.
pub fn Playhead.travel(self) -> F64 {
  F64(max(@elapsed - valves_shifted, 0)) / F64(rods_arrived - valves_shifted)
}

// How far out a rod is, from 0 to 1.
pub fn Playhead.extension(self, circuit: Circuit, cylinder: Size) -> F64 {
  // A rod is drawn where its step begins until its valve has shifted, and so all through a stall.
  claim if @elapsed <= valves_shifted {
    result == if circuit.sequence.end_before(@step, cylinder) == :extended { 1.0 } else { 0.0 }
  }

  from = F64(Int(circuit.sequence.end_before(@step, cylinder)))
  to = F64(Int(circuit.sequence.end_after(@step, cylinder)))
  from + (to - from) * @travel()
}

// The end that a cylinder's valve is sending its rod to.
pub fn Playhead.valve(self, circuit: Circuit, cylinder: Size) -> End {
  // No valve shifts in a jammed step, and in any other they shift before their rods move.
  claim if circuit.is_jammed(@step) { result == circuit.sequence.end_before(@step, cylinder) }
  claim if not circuit.is_jammed(@step) and @elapsed >= valves_shifted {
    result == circuit.sequence.end_after(@step, cylinder)
  }

  if @elapsed < line_changed or circuit.is_jammed(@step) {
    circuit.sequence.end_before(@step, cylinder)
  } else {
    circuit.sequence.end_after(@step, cylinder)
  }
}

pub fn Playhead.instant(self, circuit: Circuit) -> Instant {
  // Before Run is pressed, the bench shows the instant that the claims about Start speak of.
  claim if self == (Playhead {}) { result == circuit.instant_at_rest() }

  // A rod presses the switches at the end that it is at, and none while it travels.
  claim every cylinder, end in result.ends {
    if @elapsed > valves_shifted and circuit.sequence.moves(@step, cylinder) {
      end is none
    } else {
      end == circuit.sequence.end_before(@step, cylinder)
    }
  }

  if @elapsed > valves_shifted { return circuit.instant_during(@step) }
  var instant = circuit.instant_of(@step)
  instant.is_started = @is_started
  if @elapsed < line_changed { instant.live_line = circuit.trigger(@step).line }
  instant
}

// The caption says that a step's strokes start unless the machine is stalled. So it is stalled just
// when the bench shows air on both pilots of a rod that is due.
pub proof fn stalls_when_told_both_ways(playhead: Playhead, sequence: Sequence) {
  spec circuit = Circuit.direct(sequence)
  spec shown = playhead.instant(circuit)

  require playhead.is_started and playhead.step < sequence.step_count
  require playhead.elapsed <= valves_shifted

  claim playhead.is_stalled(circuit) == any cylinder in 0..sequence.cylinders.size {
    sequence.moves(playhead.step, cylinder)
      and every to: End { circuit.order(cylinder, to, shown) is not none }
  }
}
