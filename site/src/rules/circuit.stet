// The circuit that runs a sequence.
//
// Each cylinder has a valve with a pilot on either side, and stays as it is unless exactly one
// pilot has air. Start is a switch that stays on, so the machine goes round until it is stopped.
import ./grouping { Grouping, has_two_groups }
import ./sequence { End, Sequence, Stroke }
import ./switches { Instant, Trigger, switches_after }

part proofs/circuit

// `lines` has the supply line that is live during each step.
pub type Circuit { pub readonly sequence: Sequence, pub readonly lines: List<Size> }
  claim @lines.size == @sequence.step_count
  claim every line in @lines { line < @lines.size }
  claim take_turns(@sequence, @lines)

pub spec fn brings_on(sequence: Sequence, lines: [Size], step: Size, line: Size) -> Bool {
  step < lines.size and lines[step] == line and lines[sequence.previous_step(step)] != line
}

// Each line follows the one before it, and the first follows the last. If there are several, each
// is brought on by just one step.
pub spec fn take_turns(sequence: Sequence, lines: [Size]) -> Bool {
  opaque
  last = lines.max() else 0
  lines.size == sequence.step_count
    and (every step, line in lines {
      before = lines[sequence.previous_step(step)]
      line == before or line == if before == last { 0 } else { before + 1 }
    })
    and (every step, line in lines {
      every other in 0..lines.size {
        step == other
          or not (brings_on(sequence, lines, step, line)
            and brings_on(sequence, lines, other, line))
      }
    })
    and every line in 0..=last {
      last == 0 or any step in 0..lines.size { brings_on(sequence, lines, step, line) }
    }
}

// The obvious circuit, in which every switch has air all the time.
pub fn Circuit.direct(take sequence: Sequence) -> Circuit {
  claim result.sequence == old sequence and every line in result.lines { line == 0 }

  lines = List.filled(sequence.step_count, Size(0))
  Circuit { sequence, lines }
}

// The cure, in which each switch has air only while its own group is running.
pub fn Circuit.cascade(grouping: Grouping) -> Circuit {
  claim never panics
  claim result.sequence == grouping.sequence
  claim every step, line in result.lines { line == grouping.line_of(step) }

  lines = List.filled_by(grouping.sequence.step_count, step => grouping.line_of(step))
  proof groups_take_turns(grouping, lines)
  Circuit { sequence: grouping.sequence, lines }
}

pub fn Circuit.line_count(self) -> Size { (@lines.max() else 0) + 1 }

// The trigger of a step that opens a group doesn't go to a cylinder's valve. It changes the supply
// over to the group's line, and that line makes the step's strokes.
pub fn Circuit.opens_group(self, step: Size) -> Bool {
  @lines[step] != @lines[@sequence.previous_step(step)]
}

// The signal that a step may begin, which comes from the switches that the step before it reached.
pub fn Circuit.trigger(self, step: Size) -> Trigger {
  previous = @sequence.previous_step(step)
  Trigger {
    line: @lines[previous],
    switches: switches_after(@sequence, previous),
    needs_start: step == 0,
  }
}

// The way that air gets to the pilots that make this step's strokes.
pub fn Circuit.pilot_feed(self, step: Size) -> Trigger {
  if not @opens_group(step) { return @trigger(step) }
  Trigger { line: @lines[step], switches: [], needs_start: false }
}

// The instant at which a step is due, if all has gone by the diagram until then.
pub fn Circuit.instant_of(self, step: Size) -> Instant {
  require step < @sequence.step_count
  claim never panics

  Instant {
    ends: @sequence.cylinders.map(cylinder => some(cylinder.ends[step])),
    live_line: @lines[step],
    is_started: true,
  }
}

// The machine before Start is turned on, with the supply where the last cycle left it.
pub fn Circuit.instant_at_rest(self) -> Instant {
  Instant { ..@instant_of(0), live_line: @lines[@sequence.previous_step(0)], is_started: false }
}

// Any instant at which a step's rods are on their way.
pub fn Circuit.instant_during(self, step: Size) -> Instant {
  require step < @sequence.step_count
  claim result.live_line == @lines[step] and result.is_started
  claim result.ends.size == @sequence.cylinders.size
  claim every cylinder, end in result.ends {
    if @sequence.moves(step, cylinder) {
      end is none
    } else {
      end == @sequence.end_before(step, cylinder)
    }
  }

  var instant = @instant_of(step)
  for stroke in @sequence.strokes_in(step) { instant.ends[stroke.cylinder] = none }
  instant
}

// The instant at which these rods have left their switches, and the rest of the step is waiting.
pub fn Circuit.instant_without(self, step: Size, gone: [Size]) -> Instant {
  require step < @sequence.step_count
  claim never panics

  due = @instant_of(step)
  ends = List.filled_by(due.ends.size, rod => if gone.has(rod) { none } else { due.ends[rod] })
  Instant { ..due, ends }
}

// What it means for a step's trigger to be live, in terms of the diagram.
pub spec fn Circuit.is_triggered(self, step: Size, instant: Instant) -> Bool {
  previous = @sequence.previous_step(step)
  @lines[previous] == instant.live_line
    and (instant.is_started or step != 0)
    and every cylinder in 0..@sequence.cylinders.size {
      not @sequence.moves(previous, cylinder)
        or instant.ends[cylinder] == @sequence.end_before(step, cylinder)
    }
}

// That is what the trigger's pipe does, whether it goes to a cylinder's valve or a reversing one.
pub proof fn trigger_is_piped(circuit: Circuit, step: Size, instant: Instant) {
  require step < circuit.sequence.step_count
    and instant.ends.size == circuit.sequence.cylinders.size
  claim if circuit.trigger(step).is_live(instant) returns is_live {
    is_live == circuit.is_triggered(step, instant)
  }
}

pub spec fn Circuit.is_fed(self, step: Size, instant: Instant) -> Bool {
  if @opens_group(step) { @lines[step] == instant.live_line } else { @is_triggered(step, instant) }
}

// Whether there is air at the pilots that make this step's strokes.
pub fn Circuit.is_calling(self, step: Size, instant: Instant) -> Bool {
  require step < @sequence.step_count and instant.ends.size == @sequence.cylinders.size
  claim result == @is_fed(step, instant)

  @pilot_feed(step).is_live(instant)
}

// Finds a stroke whose signal is telling the cylinder's valve to send the rod to this end.
pub fn Circuit.order(self, cylinder: Size, to: End, instant: Instant) -> Stroke? {
  require cylinder < @sequence.cylinders.size and instant.ends.size == @sequence.cylinders.size
  claim if result is some(stroke) {
    @sequence.has(stroke)
      and stroke.cylinder == cylinder
      and stroke.to == to
      and @is_fed(stroke.step, instant)
  }

  claim if result is none {
    every step in 0..@sequence.step_count {
      not (@sequence.has(Stroke { step, cylinder, to }) and @is_fed(step, instant))
    }
  }

  for step in 0..@sequence.step_count {
    stroke = Stroke { step, cylinder, to }
    if @sequence.has(stroke) and @is_calling(step, instant) { return stroke }
  }

  none
}

// Finds the stroke whose trigger is still pushing the valve the other way when this one is due.
pub fn Circuit.opponent(self, stroke: Stroke) -> Stroke? {
  @order(stroke.cylinder, stroke.to.opposite(), @instant_of(stroke.step))
}

pub fn Circuit.is_jammed(self, step: Size) -> Bool {
  require step < @sequence.step_count
  claim result == any stroke: Stroke {
    @sequence.has(stroke) and stroke.step == step and @opponent(stroke) is not none
  }

  @sequence.strokes_in(step).any(stroke => @opponent(stroke) is not none)
}

// Finds a stroke that would set off in this step, although the diagram has its rod standing still.
// A rod that moves in the first step has to stand still too, until Start.
pub fn Circuit.early_stroke(self, step: Size, cylinder: Size) -> Stroke? {
  away = @sequence.end_before(step, cylinder).opposite()
  if @sequence.moves(step, cylinder) {
    return if step == 0 { @unopposed_order(cylinder, away, @instant_at_rest()) } else { none }
  }

  if @unopposed_order(cylinder, away, @instant_of(step)) is some(stroke) { return stroke }

  // A signal that holds the valve may be let go as the step's rods leave their switches.
  stroke = try @unopposed_order(cylinder, away, @instant_during(step))
  if @is_jammed(step) { none } else { stroke }
}

// Finds a stroke whose signal would shift the valve, since the other pilot has no air.
pub fn Circuit.unopposed_order(self, cylinder: Size, to: End, instant: Instant) -> Stroke? {
  if @order(cylinder, to.opposite(), instant) is not none { return none }
  @order(cylinder, to, instant)
}
