// The end switches, and the signals that they pass.
import ./sequence { End, Sequence, Stroke, letter, max_cylinders }

// Every stroke arrives at a switch of its own. So a rod that reaches the same end twice in a cycle
// has two switches there, such as a1 and a1′, and presses them both each time.
pub data Switch { arrival: Stroke, is_second: Bool }

// A 3/2 valve, which passes air while it is pressed.
pub type Gate = start | switch(Switch)

// What the circuit can sense at one instant. A rod that is travelling is at neither end.
pub data Instant { ends: List<End?>, live_line: Size, is_started: Bool }

// A way for air to get from a supply line to a valve. Its switches are in series.
pub data Trigger { line: Size, switches: List<Switch>, needs_start: Bool }

pub fn Switch.name(self) -> Text {
  "{letter(@arrival.cylinder).lower_ascii()}{@arrival.to.digit}{if @is_second { "′" } else { "" }}"
}

pub fn Switch.is_pressed(self, instant: Instant) -> Bool {
  instant.ends[@arrival.cylinder] == @arrival.to
}

pub fn Gate.label(self) -> Text {
  match self {
    :start => "Start"
    :switch(switch) => switch.name()
  }
}

pub fn Gate.is_pressed(self, instant: Instant) -> Bool {
  match self {
    :start => instant.is_started
    :switch(switch) => switch.is_pressed(instant)
  }
}

// The gates in the order that the air meets them, which is Start and then the switches.
pub fn Trigger.gates(self) -> List<Gate> {
  claim result.size == Int(@needs_start) + @switches.size
  claim if @needs_start { result[0] == :start }
  claim every at, switch in @switches { result[Int(@needs_start) + at] == :switch(switch) }

  var gates = List<Gate>()
  if @needs_start { gates.push(:start) }
  for switch in @switches { gates.push(:switch(switch)) }
  gates
}

pub fn Trigger.is_live(self, instant: Instant) -> Bool {
  @line == instant.live_line
    and (instant.is_started or not @needs_start)
    and @switches.all(switch => switch.is_pressed(instant))
}

// The machine has this switch, and it is primed just if its rod has been to that end before.
pub spec fn is_fitted(sequence: Sequence, switch: Switch) -> Bool {
  sequence.has(switch.arrival)
    and switch.is_second
      == any step in 0..switch.arrival.step { sequence.has(Stroke { ..switch.arrival, step }) }
}

pub fn switch_at(sequence: Sequence, arrival: Stroke) -> Switch {
  require sequence.has(arrival)
  claim result.arrival == arrival
  claim is_fitted(sequence, result)

  is_second = sequence.strokes_of(arrival.cylinder)
    .any(other => other.to == arrival.to and other.step < arrival.step)
  Switch { arrival, is_second }
}

// The switches that together report that a step has finished.
pub fn switches_after(sequence: Sequence, step: Size) -> List<Switch> {
  require step < sequence.step_count
  claim not result.is_empty()
  claim every switch in result { is_fitted(sequence, switch) and switch.arrival.step == step }
  claim every cylinder in 0..sequence.cylinders.size {
    sequence.moves(step, cylinder) == any switch in result { switch.arrival.cylinder == cylinder }
  }

  // They are in alphabetical order.
  claim every later in 0..result.size {
    every earlier in 0..later {
      result[earlier].arrival.cylinder < result[later].arrival.cylinder
    }
  }

  sequence.strokes_in(step).map(stroke => switch_at(sequence, stroke))
}

// No two switches of a machine have the same name.
pub proof fn names_differ(sequence: Sequence, one: Switch, other: Switch) {
  require is_fitted(sequence, one) and is_fitted(sequence, other)
  claim if one.name() == other.name() { one == other }

  // Equal names give the same rod and end, and the prime tells two such arrivals apart.
  spelling(one)
  spelling(other)
  if one.name() == other.name() {
    if one.arrival.step < other.arrival.step { arrives_twice_at_most(sequence, one, other) }
    if other.arrival.step < one.arrival.step { arrives_twice_at_most(sequence, other, one) }
  }
}

// A name is a letter, a digit and perhaps a prime, which takes three bytes.
proof fn spelling(switch: Switch) {
  require switch.arrival.cylinder < max_cylinders
  claim switch.name().size == if switch.is_second { 5 } else { 2 }
  claim switch.name()[0] == 'a' + switch.arrival.cylinder
  claim switch.name()[1] == if switch.arrival.to == :extended { '1' } else { '0' }
}

// A rod makes four strokes at most, so one prime is enough.
proof fn arrives_twice_at_most(sequence: Sequence, earlier: Switch, later: Switch) {
  require is_fitted(sequence, earlier) and is_fitted(sequence, later)
  require earlier.arrival.cylinder == later.arrival.cylinder
    and earlier.arrival.to == later.arrival.to
  require earlier.arrival.step < later.arrival.step
  claim later.is_second and not earlier.is_second

  spec strokes = sequence.strokes_of(earlier.arrival.cylinder)
  prove strokes.size is 2 | 4
}
