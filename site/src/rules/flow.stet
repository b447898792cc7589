// The proof that air goes through the sheet's hoses just as it does through the circuit. So all
// that cure.stet, reversing.stet, faults.stet and timing.stet prove of the pilots holds for a bench
// that is piped from the sheet. Nothing here is built into the page.
import ./circuit { Circuit }
import ./hoses { Hose, comes_once }
import ./plan {
  build, carries, comes_in, ends_trigger, feeds, gives_signal, has_inlet, has_line, has_outlet,
  has_shuttle, is_right, signals,
}
import ./ports { CylinderPilot, Inlet, Outlet }
import ./reversing {
  Position, Shift, is_called, is_made_by, is_reset, never_told_both_ways, reaches, valve_count,
}
import ./sequence { End, Stroke }
import ./switches { Instant }

// A real bench at one instant, with its valves and rods anywhere. `air` has the outlets that have
// air, and `chain` begins with R1.
pub data Rig {
  hoses: List<Hose>,
  valves: List<Position>,
  chain: List<Position>,
  ends: List<End?>,
  is_started: Bool,
  air: Set<Outlet>,
}

pub spec fn Rig.is_fed(self, inlet: Inlet) -> Bool {
  any hose in @hoses { hose.to == inlet and @air.has(hose.from) }
}

// How each kind of part works.
spec fn Rig.gives_air(self, outlet: Outlet) -> Bool {
  match outlet {
    :air => true
    :line(line) => @is_fed(:line(line))
    :valve(:of_cylinder(cylinder), position) =>
      @valves.get(cylinder) == position and @is_fed(:supply(:of_cylinder(cylinder)))
    :valve(:reversing(valve), position) =>
      @chain.get(valve - 1) == position and @is_fed(:supply(:reversing(valve)))
    :gate(:start) => @is_started and @is_fed(:gate(:start))
    :gate(:switch(switch)) => switch.arrival.cylinder < @ends.size
      and @ends[switch.arrival.cylinder] == switch.arrival.to
      and @is_fed(:gate(:switch(switch)))
    :shuttle(pilot) => @is_fed(:shuttle(pilot, false)) or @is_fed(:shuttle(pilot, true))
  }
}

spec fn Rig.works(self, circuit: Circuit) -> Bool {
  opaque
  build(circuit, @hoses) and every outlet: Outlet { @air.has(outlet) == @gives_air(outlet) }
}

// It is piped from the circuit's sheet, and the air is on.
pub spec fn Rig.is_built(self, circuit: Circuit) -> Bool {
  @works(circuit)
    and @valves.size == circuit.sequence.cylinders.size
    and @ends.size == circuit.sequence.cylinders.size
    and @chain.size == valve_count(circuit)
}

// The circuit's view of it.
pub spec fn Rig.is_at(self, instant: Instant) -> Bool {
  instant.ends == @ends and instant.is_started == @is_started and reaches(@chain, instant.live_line)
}

// In a cascade exactly one line has air, even if the reversing valves haven't settled.
pub proof fn one_line_has_air(circuit: Circuit, rig: Rig) {
  require rig.is_built(circuit) and valve_count(circuit) > 0
  claim any live in 0..=valve_count(circuit) {
    reaches(rig.chain, live)
      and every line in 0..=valve_count(circuit) { rig.air.has(:line(line)) == (line == live) }
  }

  reaches_a_line(rig.chain, rig.chain.size)
  prove every line in 0..=valve_count(circuit) {
    rig.air.has(:line(line)) == reaches(rig.chain, line)
  } by {
    line_has_air(circuit, rig, line)
  }
}

// A reversing valve's pilots have air just when the circuit says so, and never both at once.
pub proof fn reversing_valve_is_piped(circuit: Circuit, rig: Rig, instant: Instant, valve: Size) {
  require rig.is_built(circuit) and rig.is_at(instant) and 1 <= valve <= valve_count(circuit)
  claim every to: Position {
    rig.is_fed(:pilot(:reversing(valve), to)) == is_called(circuit, Shift { valve, to }, instant)
  }

  claim not (rig.is_fed(:pilot(:reversing(valve), :to_2))
    and rig.is_fed(:pilot(:reversing(valve), :to_4)))

  // Each pilot has air as in the circuit, where the two are fed from different lines.
  shift_has_air(circuit, rig, instant, Shift { valve, to: :to_2 })
  shift_has_air(circuit, rig, instant, Shift { valve, to: :to_4 })
  never_told_both_ways(circuit, valve, instant)
}

// So do a cylinder's valve's, and the rod is sent where that valve says.
pub proof fn cylinder_is_piped(
  circuit: Circuit,
  rig: Rig,
  instant: Instant,
  cylinder: Size,
  to: End,
) {
  spec position = Position.sending(to)

  require rig.is_built(circuit)
    and rig.is_at(instant)
    and cylinder < circuit.sequence.cylinders.size

  claim rig.is_fed(:pilot(:of_cylinder(cylinder), position))
    == (circuit.order(cylinder, to, instant) is not none)
  claim rig.is_fed(:chamber(cylinder, to)) == (rig.valves[cylinder] == position)

  pilot_has_air(circuit, rig, instant, CylinderPilot { cylinder, to })
  chamber_has_air(circuit, rig, cylinder, to)
}

// An inlet has air just if each outlet that could feed it has, since it has one hose.
proof fn is_fed_if(circuit: Circuit, rig: Rig, inlet: Inlet, has_air: Bool) {
  require rig.works(circuit) and has_inlet(circuit, inlet)
  require every outlet: Outlet {
    if has_outlet(circuit, outlet) and feeds(circuit, outlet, inlet) {
      rig.air.has(outlet) == has_air
    }
  }

  claim rig.is_fed(inlet) == has_air
}

proof fn chamber_has_air(circuit: Circuit, rig: Rig, cylinder: Size, to: End) {
  require rig.is_built(circuit) and cylinder < circuit.sequence.cylinders.size
  claim rig.is_fed(:chamber(cylinder, to)) == (rig.valves[cylinder] == Position.sending(to))

  is_fed_if(circuit, rig, :supply(:of_cylinder(cylinder)), true)
  is_fed_if(circuit, rig, :chamber(cylinder, to), rig.valves[cylinder] == Position.sending(to))
}

spec fn passes(chain: [Position], from: Size) -> Bool {
  every at in from..chain.size { chain[at] == :to_4 }
}

proof fn reaches_a_line(chain: [Position], from: Size) {
  require from <= chain.size and passes(chain, from)
  claim any line in 0..=chain.size { reaches(chain, line) }

  decreases from

  if from > 0 and chain[from - 1] == :to_4 { reaches_a_line(chain, from - 1) }
}

proof fn supply_has_air(circuit: Circuit, rig: Rig, valve: Size) {
  require rig.is_built(circuit) and 1 <= valve <= valve_count(circuit)
  claim rig.is_fed(:supply(:reversing(valve))) == passes(rig.chain, valve)

  decreases rig.chain.size - valve

  if valve < rig.chain.size { supply_has_air(circuit, rig, valve + 1) }
}

proof fn line_has_air(circuit: Circuit, rig: Rig, line: Size) {
  require rig.is_built(circuit) and has_line(circuit, line)
  claim rig.air.has(:line(line)) == reaches(rig.chain, line)

  supply_has_air(circuit, rig, max(line, 1))
  is_fed_if(circuit, rig, :line(line), reaches(rig.chain, line))
}

proof fn rail_has_air(circuit: Circuit, rig: Rig, instant: Instant, line: Size) {
  require rig.is_built(circuit) and rig.is_at(instant) and line <= valve_count(circuit)
  claim rig.air.has(if valve_count(circuit) == 0 { :air } else { :line(line) })
    == (line == instant.live_line)

  if valve_count(circuit) > 0 { line_has_air(circuit, rig, line) }
}

// Air gets past Start and the switches that the first `passed` cylinders have in a step's trigger.
spec fn gets_past(circuit: Circuit, step: Size, passed: Size, instant: Instant) -> Bool {
  previous = circuit.sequence.previous_step(step)
  circuit.lines[previous] == instant.live_line
    and (instant.is_started or step != 0)
    and every rod in 0..passed {
      not circuit.sequence.moves(previous, rod)
        or instant.ends[rod] == circuit.sequence.end_before(step, rod)
    }
}

proof fn gate_has_air(
  circuit: Circuit,
  rig: Rig,
  instant: Instant,
  step: Size,
  passed: Size,
  outlet: Outlet,
) {
  require rig.is_built(circuit) and rig.is_at(instant) and carries(circuit, step, passed, outlet)
  claim rig.air.has(outlet) == gets_past(circuit, step, passed, instant)

  decreases passed

  spec line = circuit.lines[circuit.sequence.previous_step(step)]
  rail_has_air(circuit, rig, instant, line)
  if outlet is :gate(:switch(switch)) {
    spec rod = switch.arrival.cylinder
    prove every before: Outlet {
      if carries(circuit, step, rod, before) {
        rig.air.has(before) == gets_past(circuit, step, rod, instant)
      }
    } by {
      gate_has_air(circuit, rig, instant, step, rod, before)
    }

    is_fed_if(circuit, rig, :gate(:switch(switch)), gets_past(circuit, step, rod, instant))
  } else if step == 0 {
    is_fed_if(circuit, rig, :gate(:start), line == instant.live_line)
  }
}

proof fn trigger_has_air(circuit: Circuit, rig: Rig, instant: Instant, step: Size, outlet: Outlet) {
  require rig.is_built(circuit) and rig.is_at(instant) and ends_trigger(circuit, step, outlet)
  claim rig.air.has(outlet) == circuit.is_triggered(step, instant)

  gate_has_air(circuit, rig, instant, step, circuit.sequence.cylinders.size, outlet)
}

proof fn shift_has_air(circuit: Circuit, rig: Rig, instant: Instant, shift: Shift) {
  spec inlet = Inlet.pilot(:reversing(shift.valve), shift.to)

  require rig.is_built(circuit) and rig.is_at(instant) and 1 <= shift.valve <= valve_count(circuit)

  claim rig.is_fed(inlet) == is_called(circuit, shift, instant)

  if is_reset(circuit, shift) { rail_has_air(circuit, rig, instant, shift.valve + 1) }
  prove every step in 0..circuit.sequence.step_count {
    every outlet: Outlet {
      if is_made_by(circuit, shift, step) and ends_trigger(circuit, step, outlet) {
        rig.air.has(outlet) == is_called(circuit, shift, instant)
      }
    }
  } by {
    trigger_has_air(circuit, rig, instant, step, outlet)
  }
}

// The signal for the first of a pilot's strokes has air, or that for the second.
spec fn is_signalled(
  circuit: Circuit,
  pilot: CylinderPilot,
  is_later: Bool,
  instant: Instant,
) -> Bool {
  any step in 0..circuit.sequence.step_count {
    comes_in(circuit.sequence, pilot, is_later, step) and circuit.is_fed(step, instant)
  }
}

proof fn step_has_air(circuit: Circuit, rig: Rig, instant: Instant, step: Size, outlet: Outlet) {
  require rig.is_built(circuit) and rig.is_at(instant) and gives_signal(circuit, step, outlet)
  claim rig.air.has(outlet) == circuit.is_fed(step, instant)

  if circuit.opens_group(step) {
    rail_has_air(circuit, rig, instant, circuit.lines[step])
  } else {
    trigger_has_air(circuit, rig, instant, step, outlet)
  }
}

proof fn signal_has_air(
  circuit: Circuit,
  rig: Rig,
  instant: Instant,
  pilot: CylinderPilot,
  is_later: Bool,
) {
  spec sequence = circuit.sequence

  require rig.is_built(circuit) and rig.is_at(instant)

  claim every outlet: Outlet {
    if signals(circuit, pilot, is_later, outlet) {
      rig.air.has(outlet) == is_signalled(circuit, pilot, is_later, instant)
    }
  }

  prove every step in 0..sequence.step_count {
    every other in 0..sequence.step_count {
      if comes_in(sequence, pilot, is_later, step) and comes_in(sequence, pilot, is_later, other) {
        step == other
      }
    }
  } by {
    comes_once(sequence, pilot, is_later, step, other)
  }

  prove every step in 0..sequence.step_count {
    every outlet: Outlet {
      if gives_signal(circuit, step, outlet) {
        rig.air.has(outlet) == circuit.is_fed(step, instant)
      }
    }
  } by {
    step_has_air(circuit, rig, instant, step, outlet)
  }
}

proof fn pilot_has_air(circuit: Circuit, rig: Rig, instant: Instant, pilot: CylinderPilot) {
  spec sequence = circuit.sequence
  spec inlet = Inlet.pilot(:of_cylinder(pilot.cylinder), Position.sending(pilot.to))

  require rig.is_built(circuit) and rig.is_at(instant) and pilot.cylinder < sequence.cylinders.size

  claim rig.is_fed(inlet) == any step in 0..sequence.step_count {
    sequence.has(Stroke { step, cylinder: pilot.cylinder, to: pilot.to })
      and circuit.is_fed(step, instant)
  }

  spec first = is_signalled(circuit, pilot, false, instant)
  spec second = is_signalled(circuit, pilot, true, instant)

  // The first signal is always piped, and a shuttle adds the second.
  signal_has_air(circuit, rig, instant, pilot, false)
  if has_shuttle(sequence, pilot) {
    signal_has_air(circuit, rig, instant, pilot, true)
    is_fed_if(circuit, rig, :shuttle(pilot, false), first)
    is_fed_if(circuit, rig, :shuttle(pilot, true), second)
  }

  is_fed_if(circuit, rig, inlet, first or second)
}
