// README.md's parts and ports, in words that claims can use. Nothing here is built into the page.
import ./circuit { Circuit }
import ./hoses { Hose }
import ./ports { CylinderPilot, Inlet, Outlet, Part }
import ./reversing { Position, Shift, is_made_by, is_reset, valve_count }
import ./sequence { Sequence, Stroke }
import ./switches { Switch, is_fitted }

// The first of this pilot's strokes is made in this step, or the second.
pub spec fn comes_in(sequence: Sequence, pilot: CylinderPilot, is_later: Bool, step: Size) -> Bool {
  arrival = Stroke { step, cylinder: pilot.cylinder, to: pilot.to }
  is_fitted(sequence, Switch { arrival, is_second: is_later })
}

pub spec fn has_shuttle(sequence: Sequence, pilot: CylinderPilot) -> Bool {
  any step in 0..sequence.step_count { comes_in(sequence, pilot, true, step) }
}

pub spec fn has_part(circuit: Circuit, part: Part) -> Bool {
  match part {
    :cylinder(cylinder) | :valve(:of_cylinder(cylinder)) =>
      cylinder < circuit.sequence.cylinders.size
    :valve(:reversing(valve)) => 1 <= valve <= valve_count(circuit)
    :gate(:start) => true
    :gate(:switch(switch)) => is_fitted(circuit.sequence, switch)
    :shuttle(pilot) => has_shuttle(circuit.sequence, pilot)
  }
}

pub spec fn has_line(circuit: Circuit, line: Size) -> Bool {
  0 < valve_count(circuit) and line <= valve_count(circuit)
}

pub spec fn has_inlet(circuit: Circuit, inlet: Inlet) -> Bool {
  if inlet is :line(line) { return has_line(circuit, line) }
  inlet.part() is some(part) and has_part(circuit, part)
}

pub spec fn has_outlet(circuit: Circuit, outlet: Outlet) -> Bool {
  if outlet is :line(line) { return has_line(circuit, line) }
  part = outlet.part() else return true
  has_part(circuit, part)
}

pub spec fn is_rail(circuit: Circuit, line: Size, outlet: Outlet) -> Bool {
  outlet == if valve_count(circuit) == 0 { Outlet.air } else { Outlet.line(line) }
}

// The air of a step's trigger comes out here, once it has passed Start and the switches of the
// first `passed` cylinders.
pub spec fn carries(circuit: Circuit, step: Size, passed: Size, outlet: Outlet) -> Bool {
  sequence = circuit.sequence
  if step >= sequence.step_count or passed > sequence.cylinders.size { return false }

  previous = sequence.previous_step(step)
  if outlet is :gate(:switch(switch)) {
    return is_fitted(sequence, switch)
      and switch.arrival.step == previous
      and switch.arrival.cylinder < passed
      and every rod in switch.arrival.cylinder + 1..passed { not sequence.moves(previous, rod) }
  }

  (every rod in 0..passed { not sequence.moves(previous, rod) })
    and if step == 0 {
      outlet == :gate(:start)
    } else {
      is_rail(circuit, circuit.lines[previous], outlet)
    }
}

pub spec fn ends_trigger(circuit: Circuit, step: Size, outlet: Outlet) -> Bool {
  carries(circuit, step, circuit.sequence.cylinders.size, outlet)
}

// The signal that makes a step's strokes comes out here.
pub spec fn gives_signal(circuit: Circuit, step: Size, outlet: Outlet) -> Bool {
  step < circuit.sequence.step_count
    and if circuit.opens_group(step) {
      outlet == :line(circuit.lines[step])
    } else {
      ends_trigger(circuit, step, outlet)
    }
}

pub spec fn signals(
  circuit: Circuit,
  pilot: CylinderPilot,
  is_later: Bool,
  outlet: Outlet,
) -> Bool {
  any step in 0..circuit.sequence.step_count {
    comes_in(circuit.sequence, pilot, is_later, step) and gives_signal(circuit, step, outlet)
  }
}

// A hose belongs between these two.
pub spec fn feeds(circuit: Circuit, outlet: Outlet, inlet: Inlet) -> Bool {
  sequence = circuit.sequence
  match inlet {
    :supply(:of_cylinder(_)) => outlet == :air
    :supply(:reversing(valve)) if valve >= valve_count(circuit) => outlet == :air
    :supply(:reversing(valve)) => outlet == :valve(:reversing(valve + 1), :to_4)
    :line(0) => outlet == :valve(:reversing(1), :to_4)
    :line(line) => outlet == :valve(:reversing(line), :to_2)
    :chamber(cylinder, :extended) => outlet == :valve(:of_cylinder(cylinder), :to_4)
    :chamber(cylinder, :retracted) => outlet == :valve(:of_cylinder(cylinder), :to_2)
    :gate(:start) => is_rail(circuit, circuit.lines[sequence.step_count - 1], outlet)
    :gate(:switch(switch)) =>
      carries(circuit, sequence.next_step(switch.arrival.step), switch.arrival.cylinder, outlet)
    :pilot(:reversing(valve), to) if is_reset(circuit, Shift { valve, to }) =>
      outlet == :line(valve + 1)
    :pilot(:reversing(valve), to) => any step in 0..sequence.step_count {
      is_made_by(circuit, Shift { valve, to }, step) and ends_trigger(circuit, step, outlet)
    }
    :pilot(:of_cylinder(cylinder), position) => {
      pilot = CylinderPilot { cylinder, to: if position == :to_4 { :extended } else { :retracted } }
      if has_shuttle(sequence, pilot) {
        outlet == :shuttle(pilot)
      } else {
        signals(circuit, pilot, false, outlet)
      }
    }
    :shuttle(pilot, is_later) => signals(circuit, pilot, is_later, outlet)
  }
}

pub spec fn is_right(circuit: Circuit, hose: Hose) -> Bool {
  opaque
  has_outlet(circuit, hose.from) and feeds(circuit, hose.from, hose.to)
}

// Each inlet of the circuit has one hose, from the right outlet, and there is no other hose.
pub spec fn build(circuit: Circuit, hoses: [Hose]) -> Bool {
  (every inlet: Inlet {
    has_inlet(circuit, inlet) == any hose in hoses { hose.to == inlet }
  })
    and hoses.all_distinct(hose => hose.to)
    and every hose in hoses { is_right(circuit, hose) }
}
