// The hoses that build a circuit.
//
// Each inlet has one hose, so the piping is a list of the inlets and a rule for what feeds each.
import ./circuit { Circuit }
import ./editing { goes_twice }
import ./ports { Inlet, Outlet, Shuttle, Valve }
import ./reversing { Position, Shift }
import ./sequence { End, Sequence, Stroke }
import ./switches { Switch, Trigger, switch_at, switches_after }

// `step` is none for the supplies, the cylinders and the reversing chain.
pub data Hose { step: Size?, from: Outlet, to: Inlet }

pub fn Hose.label(self) -> Text { "{@from.label()} → {@to.label()}" }

// Every hose, in the order that they are numbered.
pub fn hoses_for(circuit: Circuit) -> List<Hose> {
  var hoses = List<Hose>()
  for to in first_inlets(circuit) {
    hoses.push(Hose { step: none, from: source(circuit, to), to })
  }

  for step in 0..circuit.sequence.step_count {
    for to in inlets_in(circuit, step) { hoses.push(Hose { step, from: source(circuit, to), to }) }
  }

  hoses
}

// The inlets that belong to no step. The chain is taken from the end at which Air enters it.
fn first_inlets(circuit: Circuit) -> List<Inlet> {
  cylinders = circuit.sequence.cylinders.size
  last = reversing.valve_count(circuit)

  var inlets = List<Inlet>()
  for cylinder in 0..cylinders { inlets.push(:supply(:of_cylinder(cylinder))) }
  if last > 0 { inlets.push(:supply(:reversing(last))) }
  for cylinder in 0..cylinders {
    inlets.push(:chamber(cylinder, :extended))
    inlets.push(:chamber(cylinder, :retracted))
  }

  for valve in reverse 1..last + 1 {
    inlets.push(if valve > 1 { :supply(:reversing(valve - 1)) } else { :line(0) })
    inlets.push(:line(valve))
  }

  for valve in 1..last { inlets.push(:pilot(:reversing(valve), :to_4)) }
  inlets
}

// A step's inlets, in the order that the air gets to them.
fn inlets_in(circuit: Circuit, step: Size) -> List<Inlet> {
  sequence = circuit.sequence
  trigger = circuit.trigger(step)

  var inlets = List<Inlet>()
  if trigger.needs_start { inlets.push(:gate(:start)) }
  for switch in trigger.switches { inlets.push(:gate(:switch(switch))) }
  if circuit.opens_group(step) {
    shift = reversing.shift_for(circuit, circuit.lines[step])
    inlets.push(:pilot(:reversing(shift.valve), shift.to))
  }

  for stroke in sequence.strokes_in(step) { inlets.append(inlets_of(sequence, stroke)) }
  inlets
}

// A shuttle is joined to its pilot once both of its own inlets have their hoses.
fn inlets_of(sequence: Sequence, stroke: Stroke) -> List<Inlet> {
  pilot = Inlet.pilot(:of_cylinder(stroke.cylinder), Position.sending(stroke.to))
  if not goes_twice(sequence, stroke.cylinder) { return [pilot] }

  shuttle = Shuttle { cylinder: stroke.cylinder, to: stroke.to }
  if stroke == stroke_to(sequence, stroke.cylinder, stroke.to, false) {
    [:shuttle(shuttle, false)]
  } else {
    [:shuttle(shuttle, true), pilot]
  }
}

// The outlet that feeds this inlet.
fn source(circuit: Circuit, inlet: Inlet) -> Outlet {
  match inlet {
    :supply(:of_cylinder(_)) => :air
    :supply(:reversing(valve)) if valve == reversing.valve_count(circuit) => :air
    :supply(:reversing(valve)) => :valve(:reversing(valve + 1), :to_4)
    :line(0) => :valve(:reversing(1), :to_4)
    :line(line) => :valve(:reversing(line), :to_2)
    :chamber(cylinder, to) => :valve(:of_cylinder(cylinder), Position.sending(to))
    :gate(:start) => rail(circuit, circuit.trigger(0).line)
    :gate(:switch(switch)) => outlet_of(circuit, upstream_of(circuit, switch))
    :pilot(:reversing(valve), to) =>
      outlet_of(circuit, reversing.pilot_feed(circuit, Shift { valve, to }))
    :pilot(:of_cylinder(cylinder), position) if goes_twice(circuit.sequence, cylinder) =>
      :shuttle(Shuttle { cylinder, to: position.end() })
    :pilot(:of_cylinder(cylinder), position) => signal(circuit, cylinder, position.end(), false)
    :shuttle(shuttle, is_later) => signal(circuit, shuttle.cylinder, shuttle.to, is_later)
  }
}

fn signal(circuit: Circuit, cylinder: Size, to: End, is_later: Bool) -> Outlet {
  outlet_of(circuit, circuit.pilot_feed(stroke_to(circuit.sequence, cylinder, to, is_later).step))
}

// A cylinder's first stroke to this end, or its second.
fn stroke_to(sequence: Sequence, cylinder: Size, to: End, is_later: Bool) -> Stroke {
  sequence.strokes_of(cylinder)[Int(to == sequence.home(cylinder)) + 2 * Int(is_later)]
}

// As much of a switch's trigger as the air passes before it gets there.
fn upstream_of(circuit: Circuit, switch: Switch) -> Trigger {
  trigger = circuit.trigger(circuit.sequence.next_step(switch.arrival.step))
  at = trigger.switches.find(switch) else panic("the machine has no such switch")
  Trigger { ..trigger, switches: trigger.switches[..at] }
}

// Where the air comes out, once it has passed all of a trigger's gates.
fn outlet_of(circuit: Circuit, trigger: Trigger) -> Outlet {
  if trigger.switches.last() is some(switch) { return :gate(:switch(switch)) }
  if trigger.needs_start { :gate(:start) } else { rail(circuit, trigger.line) }
}

// A direct circuit's only line is Air itself.
fn rail(circuit: Circuit, line: Size) -> Outlet {
  if reversing.valve_count(circuit) == 0 { :air } else { :line(line) }
}
