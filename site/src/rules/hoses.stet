// The hoses that build a circuit.
//
// Each inlet has one hose, so the piping is a list of the inlets and a rule for what feeds each.
import ./circuit { Circuit, brings_on }
import ./editing { goes_twice }
import ./plan {
  build, carries, comes_in, ends_trigger, feeds, has_inlet, has_outlet, is_right, has_shuttle,
  is_rail, signals,
}
import ./ports { CylinderPilot, Inlet, Outlet, Valve }
import ./reversing { Position, Shift, is_made_by, is_reset }
import ./sequence { End, Sequence, Stroke }
import ./switches { Switch, Trigger, is_fitted }

part proofs/hoses

// `step` is none for the supplies, the cylinders and the reversing chain.
pub data Hose { step: Size?, from: Outlet, to: Inlet }

pub fn Hose.label(self) -> Text { "{@from.label()} → {@to.label()}" }

// Every hose, in the order that they are numbered.
pub fn hoses_for(circuit: Circuit) -> List<Hose> {
  claim build(circuit, result)

  var hoses = hoses_to(circuit, first_inlets(circuit), none)
  for step in 0..circuit.sequence.step_count {
    invariant every inlet: Inlet {
      (any hose in hoses { hose.to == inlet }) == is_listed_before(circuit, inlet, step)
    }

    proof adds_new_inlets(circuit, step)
    hoses.append(hoses_to(circuit, inlets_in(circuit, step), step))
  }

  proof all_are_listed(circuit)
  hoses
}

fn hoses_to(circuit: Circuit, inlets: [Inlet], step: Size?) -> List<Hose> {
  proved require every inlet in inlets { has_inlet(circuit, inlet) }
  claim result.size == inlets.size
  claim every at, hose in result { hose.to == inlets[at] and is_right(circuit, hose) }

  inlets.map(to => Hose { step, from: source(circuit, to), to })
}

// The inlets that belong to no step.
fn first_inlets(circuit: Circuit) -> List<Inlet> {
  claim result.all_distinct(inlet => inlet)
  claim every inlet: Inlet {
    result.has(inlet) == (has_inlet(circuit, inlet) and comes_first(circuit, inlet))
  }

  cylinders = circuit.sequence.cylinders.size
  last = reversing.valve_count(circuit)

  var supplies = List.filled_by(cylinders, cylinder => Inlet.supply(:of_cylinder(cylinder)))
  if last > 0 { supplies.push(:supply(:reversing(last))) }
  supplies + chambers(cylinders) + chain(last) + resets(last)
}

fn chambers(cylinders: Size) -> List<Inlet> {
  claim result.all_distinct(inlet => inlet)
  claim every inlet: Inlet {
    result.has(inlet) == (inlet is :chamber(cylinder, _) and cylinder < cylinders)
  }

  var inlets = List<Inlet>()
  for cylinder in 0..cylinders {
    inlets.push(:chamber(cylinder, :extended))
    inlets.push(:chamber(cylinder, :retracted))
  }

  inlets
}

// What each reversing valve's ports 4 and 2 feed, from the end at which Air enters the chain.
fn chain(last: Size) -> List<Inlet> {
  claim result.all_distinct(inlet => inlet)
  claim every inlet: Inlet { result.has(inlet) == (1 <= fed_by(inlet) <= last) }

  var inlets = List<Inlet>()
  for valve in reverse 1..last + 1 {
    invariant every inlet: Inlet { inlets.has(inlet) == (valve <= fed_by(inlet) <= last) }

    inlets.push(if valve > 1 { :supply(:reversing(valve - 1)) } else { :line(0) })
    inlets.push(:line(valve))
  }

  inlets
}

fn resets(last: Size) -> List<Inlet> {
  claim result.all_distinct(inlet => inlet)
  claim every inlet: Inlet {
    result.has(inlet) == (inlet is :pilot(:reversing(valve), :to_4) and 1 <= valve < last)
  }

  var inlets = List<Inlet>()
  for valve in 1..last { inlets.push(:pilot(:reversing(valve), :to_4)) }
  inlets
}

// A step's inlets, in the order that the air gets to them.
fn inlets_in(circuit: Circuit, step: Size) -> List<Inlet> {
  proved require step < circuit.sequence.step_count
  claim result.all_distinct(inlet => inlet)
  claim every inlet: Inlet { result.has(inlet) == is_in_step(circuit, inlet, step) }

  var inlets = circuit.trigger(step).gates().map(gate => Inlet.gate(gate))
  if circuit.opens_group(step) {
    shift = reversing.shift_for(circuit, circuit.lines[step])
    inlets.push(:pilot(:reversing(shift.valve), shift.to))
  }

  inlets + signal_inlets(circuit.sequence, step)
}

fn signal_inlets(sequence: Sequence, step: Size) -> List<Inlet> {
  proved require step < sequence.step_count
  claim result.all_distinct(inlet => inlet)
  claim every inlet: Inlet { result.has(inlet) == is_for_strokes(sequence, inlet, step) }

  var inlets = List<Inlet>()
  for cylinder in 0..sequence.cylinders.size {
    invariant inlets.all_distinct(inlet => inlet)
    invariant every inlet: Inlet {
      inlets.has(inlet)
        == (is_for_strokes(sequence, inlet, step)
          and cylinder_of(inlet) is some(done)
          and done < cylinder)
    }

    stroke = Stroke { step, cylinder, to: sequence.end_after(step, cylinder) }
    if sequence.has(stroke) { inlets.append(inlets_of(sequence, stroke)) }
  }

  inlets
}

// A shuttle is joined to its pilot once both of its own inlets have their hoses.
fn inlets_of(sequence: Sequence, stroke: Stroke) -> List<Inlet> {
  proved require sequence.has(stroke)
  claim result.all_distinct(inlet => inlet)
  claim every inlet: Inlet {
    result.has(inlet)
      == (cylinder_of(inlet) == stroke.cylinder and is_for_strokes(sequence, inlet, stroke.step))
  }

  proof has_strokes(sequence, CylinderPilot { cylinder: stroke.cylinder, to: stroke.to })
  valve_inlet = Inlet.pilot(:of_cylinder(stroke.cylinder), Position.sending(stroke.to))
  if not goes_twice(sequence, stroke.cylinder) { return [valve_inlet] }

  pilot = CylinderPilot { cylinder: stroke.cylinder, to: stroke.to }
  if stroke == stroke_to(sequence, stroke.cylinder, stroke.to, false) {
    [:shuttle(pilot, false)]
  } else {
    [:shuttle(pilot, true), valve_inlet]
  }
}

// The outlet that feeds this inlet.
fn source(circuit: Circuit, inlet: Inlet) -> Outlet {
  proved require has_inlet(circuit, inlet)
  claim has_outlet(circuit, result) and feeds(circuit, result, inlet)

  match inlet {
    :supply(:of_cylinder(_)) => :air
    :supply(:reversing(valve)) if valve == reversing.valve_count(circuit) => :air
    :supply(:reversing(valve)) => :valve(:reversing(valve + 1), :to_4)
    :line(0) => :valve(:reversing(1), :to_4)
    :line(line) => :valve(:reversing(line), :to_2)
    :chamber(cylinder, to) => :valve(:of_cylinder(cylinder), Position.sending(to))
    :gate(:start) => rail(circuit, circuit.trigger(0).line)
    :gate(:switch(switch)) => upstream_of(circuit, switch)
    :pilot(:reversing(valve), to) =>
      outlet_of(circuit, reversing.pilot_feed(circuit, Shift { valve, to }))
    :pilot(:of_cylinder(cylinder), position) if goes_twice(circuit.sequence, cylinder) =>
      :shuttle(CylinderPilot { cylinder, to: position.end() })
    :pilot(:of_cylinder(cylinder), position) => signal(circuit, cylinder, position.end(), false)
    :shuttle(pilot, is_later) => signal(circuit, pilot.cylinder, pilot.to, is_later)
  }
}

fn signal(circuit: Circuit, cylinder: Size, to: End, is_later: Bool) -> Outlet {
  proved require cylinder < circuit.sequence.cylinders.size
  claim has_outlet(circuit, result)
    and signals(circuit, CylinderPilot { cylinder, to }, is_later, result)

  outlet_of(circuit, circuit.pilot_feed(stroke_to(circuit.sequence, cylinder, to, is_later).step))
}

// A cylinder's first stroke to this end, or its second.
fn stroke_to(sequence: Sequence, cylinder: Size, to: End, is_later: Bool) -> Stroke {
  proved require cylinder < sequence.cylinders.size
  claim result.cylinder == cylinder and result.to == to
  claim comes_in(sequence, CylinderPilot { cylinder, to }, is_later, result.step)

  sequence.strokes_of(cylinder)[Int(to == sequence.home(cylinder)) + 2 * Int(is_later)]
}

// The air gets to a switch once it has passed all that is before it in its trigger.
fn upstream_of(circuit: Circuit, switch: Switch) -> Outlet {
  proved require is_fitted(circuit.sequence, switch)
  claim has_outlet(circuit, result) and feeds(circuit, result, :gate(:switch(switch)))

  trigger = circuit.trigger(circuit.sequence.next_step(switch.arrival.step))
  at = trigger.switches.find(switch) else panic("the machine has no such switch")
  outlet_of(circuit, Trigger { ..trigger, switches: trigger.switches[..at] })
}

// Where the air comes out, once it has passed all of a trigger's gates.
fn outlet_of(circuit: Circuit, trigger: Trigger) -> Outlet {
  if trigger.gates().last() is some(gate) { :gate(gate) } else { rail(circuit, trigger.line) }
}

// A direct circuit's only line is Air itself.
fn rail(circuit: Circuit, line: Size) -> Outlet {
  if reversing.valve_count(circuit) == 0 { :air } else { :line(line) }
}
