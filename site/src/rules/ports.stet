// The parts of a real bench, and the places on them where a hose can begin or end.
import ./grouping { numeral }
import ./reversing { Position }
import ./sequence { End, letter }
import ./switches { Gate }

// A 5/2 valve.
pub type Valve = of_cylinder(cylinder: Size) | reversing(number: Size)

// The pilot of a cylinder's valve that sends its rod to this end. If the rod goes twice, the two
// signals for it meet in a shuttle valve, which is known by the pilot that it feeds.
pub data CylinderPilot { cylinder: Size, to: End }

pub type Part = cylinder(Size) | valve(Valve) | gate(Gate) | shuttle(CylinderPilot)

pub type Outlet = air | line(Size) | valve(Valve, Position) | gate(Gate) | shuttle(CylinderPilot)

// A `chamber` is the end of a cylinder at which air sends its rod that way.
pub type Inlet =
  | line(Size)
  | chamber(cylinder: Size, to: End)
  | supply(Valve)
  | pilot(Valve, Position)
  | gate(Gate)
  | shuttle(CylinderPilot, is_later: Bool)

// Air and the lines are rails, which belong to no part.
pub fn Outlet.part(self) -> Part? {
  match self {
    :air | :line(_) => none
    :valve(valve, _) => Part.valve(valve)
    :gate(gate) => Part.gate(gate)
    :shuttle(pilot) => Part.shuttle(pilot)
  }
}

pub fn Inlet.part(self) -> Part? {
  match self {
    :line(_) => none
    :chamber(cylinder, _) => Part.cylinder(cylinder)
    :supply(valve) | :pilot(valve, _) => Part.valve(valve)
    :gate(gate) => Part.gate(gate)
    :shuttle(pilot, _) => Part.shuttle(pilot)
  }
}

pub fn Valve.label(self) -> Text {
  match self {
    :of_cylinder(cylinder) => "V{letter(cylinder)}"
    :reversing(number) => reversing.name(number)
  }
}

pub fn CylinderPilot.shuttle_label(self) -> Text { "S{letter(@cylinder)}{@to.sign}" }

pub fn Part.label(self) -> Text {
  match self {
    :cylinder(cylinder) => letter(cylinder)
    :valve(valve) => valve.label()
    :gate(gate) => gate.label()
    :shuttle(pilot) => pilot.shuttle_label()
  }
}

pub fn Outlet.label(self) -> Text {
  match self {
    :air => "Air"
    :line(line) => "line {numeral(line)}"
    :valve(valve, position) => "{valve.label()}:{position.outlet}"
    :gate(gate) => "{gate.label()}:2"
    :shuttle(pilot) => "{pilot.shuttle_label()}:2"
  }
}

pub fn Inlet.label(self) -> Text {
  match self {
    :line(line) => "line {numeral(line)}"
    :chamber(cylinder, to) => "{letter(cylinder)} {if to == :extended { "cap" } else { "rod" }} end"
    :supply(valve) => "{valve.label()}:1"
    :pilot(valve, position) => "{valve.label()}:{position.pilot}"
    :gate(gate) => "{gate.label()}:1"
    :shuttle(pilot, is_later) => "{pilot.shuttle_label()}:{if is_later { 3 } else { 1 }}"
  }
}
