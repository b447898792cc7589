// Where a bench's valves stand, before the air goes on and in each step.
import ./circuit { Circuit }
import ./ports { Valve }
import ./reversing { Position }

pub data Setting { valve: Valve, position: Position }

pub fn Setting.label(self) -> Text { "{@valve.label()} at {@position.label}" }

// A bench is set as a finished cycle would leave it.
pub fn line_at_rest(circuit: Circuit) -> Size { circuit.instant_at_rest().live_line }

pub fn valves_at_rest(circuit: Circuit) -> List<Setting> {
  sequence = circuit.sequence
  of_cylinders = List.filled_by(sequence.cylinders.size, cylinder => Setting {
    valve: :of_cylinder(cylinder),
    position: Position.sending(sequence.home(cylinder)),
  })

  of_cylinders + chain_on(circuit, line_at_rest(circuit))
}

// The reversing valves, once they have settled with this line live.
pub fn chain_on(circuit: Circuit, line: Size) -> List<Setting> {
  List.filled_by(reversing.valve_count(circuit), at => Setting {
    valve: :reversing(at + 1),
    position: reversing.settled(at + 1, line),
  })
}
