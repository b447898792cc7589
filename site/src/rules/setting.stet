// Where a bench's valves stand, before the air goes on and in each step.
import ./circuit { Circuit }
import ./ports { Valve }
import ./reversing { Position, are_settled }

pub data Setting { valve: Valve, position: Position }

pub fn Setting.label(self) -> Text { "{@valve.label()} at {@position.label}" }

// A bench is set as a finished cycle would leave it.
pub fn line_at_rest(circuit: Circuit) -> Size { circuit.instant_at_rest().live_line }

pub fn valves_at_rest(circuit: Circuit) -> List<Setting> {
  spec rods = circuit.sequence.cylinders.size

  // Each cylinder's valve holds its rod at home, and the chain is as the last step left it.
  claim result.size == rods + reversing.valve_count(circuit)
  claim every rod in 0..rods {
    result[rod].valve == :of_cylinder(rod)
      and (result[rod].position == :to_4) == (circuit.sequence.home(rod) == :extended)
  }

  claim is_chain_on(circuit, result[rods..], circuit.lines[circuit.lines.size - 1])

  sequence = circuit.sequence
  of_cylinders = List.filled_by(sequence.cylinders.size, cylinder => Setting {
    valve: :of_cylinder(cylinder),
    position: Position.sending(sequence.home(cylinder)),
  })

  of_cylinders + chain_on(circuit, line_at_rest(circuit))
}

spec fn is_chain_on(circuit: Circuit, chain: [Setting], line: Size) -> Bool {
  are_settled(circuit, chain.map(it => it.position), line)
    and every at, it in chain { it.valve == :reversing(at + 1) }
}

// The reversing valves, once they have settled with this line live.
pub fn chain_on(circuit: Circuit, line: Size) -> List<Setting> {
  claim is_chain_on(circuit, result, line)

  List.filled_by(reversing.valve_count(circuit), at => Setting {
    valve: :reversing(at + 1),
    position: reversing.settled(at + 1, line),
  })
}
