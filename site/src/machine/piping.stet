// The supply lines along the bottom of the bench, and the pipes that rise from them.
import ../preview
import ../rules/circuit { Circuit }
import ../rules/editing
import ../rules/grouping { numeral }
import ../rules/sequence { Sequence }
import ../rules/switches { Gate, Trigger }
import ../wiring
import ../work

const gate_spacing = 27
const line_spacing = 18

// The gates are lower if there are shuttle valves above them.
live first_gate_y = if has_shuttles(work.sequence) { 232 } else { 216 }

// The lines are low enough to leave room for the longest chain of gates.
live first_line_y = @first_gate_y + 4 + gate_spacing * longest_chain(wiring.circuit)

pub live bench_height = @first_line_y + line_spacing * wiring.circuit.line_count() - 4

pub fn line_y(line: Size) -> Int { @first_line_y + line_spacing * line }

fn has_shuttles(sequence: Sequence) -> Bool {
  sequence.strokes().any(stroke => editing.goes_twice(sequence, stroke.cylinder))
}

fn longest_chain(circuit: Circuit) -> Size {
  triggers = List.filled_by(circuit.sequence.step_count, step => circuit.trigger(step))
  triggers.map(trigger => trigger.gates().size).max() else 0
}

pub view SupplyLines(width: Int) {
  for line in 0..wiring.circuit.line_count() {
    <g class="line" class.live={line == preview.instant.live_line}>
      <path
        class="pipe"
        class.live={line == preview.instant.live_line}
        d="M36 {line_y(line)} H{width - 6}"
      />
      <text x="30" y={line_y(line)}>
        if wiring.shown == :direct { "Air" } else { {numeral(line)} }
      </text>
    </g>
  }
}

// A pipe that rises from its line through its gates. `outlet` is the rest of its path from there.
// Each length of it has air if the line has, and every gate below it is pressed.
pub view Feed(x: Int, trigger: Trigger, outlet: Str) {
  gates = trigger.gates()
  pressed = gates.map(gate => gate.is_pressed(preview.instant))
  is_supplied = trigger.line == preview.instant.live_line
  stops = [line_y(trigger.line)] + List.filled_by(gates.size, at => gate_y(gates.size, at))

  <g class="feed" class.calling={trigger.is_live(preview.instant)}>
    for at, y in stops key at {
      <path
        class="pipe"
        class.live={is_supplied and not pressed[..at].has(false)}
        d="M{x} {y} {if stops.get(at + 1) is some(next) { "V{next}" } else { outlet }}"
      />
    }
    <circle class="joint" class.live={is_supplied} cx={x} cy={line_y(trigger.line)} r="4"/>
    for at, gate in gates key at {
      <GateTag x={x} y={gate_y(gates.size, at)} gate={gate} is_pressed={pressed[at]}/>
    }
  </g>
}

fn gate_y(count: Size, at: Size) -> Int { @first_gate_y + gate_spacing * (count - 1 - at) }

view GateTag(x: Int, y: Int, gate: Gate, is_pressed: Bool) {
  cylinder = if gate is :switch(switch) { switch.arrival.cylinder } else { 0 }

  <g class="tag cylinder-{cylinder}" class.start={gate == :start} class.pressed={is_pressed}>
    <rect x={x - 24} y={y - 10} width="48" height="20" rx="4"/>
    <text x={x} y={y}>{gate.label()}</text>
  </g>
}
