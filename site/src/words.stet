// The phrases that describe a circuit.
import ./rules/circuit { Circuit }
import ./rules/switches { Trigger }

// Such as "Start·a0", where the dot means that both are needed.
pub fn chain(trigger: Trigger) -> Text {
  var names = trigger.switches.map(switch => switch.name())
  if trigger.needs_start { names.insert(0, "Start") }
  names.join("·")
}

// What makes a step's strokes.
pub fn feed(circuit: Circuit, step: Size) -> Text { chain(circuit.pilot_feed(step)) }
