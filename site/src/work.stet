// The sequence that is being worked on, and all that follows from it.
import ./rules/circuit { Circuit }
import ./rules/examples { Example }
import ./rules/faults
import ./rules/grouping { Grouping }
import ./rules/sequence { Sequence }

pub table Wiring | label: Str {
  direct         | "Direct"
  cascade        | "Cascade"
}

pub var sequence = Example.station.sequence()
pub var wiring = Wiring.direct

pub live jams = faults.jams(@sequence)
pub live false_start = faults.first_false_start(@sequence)
pub live is_faulty = not @jams.is_empty() or @false_start is not none
pub live grouping = Grouping.propose(@sequence)

pub live circuit = match @wiring {
  :direct => Circuit.direct(@sequence)
  :cascade => Circuit.cascade(@grouping)
}

pub fn rewire(chosen: Wiring) { @wiring = chosen }

pub fn change_to(changed: Sequence) { @sequence = changed }
