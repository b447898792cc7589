// The sequence that is being worked on, and all that follows from it.
import ./rules/circuit { Circuit }
import ./rules/examples { Example }
import ./rules/faults
import ./rules/sequence { Sequence }

pub var sequence = Example.station.sequence()

pub live jams = faults.jams(@sequence)
pub live false_start = faults.first_false_start(@sequence)
pub live direct = Circuit.direct(@sequence)
pub live circuit = @direct

pub fn change_to(changed: Sequence) { @sequence = changed }
