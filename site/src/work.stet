// The sequence that is being worked on.
import ./rules/examples { Example }
import ./rules/sequence { Sequence }

pub var sequence = Example.station.sequence()

pub fn change_to(changed: Sequence) { @sequence = changed }
