// What is wrong with the sequence on show when it is wired directly.
import ./rules/faults
import ./rules/timing { first_races }
import ./work

pub type FaultKind = jam | false_start | race

pub live jams = faults.jams(work.sequence)
pub live false_starts = faults.false_starts(work.sequence)

// A sequence that goes wrong when its rods keep together isn't searched for races as well.
live fails_anyway = not @jams.is_empty() or not @false_starts.is_empty()
pub live races = if @fails_anyway { [] } else { first_races(work.sequence) }

// The kind that the verdict names. A sequence may have false starts as well as jams.
pub live worst_fault: FaultKind? = if not @jams.is_empty() {
  :jam
} else if not @false_starts.is_empty() {
  :false_start
} else if not @races.is_empty() {
  :race
} else {
  none
}

pub live is_faulty = @worst_fault is not none
