// The sequence that is being worked on, and all that follows from it.
import storage
import extra/undo { History }
import ./rules/circuit { Circuit }
import ./rules/examples { Example }
import ./rules/faults
import ./rules/grouping { Grouping }
import ./rules/timing { first_races }
import ./rules/sequence { Sequence, Stroke }
import ./rules/written { Written }

pub table Wiring | label: Str {
  direct         | "Direct"
  cascade        | "Cascade"
}

live saved = storage.slot("sequence", Written {}, on.outside_change: follow_other_tab())

pub var sequence = saved_sequence()
var history = History<Sequence>.new()
pub var wiring = Wiring.direct

// The sequence field starts over when this changes, even if the sequence is the same.
pub var times_opened = 0

// Cuts that were made by hand. They stand in for the proposal while their strokes are on show.
pub data OwnCuts { strokes: List<Stroke>, cuts: Set<Size> }

var own: OwnCuts? = none

pub live can_undo = @history.can_undo()
pub live can_redo = @history.can_redo()

pub live jams = faults.jams(@sequence)
pub live false_starts = faults.false_starts(@sequence)

// A sequence that goes wrong when its rods keep together isn't searched for races as well.
live fails_anyway = not @jams.is_empty() or not @false_starts.is_empty()
pub live races = if @fails_anyway { [] } else { first_races(@sequence) }
pub live is_faulty = @fails_anyway or not @races.is_empty()

pub live proposal = Grouping.propose(@sequence)

pub live grouping = if @own is some(own) and own.strokes == @sequence.strokes() {
  Grouping.with_cuts(@sequence, own.cuts)
} else {
  @proposal
}

pub live circuit = match @wiring {
  :direct => Circuit.direct(@sequence)
  :cascade => Circuit.cascade(@grouping)
}

pub fn rewire(chosen: Wiring) { @wiring = chosen }

pub fn use_own(chosen: OwnCuts?) { @own = chosen }

pub fn change_to(changed: Sequence) {
  if changed == @sequence { return }
  @history.record(replace(edit @sequence, changed))
  save()
}

// A new sequence begins with direct wiring, so that its faults are seen before their cure.
pub fn open(opened: Sequence) {
  change_to(opened)
  @times_opened += 1
  @wiring = :direct
}

// Shows someone else's sequence. It isn't saved until it is edited, so looking costs no work.
pub fn look_at(shown: Sequence) {
  if shown != @sequence { @history.record(replace(edit @sequence, shown)) }
}

pub fn undo() {
  if @history.undo(edit @sequence) { save() }
}

pub fn redo() {
  if @history.redo(edit @sequence) { save() }
}

// The work at some moment, with all that Undo and Redo could then bring back.
pub type Checkpoint { pub readonly sequence: Sequence, history: History<Sequence> }

pub fn checkpoint() -> Checkpoint { Checkpoint { sequence: @sequence, history: @history } }

// Takes back what has been done since then, as if it had never been.
pub fn go_back_to(earlier: Checkpoint) {
  if earlier.sequence == @sequence { return }
  @sequence = earlier.sequence
  @history = earlier.history
  save()
}

fn save() { @saved.set(Written.of(@sequence)) }

fn saved_sequence() -> Sequence { @saved.value.sequence() else Example.station.sequence() }

// The history is cleared, or Undo would erase what the other tab did.
fn follow_other_tab() {
  @sequence = saved_sequence()
  @history.clear()
}
