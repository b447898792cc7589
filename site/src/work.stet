// The sequence that is being worked on, and all that follows from it.
import storage
import extra/undo { History }
import widgets/toasts
import ./recent
import ./rules/circuit { Circuit }
import ./rules/drawing { Drawing }
import ./rules/editing { Handle, Slot }
import ./rules/examples { Example }
import ./rules/faults
import ./rules/grouping { Grouping }
import ./rules/regrouping { regroup }
import ./rules/timing { first_races }
import ./rules/sequence { Sequence, Stroke }
import ./rules/written { Written }
import ./words

pub table Wiring | label: Str {
  direct         | "Direct"
  cascade        | "Cascade"
}

live saved = storage.slot("sequence", Written {}, on.outside_change: follow_other_tab())

// Cuts that were made by hand. They stand in for the proposal while their strokes are on show.
pub data OwnCuts { strokes: List<Stroke>, cuts: Set<Size> }

// Whatever is opened gets a sheet with a new number, and edits stay on their sheet. `moves` counts
// the strokes that were moved on it, which tells Undo and Redo whether their step is a move.
data Sheet { number: Int, sequence: Sequence, own: OwnCuts?, moves: Int = 0 }

var sheet = sheet_for(saved_drawing(), 0)
var saved_sheet_number = 0
var history = History<Sheet>.new()
var chosen_wiring = Wiring.direct
pub var is_practicing = false

// A cascade behind the exercise would give its answer away.
pub live wiring = if @is_practicing { Wiring.direct } else { @chosen_wiring }

// The sequence field starts over when this changes, even if the sequence is the same.
pub var times_opened = 0

pub live sequence = @sheet.sequence

pub live drawing = if @sheet.own is some(own) and own.strokes == @sequence.strokes() {
  Drawing.with_cuts(@sequence, own.cuts)
} else {
  Drawing(@sequence)
}

// The sheet that is on show isn't the one that is saved.
pub live is_only_looking = @sheet.number != @saved_sheet_number

pub live can_undo = @history.can_undo()
pub live can_redo = @history.can_redo()

pub live jams = faults.jams(@sequence)
pub live false_starts = faults.false_starts(@sequence)

// A sequence that goes wrong when its rods keep together isn't searched for races as well.
live fails_anyway = not @jams.is_empty() or not @false_starts.is_empty()
pub live races = if @fails_anyway { [] } else { first_races(@sequence) }
pub live is_faulty = @fails_anyway or not @races.is_empty()

pub live proposal = Grouping.propose(@sequence)

pub live grouping = @drawing.own_groups else @proposal
pub live has_own_cuts = @grouping != @proposal

pub live circuit = match @wiring {
  :direct => Circuit.direct(@sequence)
  :cascade => Circuit.cascade(@grouping)
}

pub fn rewire(chosen: Wiring) { @chosen_wiring = chosen }

pub fn show_practice(is_open: Bool) { @is_practicing = is_open }

pub fn use_own(chosen: OwnCuts?) {
  @sheet.own = chosen
  save()
}

pub fn change_to(changed: Sequence) {
  if changed == @sequence { return }
  @history.record(@sheet)
  @sheet.sequence = changed
  save()
}

// Moving a stroke is the one edit that takes one's own cuts along.
pub fn move(handle: Handle, slot: Slot) {
  moved = editing.move(@sequence, handle, slot)
  if moved == @sequence { return }
  @history.record(@sheet)
  if @drawing.own_groups is some(before) {
    after = regroup(before, handle, slot)
    @sheet.own = OwnCuts { strokes: moved.strokes(), cuts: Set.of(after.grouping.cuts()) }
    stroke = moved.strokes_of(handle.cylinder)[handle.nth]
    if words.regrouped(after, stroke) is some(news) { toasts.show(news, duration: 10s) }
  } else if @sheet.own?.strokes == moved.strokes() {
    // Another edit set these cuts aside, and a move without cuts gets the proposal.
    @sheet.own = none
  }

  @sheet.sequence = moved
  @sheet.moves += 1
  save()
}

// A new sequence begins with direct wiring, so that its faults are seen before their cure.
pub fn open(opened: Drawing) {
  look_at(opened)
  @chosen_wiring = :direct
  save()
}

// Shows someone else's drawing. It isn't saved until it is edited, so looking costs no work.
pub fn look_at(shown: Drawing) {
  if shown != @drawing { @history.record(@sheet) }
  @times_opened += 1
  @sheet = sheet_for(shown, @times_opened)
}

pub fn undo() {
  var earlier = copy @sheet
  if @history.undo(edit earlier) { return_to(earlier) }
}

pub fn redo() {
  var later = copy @sheet
  if @history.redo(edit later) { return_to(later) }
}

// Cutting isn't a step for Undo, so the cuts only change along with the sheet, or with a move.
fn return_to(other: Sheet) {
  keeps_cuts = other.number == @sheet.number and other.moves == @sheet.moves
  if keeps_cuts { @sheet.sequence = other.sequence } else { @sheet = other }
  save()
}

// The work at some moment, with all that Undo and Redo could then bring back.
pub type Checkpoint { pub readonly sequence: Sequence, moves: Int, history: History<Sheet> }

pub fn checkpoint() -> Checkpoint {
  Checkpoint { sequence: @sequence, moves: @sheet.moves, history: @history }
}

// Takes back what has been done since then, as if it had never been.
pub fn go_back_to(earlier: Checkpoint) {
  if earlier.sequence == @sequence { return }
  @sheet.sequence = earlier.sequence
  @sheet.moves = earlier.moves
  @history = earlier.history
  save()
}

// This is the only way to save, so work on another sheet is always put in Recent first. If that
// fails, the work stays where it is.
fn save() {
  if @is_only_looking and @saved.value.drawing() is some(replaced) and replaced != @drawing {
    if not recent.keep(replaced) { return }
  }

  @saved.set(Written.of(@drawing))
  @saved_sheet_number = @sheet.number
}

fn saved_drawing() -> Drawing {
  @saved.value.drawing() else Drawing(Example.station.sequence())
}

fn sheet_for(shown: Drawing, number: Int) -> Sheet {
  own = OwnCuts { strokes: shown.sequence.strokes(), cuts: Set.of(shown.cuts()) }
  Sheet { number, sequence: shown.sequence, own }
}

// The history is cleared, or Undo would erase what the other tab did.
fn follow_other_tab() {
  theirs = sheet_for(saved_drawing(), @saved_sheet_number)

  // A tab that has an older build of the page says nothing about cuts, so it takes none away.
  @sheet = if @saved.value.cuts is none { Sheet { ..theirs, own: @sheet.own } } else { theirs }
  @history.clear()
}
