// The sequence that is being worked on, and all that follows from it.
import storage
import extra/undo { History }
import widgets/toasts
import ./recent
import ./rules/drawing { Drawing }
import ./rules/editing { Handle, Slot }
import ./rules/examples { Example }
import ./rules/regrouping { regroup }
import ./rules/sequence { Sequence, Stroke }
import ./rules/written { Written }
import ./wiring
import ./words

live saved = storage.slot("sequence", Written {}, on.outside_change: follow_other_tab())

// Cuts that were made by hand. They stand in for the proposal while their strokes are on show.
pub data OwnCuts { strokes: List<Stroke>, cuts: Set<Size> }

// Whatever is opened gets a sheet with a new number, and edits stay on their sheet.
data Sheet { number: Int, sequence: Sequence, own: OwnCuts? }

var sheet = sheet_for(saved_drawing(), 0)
var saved_sheet_number = 0
var history = History<Sheet>.new()

// The sequence field starts over when this changes, even if the sequence is the same.
pub var times_opened = 0

// This counts all that is done to the work in this tab, even if it leaves the sequence the same.
pub var times_changed = 0

pub live sequence = @sheet.sequence

pub live drawing = if @sheet.own is some(own) and own.strokes == @sequence.strokes() {
  Drawing.with_cuts(@sequence, own.cuts)
} else {
  Drawing(@sequence)
}

// The sheet that is on show isn't the one that is saved.
pub live is_only_looking = @sheet.number != @saved_sheet_number

pub live can_undo = @history.can_undo()
pub live can_redo = @history.can_redo()

// Running the cuts that one already has adds no step, but it still saves a link.
pub fn use_own(chosen: OwnCuts?) {
  if chosen == @sheet.own { save() } else { take_step(@sequence, chosen) }
}

pub fn change_to(changed: Sequence) {
  if changed != @sequence { take_step(changed, @sheet.own) }
}

// Moving a stroke is the one edit that takes one's own cuts along.
pub fn move(handle: Handle, slot: Slot) {
  moved = editing.move(@sequence, handle, slot)
  if moved == @sequence { return }
  var own = copy @sheet.own
  if @drawing.own_groups is some(before) {
    after = regroup(before, handle, slot)
    own = OwnCuts { strokes: moved.strokes(), cuts: Set.of(after.grouping.cuts()) }
    stroke = moved.strokes_of(handle.cylinder)[handle.nth]
    if words.regrouped(after, stroke) is some(news) { toasts.show(news, duration: 10s) }
  } else if own?.strokes == moved.strokes() {
    // Another edit set these cuts aside, and a move without cuts gets the proposal.
    own = none
  }

  take_step(moved, own)
}

// Every edit goes through here, and is one step for Undo.
fn take_step(changed: Sequence, own: OwnCuts?) {
  @history.record(@sheet)
  @sheet = Sheet { ..@sheet, sequence: changed, own }
  save(is_edit: true)
}

// A new sequence begins with direct wiring, so that its faults are seen before their cure.
pub fn open(opened: Drawing) {
  look_at(opened)
  wiring.choose(:direct)
  save()
}

// The entry counts as new first, or the work that it replaces could push it out of Recent.
pub fn open_recent(picked: Drawing) {
  _ = recent.keep(picked)
  open(picked)
}

// Shows someone else's drawing. It isn't saved until it is edited, so looking costs no work.
pub fn look_at(shown: Drawing) {
  if shown != @drawing { @history.record(@sheet) }
  @times_opened += 1
  @sheet = sheet_for(shown, @times_opened)
}

pub fn undo() {
  catch_up()
  if @history.undo(edit @sheet) { save() }
}

pub fn redo() {
  if @history.redo(edit @sheet) { save() }
}

// The work at some moment, with all that Undo and Redo could then bring back.
pub type Checkpoint { sheet: Sheet, history: History<Sheet> }

pub fn Checkpoint.sequence(self) -> Sequence { @sheet.sequence }

pub fn checkpoint() -> Checkpoint { Checkpoint { sheet: @sheet, history: @history } }

// Takes back what has been typed since then, as if it had never been.
pub fn go_back_to(earlier: Checkpoint) {
  if earlier.sequence() == @sequence { return }
  @sheet = earlier.sheet
  @history = earlier.history
  save()
}

// This is the only way to save, so work on another sheet is always put in Recent first. If that
// fails, the work stays where it is.
fn save(is_edit: Bool = false) {
  @times_changed += 1
  catch_up()

  // An edit that arrives at the saved work may only be passing through it, as typing does.
  if @is_only_looking
      and @saved.value.drawing() is some(replaced)
      and (is_edit or replaced != @drawing) {
    if not recent.keep(replaced) { return }
  }

  @saved.set(Written.of(@drawing))
  @saved_sheet_number = @sheet.number
}

// Saved work that is about to be replaced or gone back to must be the newest, even if this tab
// hasn't heard of it yet.
fn catch_up() {
  if @is_only_looking { @saved.read_again() }
}

fn saved_drawing() -> Drawing {
  @saved.value.drawing() else Drawing(Example.station.sequence())
}

fn sheet_for(shown: Drawing, number: Int) -> Sheet {
  own = OwnCuts { strokes: shown.sequence.strokes(), cuts: Set.of(shown.cuts()) }
  Sheet { number, sequence: shown.sequence, own }
}

// The history is cleared, or Undo would erase what the other tab did.
fn follow_other_tab() {
  theirs = sheet_for(saved_drawing(), @saved_sheet_number)
  @history.clear()
  if @is_only_looking {
    // The link stays, as if it had just been opened over their work.
    if saved_drawing() != @drawing { @history.record(theirs) }
  } else {
    // A tab that has an older build of the page says nothing about cuts, so it takes none away.
    @sheet = if @saved.value.cuts is none { Sheet { ..theirs, own: @sheet.own } } else { theirs }
  }
}
