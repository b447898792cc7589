// The sequence that is being worked on, and all that follows from it.
import storage
import extra/undo { History }
import widgets/toasts
import ./recent
import ./rules/drawing { Drawing }
import ./rules/editing { Handle, Slot }
import ./rules/examples { Example }
import ./rules/grouping { Grouping }
import ./rules/sequence { Sequence }
import ./rules/version { Version }
import ./rules/written { Written }
import ./wiring
import ./words

live saved = storage.slot("sequence", Written {}, on.outside_change: follow_other_tab())

// Whatever is opened gets a sheet with a new number, and edits stay on their sheet.
data Sheet { number: Int, version: Version }

var sheet = sheet_for(saved_drawing(), 0)
var saved_sheet_number = 0
var history = History<Sheet>.new()

// The sequence field starts over when this changes, even if the sequence is the same.
pub var times_opened = 0

// This counts all that is done to the work in this tab, even if it leaves the sequence the same.
pub var times_changed = 0

pub live drawing = @sheet.version.drawing
pub live sequence = @drawing.sequence

// The sheet that is on show isn't the one that is saved.
pub live is_only_looking = @sheet.number != @saved_sheet_number

pub live can_undo = @history.can_undo()
pub live can_redo = @history.can_redo()

// Running the cuts that one already has adds no step, but it still saves a link.
pub fn use_own(groups: Grouping?) {
  changed = Version(@sequence, groups)
  if changed == @sheet.version { save() } else { take_step(changed) }
}

pub fn change_to(changed: Sequence) {
  if changed != @sequence { take_step(@sheet.version.with_sequence(changed)) }
}

pub fn move(handle: Handle, slot: Slot) {
  (moved, regrouped) = @sheet.version.after_move(handle, slot)
  if moved == @sheet.version { return }
  stroke = moved.drawing.sequence.strokes_of(handle.cylinder)[handle.nth]
  if regrouped is some(it) and words.regrouped(it, stroke) is some(news) {
    toasts.show(news, duration: 10s)
  }

  take_step(moved)
}

// Every edit goes through here, and is one step for Undo.
fn take_step(version: Version) {
  @history.record(@sheet)
  @sheet = Sheet { ..@sheet, version }
  save(is_edit: true)
}

// A new sequence begins with direct wiring, so that its faults are seen before their cure.
pub fn open(opened: Drawing) {
  look_at(opened)
  wiring.choose(:direct)
  save()
}

// The entry counts as new first, or the work that it replaces could push it out of Recent.
pub fn open_recent(picked: Drawing) {
  _ = recent.keep(picked)
  open(picked)
}

// Shows someone else's drawing. It isn't saved until it is edited, so looking costs no work.
pub fn look_at(shown: Drawing) {
  if shown != @drawing { @history.record(@sheet) }
  @times_opened += 1
  @sheet = sheet_for(shown, @times_opened)
}

pub fn undo() {
  catch_up()
  if @history.undo(edit @sheet) { save() }
}

pub fn redo() {
  if @history.redo(edit @sheet) { save() }
}

// The work at some moment, with all that Undo and Redo could then bring back.
pub type Checkpoint { sheet: Sheet, history: History<Sheet> }

pub fn Checkpoint.sequence(self) -> Sequence { @sheet.version.drawing.sequence }

pub fn checkpoint() -> Checkpoint { Checkpoint { sheet: @sheet, history: @history } }

// Takes back what has been typed since then, as if it had never been.
pub fn go_back_to(earlier: Checkpoint) {
  if earlier.sequence() == @sequence { return }
  @sheet = earlier.sheet
  @history = earlier.history
  save()
}

// This is the only way to save, so work on another sheet is always put in Recent first. If that
// fails, the work stays where it is.
fn save(is_edit: Bool = false) {
  @times_changed += 1
  catch_up()

  // An edit that arrives at the saved work may only be passing through it, as typing does.
  if @is_only_looking
      and @saved.value.drawing() is some(replaced)
      and (is_edit or replaced != @drawing) {
    if not recent.keep(replaced) { return }
  }

  @saved.set(Written.of(@drawing))
  @saved_sheet_number = @sheet.number
}

// Saved work that is about to be replaced or gone back to must be the newest, even if this tab
// hasn't heard of it yet.
fn catch_up() {
  if @is_only_looking { @saved.read_again() }
}

fn saved_drawing() -> Drawing {
  @saved.value.drawing() else Drawing(Example.station.sequence())
}

fn sheet_for(shown: Drawing, number: Int) -> Sheet { Sheet { number, version: Version.of(shown) } }

// The history is cleared, or Undo would erase what the other tab did.
fn follow_other_tab() {
  theirs = sheet_for(saved_drawing(), @saved_sheet_number)
  @history.clear()
  if @is_only_looking {
    // The link stays, as if it had just been opened over their work.
    if saved_drawing() != @drawing { @history.record(theirs) }
  } else if @saved.value.cuts is none {
    // A tab that has an older build of the page says nothing about cuts, so it takes none away.
    @sheet.version = @sheet.version.with_sequence(saved_drawing().sequence)
  } else {
    @sheet = theirs
  }
}
