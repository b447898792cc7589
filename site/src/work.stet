// The work that is on show in this tab, and the steps that Undo and Redo go through.
import extra/undo { History }
import ./rules/drawing { Drawing }
import ./rules/sequence { Sequence }
import ./rules/version { Version }
import ./saving { saved_work }

// Whatever is opened gets a new number as its `opening`, and its edits keep that number.
data State { version: Version, opening: Int }

live saved = saved_work(on.other_tab: follow_other_tab())

var state = saved_state()
var history = History<State>.new()
var latest_opening = 0

// This counts all that is done to the work in this tab, even if it leaves the sequence the same.
pub var times_changed = 0

pub live version = @state.version
pub live drawing = @version.drawing
pub live sequence = @drawing.sequence

// What is on show was opened, as a link is, and hasn't replaced the saved work.
pub live is_only_looking = @state.opening != @saved.opening

pub live can_undo = @history.can_undo()
pub live can_redo = @history.can_redo()

// Every edit goes through here. It's a step for Undo if it changes anything, and is saved anyway.
pub fn edit_to(changed: Version) {
  is_step = changed != @version
  if is_step { @history.record(@state) }
  show(State { ..@state, version: changed })
  save(is_edit: is_step)
}

// Shows someone else's drawing. It isn't saved until it is edited, so looking costs no work.
pub fn look_at(opened: Drawing) {
  if opened != @drawing { @history.record(@state) }
  @latest_opening += 1
  show(State { version: Version.of(opened), opening: @latest_opening })
}

pub fn open(opened: Drawing) {
  look_at(opened)
  save()
}

pub fn undo() {
  // From a link, Undo goes to the newest saved work. If this tab hasn't heard of that yet, the
  // check runs `follow_other_tab`, which makes it the step to go back to.
  if @is_only_looking { @saved.check_for_other_tabs() }

  var earlier = copy @state
  if @history.undo(edit earlier) { restore(earlier) }
}

pub fn redo() {
  var later = copy @state
  if @history.redo(edit later) { restore(later) }
}

// The work at some moment, with all that Undo and Redo could then bring back.
pub type Checkpoint { state: State, history: History<State> }

pub fn Checkpoint.sequence(self) -> Sequence { @state.version.drawing.sequence }

pub fn checkpoint() -> Checkpoint { Checkpoint { state: @state, history: @history } }

// Takes back what has been typed since then, as if it had never been.
pub fn go_back_to(earlier: Checkpoint) {
  if earlier.sequence() == @sequence { return }
  @history = earlier.history
  restore(earlier.state)
}

fn restore(restored: State) {
  show(restored)
  save()
}

fn show(changed: State) {
  @state = changed
  @times_changed += 1
}

fn save(is_edit: Bool = false) { @saved.save(@drawing, @state.opening, is_edit) }

fn saved_state() -> State {
  State { version: Version.of(@saved.drawing()), opening: @saved.opening }
}

// The history is cleared, or Undo would erase what the other tab did.
fn follow_other_tab() {
  theirs = saved_state()
  @history.clear()
  if @is_only_looking {
    // The link stays, as if it had just been opened over their work.
    if theirs.version.drawing != @drawing { @history.record(theirs) }
  } else if @saved.is_from_older_build {
    // Their save says nothing about cuts, so it takes none away.
    @state.version = @version.with_sequence(theirs.version.drawing.sequence)
  } else {
    @state = theirs
  }
}
