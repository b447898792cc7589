// The sequence in writing. Typing here redraws the diagram, and editing the diagram rewrites this.
//
// Leaving the field must not move anything, or the click that left it would miss. So the diagram
// follows each keystroke that gives a whole sequence, and a complaint floats over the page.
import widgets/shortcuts
import ../changes
import ../commands { redo_keys, undo_keys }
import ../rules/notation
import ../rules/sequence { Sequence }
import ../work { Checkpoint }

// `before` is the work that the typing began on, and `drawn` is what it has made of that so far.
data Draft {
  text: Text,
  before: Checkpoint,
  drawn: Sequence,
  times_changed: Int,
  complaint: Text = "",
}

pub view NotationField() {
  var draft: Draft? = none

  fn type_in(text: Str) {
    // Typing that has drawn nothing yet begins afresh, in case another tab has changed the work.
    before = if @draft is some(typed) and typed.drawn != typed.before.sequence() {
      typed.before
    } else {
      work.checkpoint()
    }

    redraw(before, text)
    @draft = Draft { text, before, drawn: work.sequence, times_changed: work.times_changed }
  }

  fn finish() {
    typed = @draft else return
    _ = notation.read(typed.text) catch mistake {
      @draft = Draft { ..typed, complaint: mistake.message() }
      return
    }

    @draft = none
  }

  fn cancel() {
    if @draft.take() is some(typed) { work.go_back_to(typed.before) }
  }

  // The page's shortcuts leave these keys to a field.
  fn press(event: KeyEvent) {
    keys = shortcuts.keys_of(event) else return
    if keys == undo_keys {
      event.prevent_default()
      if @draft is none { work.undo() } else { cancel() }
    } else if keys == redo_keys {
      event.prevent_default()
      if @draft is none { work.redo() }
    }
  }

  // A draft is dropped at any other edit, opening or Undo, or if another tab changes the sequence.
  task drop_stale_draft {
    run while @draft is some(typed)
      and (typed.drawn != work.sequence or typed.times_changed != work.times_changed)

    @draft = none
  }

  <form on.submit={finish()}>
    <input
      aria-label="Sequence"
      aria-invalid={not (@draft?.complaint else "").is_empty()}
      aria-describedby="complaint"
      autocomplete="off"
      autocapitalize="characters"
      spellcheck="false"
      value={@draft?.text else notation.write(work.sequence)}
      on.input={type_in(value)}
      on.blur={finish()}
      on.keydown.escape={cancel()}
      on.keydown={press(event)}
      on.beforeinput={refuse_browsers_undo(event)}
    />
    <p id="complaint" role="alert">{@draft?.complaint else ""}</p>
  </form>
}

// Text that is only half written leaves the diagram as it is. Each keystroke starts from `before`,
// so that all of the typing is one step for Undo.
fn redraw(before: Checkpoint, text: Str) {
  typed = notation.read(text, before.sequence().tools()) catch _ { return }
  work.go_back_to(before)
  changes.set_sequence(typed)
}

// The browser's menus have an undo of their own. It doesn't know that the page rewrites the field,
// so it can give text that nobody typed.
fn refuse_browsers_undo(event: TextEvent) {
  if event.input_type is "historyUndo" | "historyRedo" { event.prevent_default() }
}
