// The ways in which the page's controls change the work: by editing it, or by opening another.
import widgets/toasts
import ./recent
import ./rules/drawing { Drawing }
import ./rules/editing { Handle, Slot }
import ./rules/grouping { Grouping }
import ./rules/sequence { Sequence }
import ./rules/version { Version }
import ./wiring
import ./words
import ./work

pub fn set_sequence(changed: Sequence) {
  if changed != work.sequence { work.edit_to(work.version.with_sequence(changed)) }
}

pub fn move(handle: Handle, slot: Slot) {
  (moved, regrouped) = work.version.after_move(handle, slot)
  if moved == work.version { return }
  stroke = moved.drawing.sequence.strokes_of(handle.cylinder)[handle.nth]
  if regrouped is some(it) and words.regrouped(it, stroke) is some(news) {
    toasts.show(news, duration: 10s)
  }

  work.edit_to(moved)
}

// Running the cuts that one already has adds no step, but it still saves a link.
pub fn use_own_groups(take groups: Grouping) { work.edit_to(Version(work.sequence, groups)) }

pub fn use_proposal() { work.edit_to(Version(work.sequence, none)) }

// A new sequence begins with direct wiring, so that its faults are seen before their cure.
pub fn open(opened: Drawing) {
  wiring.choose(:direct)
  work.open(opened)
}

// The entry counts as new first, or the work that it replaces could push it out of Recent.
pub fn open_recent(picked: Drawing) {
  _ = recent.keep(picked)
  open(picked)
}
