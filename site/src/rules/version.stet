// One version of the work, and what each kind of edit does to one's own cuts.
import ./drawing { Drawing }
import ./editing { Handle, Slot }
import ./grouping { Grouping }
import ./regrouping { Regrouped, regroup }
import ./sequence { Sequence }

// One's own groups are in the drawing while it has the strokes that were cut. Otherwise they are
// set aside, in case those strokes come back.
pub type Version { pub readonly drawing: Drawing, set_aside: Grouping? }
  claim @drawing.own_groups is none or @set_aside is none

pub fn Version.of(drawing: Drawing) -> Version { Version { drawing, set_aside: none } }

// `own` may have been cut from any sequence. Only the strokes count, so it outlasts a new tool.
pub fn Version.new(sequence: Sequence, own: Grouping?) -> Version {
  if own is some(groups) and has_same_strokes(groups.sequence, sequence) {
    Version.of(Drawing.with_cuts(sequence, Set.of(groups.cuts())))
  } else {
    Version { drawing: Drawing(sequence), set_aside: own }
  }
}

// The version after typing, or any other edit but a move.
pub fn Version.with_sequence(self, changed: Sequence) -> Version {
  Version(changed, if @set_aside is none { @drawing.own_groups } else { @set_aside })
}

// A move is the one edit that takes one's own cuts along. If it had any to take, this also gives
// what it did to them.
pub fn Version.after_move(self, handle: Handle, slot: Slot) -> (Version, Regrouped?) {
  moved = editing.move(@drawing.sequence, handle, slot)
  if moved == @drawing.sequence { return (self, none) }
  if @drawing.own_groups is some(before) {
    after = regroup(before, handle, slot)
    return (Version(moved, after.grouping), after)
  }

  // A move without cuts gets the proposal, so those that are set aside go if it arrives at them.
  has_arrived = @set_aside is some(groups) and has_same_strokes(groups.sequence, moved)
  (Version(moved, if has_arrived { none } else { @set_aside }), none)
}

fn has_same_strokes(one: Sequence, other: Sequence) -> Bool { one.strokes() == other.strokes() }
