// What moving a stroke does to the groups that someone cut by hand.
import ./editing { Handle, Slot }
import ./grouping { Grouping }
import ./marking { Clash, mark }
import ./sequence { Sequence }

// A cut that had to be made before `step`, to keep the two strokes of a clash apart.
pub data AddedCut { step: Size, clash: Clash }

pub data Regrouped { grouping: Grouping, has_lost_group: Bool, added: List<AddedCut> }

// Moves a stroke, and leaves each cut where it was among the others.
pub fn regroup(before: Grouping, handle: Handle, slot: Slot) -> Regrouped {
  // Having cuts doesn't change where a stroke goes.
  claim result.grouping.sequence == editing.move(before.sequence, handle, slot)

  // There are never fewer groups without that being reported, even if a new cut makes up the
  // number.
  claim result.has_lost_group or result.grouping.count() >= before.count() + result.added.size

  moved = editing.move(before.sequence, handle, slot)
  old_lines = List.filled_by(moved.step_count, step => {
    before.line_of(origin(before.sequence, handle, slot, handle_in(moved, step)))
  })

  (grouping, added) = divide(moved, old_lines, handle)
  Regrouped { grouping, has_lost_group: grouping.count() < before.count() + added.size, added }
}

// One of a step's strokes. Any will do, since they share a group.
fn handle_in(sequence: Sequence, step: Size) -> Handle {
  cylinder = sequence.strokes_in(step)[0].cylinder
  Handle { cylinder, nth: sequence.strokes_of(cylinder).count(stroke => stroke.step < step) }
}

// The step, before the move, whose group a stroke belongs to after it. A stroke that lands on a
// border goes with the step on the side that it came from.
fn origin(sequence: Sequence, moved: Handle, slot: Slot, stroke: Handle) -> Size {
  from = editing.slot_of(sequence, stroke)
  to = if stroke == moved { editing.landing(sequence, moved, slot) } else { from }
  Size(if to > from { (to - 1) / 2 } else { to / 2 })
}

// Cuts between any two steps that come from different groups, and then wherever there is a clash.
fn divide(sequence: Sequence, old_lines: [Size], moved: Handle) -> (Grouping, List<AddedCut>) {
  require old_lines.size == sequence.step_count
  claim result.0.sequence == sequence

  // No cut is dropped, and each new one is reported.
  claim every step in 0..sequence.step_count {
    (result.0.line_of(step) != result.0.line_of(sequence.previous_step(step)))
      == (is_kept(sequence, old_lines, step) or result.1.any(cut => cut.step == step))
  }

  // A cut is only added for opposite strokes that have none of the old cuts between them.
  claim every cut in result.1 { is_needed(sequence, old_lines, cut.clash) }

  var cuts = Set<Size>(), added = List<AddedCut>()
  for step in 0..sequence.step_count {
    invariant every other: Size {
      cuts.has(other) == (other < step and is_kept(sequence, old_lines, other))
    }

    if old_lines[step] != old_lines[sequence.previous_step(step)] { cuts.add(step) }
  }

  loop {
    invariant every step in 0..sequence.step_count {
      cuts.has(step) == (is_kept(sequence, old_lines, step) or added.any(cut => cut.step == step))
    }

    match mark(sequence, cuts) {
      :sound(grouping) => return (grouping, added)
      :clashing(clash) => {
        step = cut_for(sequence, clash, moved)
        cuts.add(step)
        added.push(AddedCut { step, clash })
      }
    }
  }
}

spec fn is_kept(sequence: Sequence, old_lines: [Size], step: Size) -> Bool {
  old_lines[step] != old_lines[sequence.previous_step(step)]
}

spec fn is_needed(sequence: Sequence, old_lines: [Size], clash: Clash) -> Bool {
  (from, to) = (clash.earlier.step, clash.later.step)
  sequence.has(clash.earlier)
    and sequence.has(clash.later)
    and clash.earlier.cylinder == clash.later.cylinder
    and clash.earlier.to != clash.later.to
    and every step in 0..sequence.step_count {
      if is_kept(sequence, old_lines, step) {
        not (if from <= to { from < step <= to } else { from < step or step <= to })
      }
    }
}

// The cut goes beside the stroke that stayed, so the other can be nudged on without needing more.
fn cut_for(sequence: Sequence, clash: Clash, moved: Handle) -> Size {
  has_later_moved = clash.later == sequence.strokes_of(moved.cylinder)[moved.nth]
  if has_later_moved { sequence.next_step(clash.earlier.step) } else { clash.later.step }
}
