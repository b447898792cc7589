// What moving a stroke does to the groups that someone cut by hand.
import ./editing { Handle, Slot }
import ./grouping { Grouping }
import ./marking { Clash, mark }
import ./sequence { Sequence }

// A cut that had to be made before `step`, to keep the two strokes of a clash apart.
pub data AddedCut { step: Size, clash: Clash }

pub data Regrouped { grouping: Grouping, has_lost_group: Bool, added: List<AddedCut> }

// Moves a stroke, and leaves each cut where it was among the others.
pub fn regroup(before: Grouping, handle: Handle, slot: Slot) -> Regrouped {
  moved = editing.move(before.sequence, handle, slot)
  old_lines = List.filled_by(moved.step_count, step => {
    before.line_of(origin(before.sequence, handle, slot, handle_in(moved, step)))
  })

  (grouping, added) = divide(moved, old_lines, handle)
  Regrouped { grouping, has_lost_group: grouping.count() < before.count() + added.size, added }
}

// One of a step's strokes. Any will do, since they share a group.
fn handle_in(sequence: Sequence, step: Size) -> Handle {
  cylinder = sequence.strokes_in(step)[0].cylinder
  Handle { cylinder, nth: sequence.strokes_of(cylinder).count(stroke => stroke.step < step) }
}

// The step, before the move, whose group a stroke belongs to after it. A stroke that lands on a
// border goes with the step on the side that it came from.
fn origin(sequence: Sequence, moved: Handle, slot: Slot, stroke: Handle) -> Size {
  from = editing.slot_of(sequence, stroke)
  to = if stroke == moved { editing.landing(sequence, moved, slot) } else { from }
  Size(if to > from { (to - 1) / 2 } else { to / 2 })
}

// Cuts between any two steps that come from different groups, and then wherever there is a clash.
fn divide(sequence: Sequence, old_lines: [Size], moved: Handle) -> (Grouping, List<AddedCut>) {
  var cuts = Set<Size>(), added = List<AddedCut>()
  for step in 0..sequence.step_count {
    if old_lines[step] != old_lines[sequence.previous_step(step)] { cuts.add(step) }
  }

  loop {
    match mark(sequence, cuts) {
      :sound(grouping) => return (grouping, added)
      :clashing(clash) => {
        step = cut_for(sequence, clash, moved)
        cuts.add(step)
        added.push(AddedCut { step, clash })
      }
    }
  }
}

// The cut goes beside the stroke that stayed, so the other can be nudged on without needing more.
fn cut_for(sequence: Sequence, clash: Clash, moved: Handle) -> Size {
  has_later_moved = clash.later == sequence.strokes_of(moved.cylinder)[moved.nth]
  if has_later_moved { sequence.next_step(clash.earlier.step) } else { clash.later.step }
}
