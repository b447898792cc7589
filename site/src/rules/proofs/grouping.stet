// The lemmas by which a person's cuts are kept as they were made.
part of grouping

// Cuts that keep steps apart keep their places apart too.
proof fn clash_is_cut(
  sequence: Sequence,
  cuts: Set<Size>,
  first_step: Size,
  earlier: Size,
  later: Size,
) {
  require first_step < sequence.step_count and earlier < later < sequence.step_count
  require are_enough(sequence, cuts) and clash(sequence, first_step, earlier, later)
  claim any place in earlier + 1..=later { cuts.has(step_at(sequence, first_step, place)) }

  spec from = step_at(sequence, first_step, earlier)
  spec to = step_at(sequence, first_step, later)
  prove is_cut_between(sequence, cuts, from, to)
  prove every step in 0..sequence.step_count {
    step_at(
      sequence,
      first_step,
      if step >= first_step { step - first_step } else { sequence.step_count - first_step + step },
    ) == step
  }
}

// The first cylinder's two strokes can't share a group, so the last line isn't the first.
pub proof fn has_two_groups(grouping: Grouping) {
  claim grouping.count() >= 2

  spec strokes = grouping.sequence.strokes_of(0)
  moves_once_in_a_group(grouping, strokes[0], strokes[1])
}
