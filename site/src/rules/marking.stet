// Marks someone's own attempt to cut a sequence into groups.
import ./grouping { Grouping }
import ./sequence { Sequence, Stroke }

// Two strokes of one cylinder that have no cut between them.
pub data Clash { earlier: Stroke, later: Stroke }

pub type Mark = clashing(Clash) | sound(Grouping)

// `cuts` has the steps that open a group.
pub fn mark(sequence: Sequence, cuts: Set<Size>) -> Mark {
  if first_clash(sequence, cuts) is some(clash) { return :clashing(clash) }
  :sound(Grouping.with_cuts(sequence, cuts))
}

fn first_clash(sequence: Sequence, cuts: Set<Size>) -> Clash? {
  var clashes = List<Clash>()
  for cylinder in 0..sequence.cylinders.size {
    strokes = sequence.strokes_of(cylinder)
    for nth, earlier in strokes {
      later = strokes[(nth + 1) % strokes.size]
      if not has_cut_between(sequence, cuts, earlier.step, later.step) {
        clashes.push(Clash { earlier, later })
      }
    }
  }

  // A clash that runs over the end of the cycle is the hardest to see, so it is left until last.
  clashes.min_by(clash => (clash.later.step < clash.earlier.step, clash.later.step))
}

fn has_cut_between(sequence: Sequence, cuts: Set<Size>, from: Size, to: Size) -> Bool {
  var step = from
  while step != to {
    step = sequence.next_step(step)
    if cuts.has(step) { return true }
  }

  false
}
