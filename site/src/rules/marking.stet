// Marks someone's own attempt to cut a sequence into groups.
import ./grouping { Grouping, are_enough, keep_apart, is_cut_between }
import ./sequence { Sequence, Stroke }

// Two strokes of one cylinder that have no cut between them.
pub data Clash { earlier: Stroke, later: Stroke }

pub type Mark = clashing(Clash) | sound(Grouping)

spec fn is_real(sequence: Sequence, cuts: Set<Size>, clash: Clash) -> Bool {
  sequence.has(clash.earlier)
    and sequence.has(clash.later)
    and clash.earlier.cylinder == clash.later.cylinder
    and clash.earlier.to != clash.later.to
    and not is_cut_between(sequence, cuts, clash.earlier.step, clash.later.step)
}

// `cuts` has the steps that open a group.
pub fn mark(sequence: Sequence, cuts: Set<Size>) -> Mark {
  claim never panics

  // An attempt is turned down only for opposite strokes that share a group, and one that passes is
  // grouped just as it was cut.
  claim match result {
    :clashing(clash) => is_real(sequence, cuts, clash)
    :sound(grouping) => grouping.sequence == sequence and grouping.opens_just_at(cuts)
  }

  if first_clash(sequence, cuts) is some(clash) { return :clashing(clash) }
  :sound(Grouping.with_cuts(sequence, cuts))
}

fn first_clash(sequence: Sequence, cuts: Set<Size>) -> Clash? {
  claim if result is some(clash) {
    is_real(sequence, cuts, clash)
  } else {
    are_enough(sequence, cuts)
  }

  var clashes = List<Clash>()
  for cylinder in 0..sequence.cylinders.size {
    invariant if clashes.is_empty() {
      every done in 0..cylinder { keep_apart(sequence, cuts, done) }
    }

    clashes.append(clashes_of(sequence, cuts, cylinder))
  }

  // A clash that runs over the end of the cycle is the hardest to see, so it is left until last.
  clashes.min_by(clash => (clash.later.step < clash.earlier.step, clash.later.step))
}

fn clashes_of(sequence: Sequence, cuts: Set<Size>, cylinder: Size) -> List<Clash> {
  proved require cylinder < sequence.cylinders.size
  claim every clash in result { is_real(sequence, cuts, clash) }
  claim if result.is_empty() { keep_apart(sequence, cuts, cylinder) }

  var clashes = List<Clash>()
  strokes = sequence.strokes_of(cylinder)
  for nth, earlier in strokes {
    invariant if clashes.is_empty() {
      every done in 0..nth {
        is_cut_between(
          sequence,
          cuts,
          strokes[done].step,
          strokes[if done + 1 < strokes.size { done + 1 } else { 0 }].step,
        )
      }
    }

    later = strokes.get(nth + 1) else strokes[0]
    if not has_cut_between(sequence, cuts, earlier.step, later.step) {
      clashes.push(Clash { earlier, later })
    }
  }

  clashes
}

fn has_cut_between(sequence: Sequence, cuts: Set<Size>, from: Size, to: Size) -> Bool {
  proved require from < sequence.step_count and to < sequence.step_count
  claim result == is_cut_between(sequence, cuts, from, to)

  var step = from
  while step != to {
    step = sequence.next_step(step)
    if cuts.has(step) { return true }
  }

  false
}
