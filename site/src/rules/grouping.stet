// The cascade method: the cycle is cut into groups, and each group gets a supply line of its own.
import ./sequence { Sequence, Stroke }

part proofs/grouping

// The cycle is a ring, so the first group may open before step 0 and take in the cycle's last
// steps. A step's place is how far it comes after `first_step`, and `lines` has the line for each
// place.
pub type Grouping {
  pub readonly sequence: Sequence,
  pub readonly first_step: Size,
  pub readonly lines: List<Size>,
}
  claim @first_step < @sequence.step_count and @lines.size == @sequence.step_count
  // Each group is an unbroken run of steps.
  claim every later in 0..@lines.size {
    every earlier in 0..later { @lines[earlier] <= @lines[later] }
  }
  // The groups are numbered from 0 with none left out, so `count` is how many there are.
  claim @lines[0] == 0 and every place in 1..@lines.size { @lines[place] <= @lines[place - 1] + 1 }
  // No cylinder moves twice within a group.
  claim every later in 0..@lines.size {
    every earlier in 0..later {
      @lines[earlier] != @lines[later] or not clash(@sequence, @first_step, earlier, later)
    }
  }

// Divides the sequence into as few groups as it can.
pub fn Grouping.propose(sequence: Sequence) -> Grouping {
  claim never panics
  claim result.sequence == sequence

  // No other way to divide it has fewer, wherever its first group opens.
  claim every other: Grouping {
    other.sequence != sequence or result.count() <= other.count()
  }

  // A tie goes to the earliest one tried, which keeps step 0 in the first group.
  var best = fill_from(sequence, 0, Set())
  for first_step in reverse 1..sequence.step_count {
    invariant every other: Grouping {
      if other.sequence == sequence and (other.first_step == 0 or other.first_step >= first_step) {
        best.count() <= other.count()
      }
    }

    tried = fill_from(sequence, first_step, Set())
    if tried.count() < best.count() { best = tried }
  }

  best
}

// Going forward round the cycle from one step to another passes a cut. A cut is before its step.
pub spec fn is_cut_between(sequence: Sequence, cuts: Set<Size>, from: Size, to: Size) -> Bool {
  any step in 0..sequence.step_count {
    cuts.has(step) and if from <= to { from < step <= to } else { from < step or step <= to }
  }
}

// There is a cut between any two of the cylinder's strokes, whichever way round they are taken.
pub spec fn keep_apart(sequence: Sequence, cuts: Set<Size>, cylinder: Size) -> Bool {
  every from in 0..sequence.step_count {
    every to in 0..sequence.step_count {
      if from != to and sequence.moves(from, cylinder) and sequence.moves(to, cylinder) {
        is_cut_between(sequence, cuts, from, to)
      }
    }
  }
}

pub spec fn are_enough(sequence: Sequence, cuts: Set<Size>) -> Bool {
  opaque
  every cylinder in 0..sequence.cylinders.size { keep_apart(sequence, cuts, cylinder) }
}

// A group opens at each of the cuts, and nowhere else.
pub spec fn Grouping.opens_just_at(self, cuts: Set<Size>) -> Bool {
  every step in 0..@sequence.step_count {
    cuts.has(step) == (@line_of(step) != @line_of(@sequence.previous_step(step)))
  }
}

// Opens a group at each of these steps, and at any other where one is needed.
pub fn Grouping.with_cuts(sequence: Sequence, cuts: Set<Size>) -> Grouping {
  claim result.sequence == sequence
  claim if are_enough(sequence, cuts) { result.opens_just_at(cuts) }

  spec strokes = sequence.strokes_of(0)
  prove if are_enough(sequence, cuts) {
    is_cut_between(sequence, cuts, strokes[0].step, strokes[1].step)
  }

  // Without a cut at step 0, the first group is the one that opens at the last cut.
  if not cuts.has(0) {
    for step in reverse 1..sequence.step_count {
      if cuts.has(step) { return fill_from(sequence, step, cuts) }
    }
  }

  fill_from(sequence, 0, cuts)
}

// Goes once round the cycle from `first_step`, and makes each group as long as `cuts` lets it be.
fn fill_from(sequence: Sequence, first_step: Size, cuts: Set<Size>) -> Grouping {
  proved require first_step < sequence.step_count
  claim result.sequence == sequence and result.first_step == first_step
  claim every other: Grouping {
    if cuts.size == 0 and other.sequence == sequence and other.first_step == first_step {
      result.count() <= other.count()
    }
  }

  claim if are_enough(sequence, cuts) and cuts.has(first_step) { result.opens_just_at(cuts) }

  var lines = List<Size>()
  var line: Size = 0
  for place in 0..sequence.step_count {
    // Putting off each cut for as long as it can never leaves this behind another grouping.
    invariant every other: Grouping {
      if cuts.size == 0 and other.sequence == sequence and other.first_step == first_step {
        every done in 0..place { lines[done] <= other.lines[done] }
      }
    }

    invariant if are_enough(sequence, cuts) {
      every done in 1..place {
        cuts.has(step_at(sequence, first_step, done)) == (lines[done] != lines[done - 1])
      }
    }

    invariant if place == 0 { line == 0 } else { lines[place - 1] == line }
    invariant every done in 1..place {
      if cuts.has(step_at(sequence, first_step, done)) {
        every earlier in 0..done { lines[earlier] < line }
      }
    }

    prove every earlier in 0..place {
      if are_enough(sequence, cuts)
          and lines[earlier] == line
          and clash(sequence, first_step, earlier, place) {
        cuts.has(step_at(sequence, first_step, place))
      }
    } by {
      clash_is_cut(sequence, cuts, first_step, earlier, place)
    }

    is_cut = place > 0 and cuts.has(step_at(sequence, first_step, place))
    if is_cut or would_clash(sequence, first_step, lines, line) { line += 1 }
    lines.push(line)
  }

  grouping = Grouping { sequence, first_step, lines }
  proof has_two_groups(grouping)
  grouping
}

// Whether the place after those in `lines` clashes with one that is already on this line.
fn would_clash(sequence: Sequence, first_step: Size, lines: [Size], line: Size) -> Bool {
  proved require first_step < sequence.step_count and lines.size < sequence.step_count
  claim result == any earlier in 0..lines.size {
    lines[earlier] == line and clash(sequence, first_step, earlier, lines.size)
  }

  next = step_at(sequence, first_step, lines.size)
  for earlier, used in lines {
    if used == line and share_a_cylinder(sequence, step_at(sequence, first_step, earlier), next) {
      return true
    }
  }

  false
}

fn share_a_cylinder(sequence: Sequence, step: Size, other: Size) -> Bool {
  for cylinder in 0..sequence.cylinders.size {
    if sequence.moves(step, cylinder) and sequence.moves(other, cylinder) { return true }
  }

  false
}

// Some cylinder moves at both places.
spec fn clash(sequence: Sequence, first_step: Size, place: Size, other: Size) -> Bool {
  any cylinder in 0..sequence.cylinders.size {
    sequence.moves(step_at(sequence, first_step, place), cylinder)
      and sequence.moves(step_at(sequence, first_step, other), cylinder)
  }
}

pub proof fn moves_once_in_a_group(grouping: Grouping, one: Stroke, other: Stroke) {
  require grouping.sequence.has(one) and grouping.sequence.has(other)
  claim if one.cylinder == other.cylinder
      and grouping.line_of(one.step) == grouping.line_of(other.step) {
    one == other
  }
}

fn step_at(sequence: Sequence, first_step: Size, place: Size) -> Size {
  steps_left = sequence.step_count - first_step
  if place < steps_left { first_step + place } else { place - steps_left }
}

pub fn Grouping.place_of(self, step: Size) -> Size {
  if step >= @first_step { step - @first_step } else { @sequence.step_count - @first_step + step }
}

pub fn Grouping.line_of(self, step: Size) -> Size { @lines[@place_of(step)] }

pub fn Grouping.count(self) -> Size { @lines[@lines.size - 1] + 1 }

// The steps that open a group, in order.
pub fn Grouping.cuts(self) -> List<Size> {
  List
    .filled_by(@sequence.step_count, step => Size(step))
    .filter(step => @line_of(step) != @line_of(@sequence.previous_step(step)))
}

// The strokes of one group, in the order that they are made.
pub fn Grouping.strokes_on(self, line: Size) -> List<Stroke> {
  claim never panics
  claim every stroke: Stroke {
    result.has(stroke) == (@sequence.has(stroke) and @line_of(stroke.step) == line)
  }

  // A group never contains both strokes of one cylinder.
  claim every one in result {
    every other in result { one.cylinder != other.cylinder or one == other }
  }

  var strokes = @sequence.strokes().filter(stroke => @line_of(stroke.step) == line)
  strokes.sort_by(stroke => @place_of(stroke.step))
  prove every one in strokes {
    every other in strokes { one.cylinder != other.cylinder or one == other }
  } by {
    moves_once_in_a_group(self, one, other)
  }

  strokes
}

// Groups and their lines are numbered in Roman numerals, from I. There are never more than twenty.
pub fn numeral(line: Size) -> Text {
  units = ["", "I", "II", "III", "IV", "V", "VI", "VII", "VIII", "IX"]
  "X".repeat((line + 1) / 10) + units[(line + 1) % 10]
}
