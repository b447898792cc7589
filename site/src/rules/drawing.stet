// All that someone has made: a sequence with its tools, and any groups that they cut by hand.
import ./grouping { Grouping }
import ./marking { mark }
import ./sequence { Sequence }

pub type Drawing { pub readonly sequence: Sequence, pub readonly own_groups: Grouping? }
  claim if @own_groups is some(grouping) { grouping.sequence == @sequence }

pub fn Drawing.new(sequence: Sequence) -> Drawing { Drawing { sequence, own_groups: none } }

// `cuts` has the steps that open a group, and may come from anywhere.
pub fn Drawing.with_cuts(sequence: Sequence, cuts: Set<Size>) -> Drawing {
  claim result.sequence == sequence

  // Cuts are never mended. They are kept as they are, or dropped if the exercise would turn them
  // down.
  claim if result.own_groups is some(grouping) {
    grouping.opens_just_at(cuts)
  } else {
    mark(sequence, cuts) is :clashing(_)
  }

  match mark(sequence, cuts) {
    :sound(grouping) => Drawing { sequence, own_groups: grouping }
    :clashing(_) => Drawing(sequence)
  }
}

// The steps that open one's own groups, in order.
pub fn Drawing.cuts(self) -> List<Size> { @own_groups?.cuts() else [] }

// The same, counted from 1 as they are on the page.
pub fn Drawing.cut_numbers(self) -> List<Int> { @cuts().map(step => Int(step) + 1) }
