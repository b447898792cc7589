// How the sequence on show is wired: directly, or as a cascade of its groups.
import ./rules/circuit { Circuit }
import ./rules/grouping { Grouping }
import ./work

pub table Wiring | label: Str {
  direct         | "Direct"
  cascade        | "Cascade"
}

var chosen = Wiring.direct
pub var is_practicing = false

// A cascade behind the exercise would give its answer away.
pub live shown = if @is_practicing { Wiring.direct } else { @chosen }

pub live proposal = Grouping.propose(work.sequence)
pub live grouping = work.drawing.own_groups else @proposal

// One's own cuts aren't labelled as such while they are just the proposal's.
pub live differs_from_proposal = @grouping != @proposal

pub live circuit = match @shown {
  :direct => Circuit.direct(work.sequence)
  :cascade => Circuit.cascade(@grouping)
}

pub fn choose(choice: Wiring) { @chosen = choice }

pub fn show_practice(is_open: Bool) { @is_practicing = is_open }
