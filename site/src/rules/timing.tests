import ./faults
import ./hardware { Bench, moves_in }
import ./samples { promising_sequences }

// The states that a bench can get to as one rod at a time leaves or arrives, up to the first valve
// that shifts. So each can really happen, however soon a stray rod then moves.
fn states_after(start: Bench, moves: [(Size, End)]) -> List<Bench> {
  var states: List<Bench> = [start], at = 0
  while at < states.size {
    state = copy states[at]
    at += 1
    if not state.is_quiet() { continue }
    for (rod, to) in moves {
      if state.rods[rod] == to { continue }
      next = state.with_rod(rod, if state.rods[rod] is none { to } else { none })
      is_over = moves.all(((other, end)) => next.rods[other] == end)
      if not is_over and not states.any(seen => seen.rods == next.rods) { states.push(next) }
    }
  }

  states
}

fn shifts_in(take state: Bench) -> List<(Size, End)> { state.settle() }

fn expect_races_as_modeled(sequence: Sequence) {
  found = first_races(sequence)
  var bench = Bench.direct(sequence)
  first_wrong = bench.first_wrong_step(sequence, :one_by_one)
  expect found.is_empty() == (first_wrong is none)

  step = first_wrong else return
  bench.help_to(sequence, step)
  moves = bench.settle()
  states = states_after(bench, moves)
  upset = Set.of(states.flat_map(state => shifts_in(state)).map(((cylinder, _)) => cylinder))
  expect found.map(race => race.stroke.cylinder) == upset.keys().sorted()
  for race in found {
    state = states.first_where(it => it.rods == race.ends) else panic("it can't happen")
    expect race.step == step and shifts_in(state).has((race.stroke.cylinder, race.stroke.to))

    // A card's sentence counts on one rod having arrived, and another not having left.
    named = moves.filter(((rod, _)) => race.rods.has(rod))
    expect named.size == race.rods.size
    expect named.any(((rod, to)) => race.ends[rod] == to)
    expect named.any(((rod, to)) => race.ends[rod] == to.opposite())
  }
}

test "in every sequence with no other fault, the races are just those of the hardware" {
  set_time_limit(3m)
  (cylinders, count) = each((1, 1), (2, 2), (3, 6), (4, 53), (5, 1894))
  sequences = promising_sequences(cylinders)
    .filter(it => faults.jams(it).is_empty() and faults.false_starts(it).is_empty())
  expect sequences.size == count
  for sequence in sequences { expect_races_as_modeled(sequence) }
}
