// Sequences, cuts and circuits for the tests of the rules.
import ./circuit { Circuit }
import ./grouping { Grouping }
import ./notation
import ./sequence { End, Sequence, Track }

pub fn direct_of(text: Str) -> Circuit { Circuit.direct(notation.read(text)) }

// The cascade that the page proposes.
pub fn cascade_of(text: Str) -> Circuit { Circuit.cascade(Grouping.propose(notation.read(text))) }

// Each step has a bit in `gaps`, which is 0 if there is a cut before it.
pub fn cuts_from(sequence: Sequence, gaps: Int) -> Set<Size> {
  Set.of(List.filled_by(sequence.step_count, at => Size(at)).filter(at => (gaps >> at) & 1 == 0))
}

// Cuts before the steps that any generated numbers pick, and wherever else a cut is needed.
pub fn grouping_from(sequence: Sequence, picks: [u8]) -> Grouping {
  Grouping.with_cuts(sequence, Set.of(picks.map(pick => Size(Int(pick) % sequence.step_count))))
}

// There are few times to choose from, so that strokes often share a step.
type Time = Int where 0 <= it <= 11

pub data Row { home: End, times: (Time, Time, Time, Time), is_repeated: Bool }

// Any generated rows make a sequence, once their times are sorted and pushed apart.
pub fn sequence_from(first: Row, others: [Row]) -> Sequence {
  var tracks: List<Track> = [track_from(first)]
  for row in others[..min(others.size, 4)] { tracks.push(track_from(row)) }
  Sequence.of(tracks) else panic("well-formed tracks were refused")
}

fn track_from(row: Row) -> Track {
  (a, b, c, d) = row.times
  chosen: List<Int> = if row.is_repeated { [a, b, c, d] } else { [a, b] }
  var times = chosen.sorted()
  for at in 1..times.size { times[at] = max(times[at], times[at - 1] + 1) }
  Track { tool: :clamp, home: row.home, times }
}

// Every sequence in which each cylinder begins retracted, and makes this many strokes.
pub fn every_sequence(stroke_counts: [Size]) -> List<Sequence> {
  continuations(
    stroke_counts.map(_ => Track { tool: :clamp, home: :retracted, times: [] }),
    stroke_counts,
    0,
  )
}

fn continuations(tracks: List<Track>, stroke_counts: [Size], time: Int) -> List<Sequence> {
  unfinished =
    List.filled_by(tracks.size, at => at).filter(at => tracks[at].times.size < stroke_counts[at])
  if unfinished.is_empty() {
    return [Sequence.of(tracks) else panic("well-formed tracks were refused")]
  }

  var found = List<Sequence>()
  for chosen in 1..(1 << unfinished.size) {
    var longer = copy tracks
    for bit, at in unfinished {
      if (chosen >> bit) & 1 == 1 { longer[at].times.push(time) }
    }

    found.append(continuations(longer, stroke_counts, time + 1))
  }

  found
}

// Generated sequences nearly always jam early, so these are the ones that try the rest.
pub fn small_sequences() -> List<Sequence> {
  worlds: List<List<Size>> = [[2], [4], [2, 2], [2, 4], [4, 4], [2, 2, 2]]
  worlds.flat_map(stroke_counts => every_sequence(stroke_counts))
}

// Two cylinders' strokes can be put in order, with ties, in 13 ways, and three's in 409.
expect every_sequence([2, 2]).size == 13 and every_sequence([2, 2, 2]).size == 409

// Every sequence in which just the right valves shift as each step begins, apart from those that
// only swap letters or turn a cylinder round. Generated sequences hardly ever get that far.
pub fn promising_sequences(cylinders: Size) -> List<Sequence> {
  var steps = List<Step>(), found = List<Sequence>()
  all = (1 << cylinders) - 1
  explore(edit steps, Rods { all, alike: all >> 1 }, edit found)
  found
}

// Each of these has a bit for each rod. An `alike` rod has so far done just what the next one has.
data Rods { all: Int, alike: Int, out: Int = 0, returned: Int = 0, finished: Int = 0 }
data Step { moved: Int, out_before: Int }

fn explore(edit steps: List<Step>, rods: Rods, edit found: List<Sequence>) {
  is_cycle = rods.out == 0 and rods.returned == rods.all
  if is_cycle and steps.all(step => pushed(steps, step.out_before) == step.moved) {
    found.push(sequence_moving(steps, rods.all))
  }

  for moved in 1..=rods.all {
    if moved & rods.finished != 0 or rods.alike & ~moved & (moved >> 1) != 0 { continue }
    step = Step { moved, out_before: rods.out }
    if is_sure_to_jam(steps, step) { continue }

    returning = moved & rods.out
    later = Rods {
      all: rods.all,
      alike: rods.alike & ~(moved ^ (moved >> 1)),
      out: rods.out ^ moved,
      returned: rods.returned | returning,
      finished: rods.finished | (rods.returned & returning),
    }

    steps.push(step)
    explore(edit steps, later, edit found)
    _ = steps.pop()
  }
}

// Whether an earlier step sends a rod the other way, and either has air when the other is due.
fn is_sure_to_jam(steps: [Step], next: Step) -> Bool {
  for at, earlier in steps {
    changed = earlier.out_before ^ next.out_before
    if earlier.moved & next.moved & changed == 0 { continue }
    if changed & steps[steps.size - 1].moved == 0 { return true }
    if at > 0 and changed & steps[at - 1].moved == 0 { return true }
  }

  false
}

// The rods that are told to move and not to stay, while these are out and the rest are in.
fn pushed(steps: [Step], out: Int) -> Int {
  var called = 0, held = 0, switches = steps[steps.size - 1].moved
  for step in steps {
    changed = step.out_before ^ out
    if changed & switches == 0 {
      called |= step.moved & ~changed
      held |= step.moved & changed
    }

    switches = step.moved
  }

  called & ~held
}

fn sequence_moving(steps: [Step], all: Int) -> Sequence {
  times = List.filled_by(steps.size, time => Int(time))
  tracks = List.filled_by(all.count_ones(), rod => Track {
    tool: :clamp,
    home: :retracted,
    times: times.filter(time => (steps[time].moved >> rod) & 1 == 1),
  })

  Sequence.of(tracks) else panic("well-formed tracks were refused")
}
