import ./samples { Row, sequence_from }

fn track(times: List<Int>, home: End = :retracted) -> Track { Track { tool: :clamp, home, times } }

fn steps_of(tracks: [Track]) -> List<Text> {
  sequence = Sequence.of(tracks) else panic("refused")
  List.filled_by(sequence.step_count, step => sequence.strokes_in(step).map(s => s.name()).join(""))
}

test "times become steps, with no gaps between them" {
  expect steps_of([track([-5, 90]), track([7, 8])]) == ["A+", "B+", "B−", "A−"]
}

test "strokes at the same time share a step" {
  expect steps_of([track([0, 2]), track([1, 2])]) == ["A+", "B+", "A−B−"]
}

test "a cylinder may begin extended, and may go twice" {
  expect steps_of([track([0, 1, 2, 3], home: :extended)]) == ["A−", "A+", "A−", "A+"]
}

test "a track that can't be a cycle is refused" {
  refused: List<List<Int>> = [[], [1], [1, 1], [2, 1], [1, 2, 3], [1, 2, 3, 4, 5, 6]]
  for times in refused { expect Sequence.of([track([0, 9]), track(times)]) is none }
}

test "there are from one to five cylinders" {
  expect Sequence.of([]) is none
  expect Sequence.of(List.filled(5, track([0, 1]))) is not none
  expect Sequence.of(List.filled(6, track([0, 1]))) is none
}

test "a sequence is rebuilt from its own tracks" (first: Row, others: List<Row>) {
  sequence = sequence_from(first, others)
  expect Sequence.of(sequence.tracks()) == sequence
}

test "a rod that never moves, or that goes three times, can't be put in a sequence" {
  (home, out) = (End.retracted, End.extended)
  twice = Cylinder { tool: :clamp, ends: [home, out, home, out, home, home] }
  once = Cylinder { tool: :clamp, ends: [home, home, home, home, home, out] }
  expect checked([twice, once], 6) is not none

  refused: List<List<End>> = [List.filled(6, home), [home, out, home, out, home, out]]
  for ends in refused {
    expect checked([twice, once, Cylinder { tool: :clamp, ends }], 6) is none
  }
}
