import ./samples { cascade_of, direct_of }

fn play(circuit: Circuit, ms: Int) -> Playhead {
  var playhead = Playhead {}
  for _ in 0..ms / 50 { playhead = playhead.after(circuit, 50) }
  playhead
}

test "a rod halfway out presses neither of its switches" {
  circuit = direct_of("A+ B+ A- B-")
  playhead = play(circuit, 950)
  expect (playhead.extension(circuit, 0), playhead.extension(circuit, 1)) == (0.5, 0.0)
  expect playhead.instant(circuit).ends == [none, some(End.retracted)]
  expect (playhead.valve(circuit, 0), playhead.valve(circuit, 1)) == (End.extended, End.retracted)
}

test "the preview stalls at the first jam, with the valve where it was" {
  circuit = direct_of("A+ B+ C+ A- C- B-")
  playhead = play(circuit, 20_000)
  expect playhead == Playhead.at(1) and playhead.is_stalled(circuit)
  expect playhead.valve(circuit, 1) == :retracted
}

test "the supply changes line after the group's last switch, and the cycle repeats" {
  circuit = cascade_of("A+ B+ B- A-")
  expect Playhead {}.instant(circuit).live_line == 1
  expect play(circuit, 2800).instant(circuit).live_line == 0
  expect play(circuit, 3050).instant(circuit).live_line == 1
  expect play(circuit, 5600) == Playhead { is_started: true }
}
