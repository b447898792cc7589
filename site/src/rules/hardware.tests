// A plain model of the hardware, written from README.md's rules.
//
// It reads a sequence's table of rod positions, and calls none of the code that it is used to
// check. Once it is piped up, it has no idea which step comes next.
import ./sequence { End, Sequence }

// A reversing valve is known by its number, so R1 is 1.
pub type Outlet = pilot(cylinder: Size, to: End) | pilot_12(valve: Size) | pilot_14(valve: Size)

// Air gets from the line to the outlet while each of these rods is at that end.
pub data Pipe { line: Size, rods: List<(Size, End)>, needs_start: Bool, outlet: Outlet }

// A rod that is travelling is at neither end. `reversed` says which of R1, R2 and so on are at 1→2.
pub data Bench {
  pipes: List<Pipe>,
  rods: List<End?>,
  valves: List<End>,
  reversed: List<Bool>,
  is_started: Bool = false,
}

// Where the diagram has each rod as a step begins. The step after the last is the first again.
pub fn places(sequence: Sequence, step: Size) -> List<End> {
  sequence.cylinders.map(cylinder => cylinder.ends[step % sequence.step_count])
}

// The rods that a step moves, and where to.
pub fn moves_in(sequence: Sequence, step: Size) -> List<(Size, End)> {
  (before, after) = (places(sequence, step), places(sequence, step + 1))
  List
    .filled_by(after.size, rod => (Size(rod), after[rod]))
    .filter(((rod, to)) => before[rod] != to)
}

// A bench at rest, with Start off. `lines` has the supply line for each step.
pub fn Bench.new(sequence: Sequence, lines: [Size]) -> Bench {
  last_valve = lines.max() else 0
  var pipes = List<Pipe>()
  for valve in 1..last_valve {
    pipes.push(Pipe { line: valve + 1, rods: [], needs_start: false, outlet: :pilot_14(valve) })
  }

  for step, line in lines {
    before = (step + lines.size - 1) % lines.size
    var feed = Pipe {
      line: lines[before],
      rods: moves_in(sequence, before),
      needs_start: step == 0,
      outlet: if line == 0 { :pilot_14(last_valve) } else { :pilot_12(line) },
    }

    if line != lines[before] {
      pipes.push(feed)
      feed = Pipe { ..feed, line, rods: [], needs_start: false }
    }

    for (rod, to) in moves_in(sequence, step) {
      pipes.push(Pipe { ..feed, outlet: :pilot(rod, to) })
    }
  }

  homes = places(sequence, 0)
  reversed = List.filled(last_valve, false)
  var bench = Bench { pipes, rods: homes.map(end => some(end)), valves: homes, reversed }
  bench.supply(lines[lines.size - 1])
  bench
}

// Sets the reversing valves by hand, so that this line has air.
pub fn Bench.supply(edit self, line: Size) {
  for at in 0..@reversed.size { @reversed[at] = at + 1 == line }
}

// Air comes down the chain from the last valve, and leaves it at the first that is at 1→2.
pub fn Bench.line(self) -> Size {
  for at in reverse 0..@reversed.size {
    if @reversed[at] { return at + 1 }
  }

  0
}

pub fn Bench.direct(sequence: Sequence) -> Bench {
  Bench(sequence, List.filled(sequence.step_count, Size(0)))
}

// Puts every rod and valve where it is when a step is due, and turns Start on.
pub fn Bench.help_to(edit self, sequence: Sequence, step: Size) {
  @valves = places(sequence, step)
  @rods = @valves.map(end => some(end))
  @is_started = true
}

pub fn Bench.has_air(self, outlet: Outlet) -> Bool {
  @pipes.any(pipe => {
    pipe.outlet == outlet
      and pipe.line == @line()
      and (@is_started or not pipe.needs_start)
      and pipe.rods.all(((rod, end)) => @rods[rod] == end)
  })
}

pub fn Bench.is_told_both_ways(self, cylinder: Size) -> Bool {
  End.all.all(to => @has_air(:pilot(cylinder, to)))
}

// Lets all the valves answer their signals, and gives the cylinders' valves that shifted.
pub fn Bench.settle(edit self) -> List<(Size, End)> {
  var shifted = @shift_valves()
  while @reverse_a_valve() { shifted.extend(@shift_valves()) }
  shifted
}

fn Bench.reverse_a_valve(edit self) -> Bool {
  for at in 0..@reversed.size {
    (has_12, has_14) = (@has_air(:pilot_12(at + 1)), @has_air(:pilot_14(at + 1)))
    expect not (has_12 and has_14)
    if has_12 != has_14 and @reversed[at] != has_12 {
      @reversed[at] = has_12
      return true
    }
  }

  false
}

fn Bench.shift_valves(edit self) -> List<(Size, End)> {
  var shifted = List<(Size, End)>()
  for cylinder in 0..@valves.size {
    for to in End.all {
      is_pushed = @has_air(:pilot(cylinder, to)) and not @is_told_both_ways(cylinder)
      if is_pushed and @valves[cylinder] != to {
        @valves[cylinder] = to
        shifted.push((cylinder, to))
      }
    }
  }

  shifted
}

// Whether no valve of either kind shifts.
pub fn Bench.is_quiet(self) -> Bool {
  var later = copy self
  later.settle().is_empty() and later.reversed == @reversed
}

// The rods of a step may take the same time, or leave their switches together and arrive in any
// order. With `one_by_one` they leave in any order too, and with `any_order` Start may also be let
// go.
pub type Timing = same_time | leaving_together | one_by_one | any_order

// Every state that the bench can pass through before all of these rods have arrived.
pub fn Bench.on_the_way(self, moves: [(Size, End)], timing: Timing) -> List<Bench> {
  var states: List<Bench> = [self]
  if timing == :any_order { states.push(Bench { ..self, is_started: false }) }
  for (rod, to) in moves {
    var choices: List<End?> = [none]
    if timing != :same_time { choices.push(to) }
    if timing is :one_by_one | :any_order { choices.push(@rods[rod]) }
    states = states.flat_map(state => choices.map(place => state.with_rod(rod, place)))
  }

  states.filter(state => moves.any(((rod, to)) => state.rods[rod] != to))
}

pub fn Bench.with_rod(self, rod: Size, place: End?) -> Bench {
  var moved = copy self
  moved.rods[rod] = place
  moved
}

// Turns Start on, and lets the bench go once round the cycle by itself. It gives the first step
// that doesn't go as it is drawn, which is step 0 if anything moves before Start.
pub fn Bench.first_wrong_step(self, sequence: Sequence, timing: Timing) -> Size? {
  if not @is_quiet() { return 0 }
  var bench = Bench { ..self, is_started: true }
  for step in 0..sequence.step_count {
    moves = bench.settle()
    if moves != moves_in(sequence, step) { return step }
    if not bench.on_the_way(moves, timing).all(state => state.is_quiet()) { return step }
    for (rod, to) in moves { bench.rods[rod] = to }
  }

  // The next cycle will go the same way, since it begins from the same state.
  expect Bench { ..bench, is_started: false } == self
  none
}
