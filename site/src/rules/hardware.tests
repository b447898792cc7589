// A plain model of the hardware, written from README.md's rules.
//
// It reads a sequence's table of rod positions, and calls none of the code that it is used to
// check. Once it is piped up, it has no idea which step comes next.
import ./sequence { End, Sequence }

pub type Outlet = pilot(cylinder: Size, to: End) | selector(line: Size)

// Air gets from the line to the outlet while each of these rods is at that end.
pub data Pipe { line: Size, rods: List<(Size, End)>, needs_start: Bool, outlet: Outlet }

// A rod that is travelling is at neither end.
pub data Bench {
  pipes: List<Pipe>,
  rods: List<End?>,
  valves: List<End>,
  line: Size,
  is_started: Bool = false,
}

// Where the diagram has each rod as a step begins. The step after the last is the first again.
pub fn places(sequence: Sequence, step: Size) -> List<End> {
  sequence.cylinders.map(cylinder => cylinder.ends[step % sequence.step_count])
}

// The rods that a step moves, and where to.
pub fn moves_in(sequence: Sequence, step: Size) -> List<(Size, End)> {
  (before, after) = (places(sequence, step), places(sequence, step + 1))
  List
    .filled_by(after.size, rod => (Size(rod), after[rod]))
    .filter(((rod, to)) => before[rod] != to)
}

// A bench at rest, with Start off. `lines` has the supply line for each step.
pub fn Bench.new(sequence: Sequence, lines: [Size]) -> Bench {
  var pipes = List<Pipe>()
  for step, line in lines {
    before = (step + lines.size - 1) % lines.size
    var feed = Pipe {
      line: lines[before],
      rods: moves_in(sequence, before),
      needs_start: step == 0,
      outlet: :selector(line),
    }

    if line != lines[before] {
      pipes.push(feed)
      feed = Pipe { ..feed, line, rods: [], needs_start: false }
    }

    for (rod, to) in moves_in(sequence, step) {
      pipes.push(Pipe { ..feed, outlet: :pilot(rod, to) })
    }
  }

  homes = places(sequence, 0)
  Bench { pipes, rods: homes.map(end => some(end)), valves: homes, line: lines[lines.size - 1] }
}

pub fn Bench.direct(sequence: Sequence) -> Bench {
  Bench(sequence, List.filled(sequence.step_count, Size(0)))
}

// Puts every rod and valve where it is when a step is due, and turns Start on.
pub fn Bench.help_to(edit self, sequence: Sequence, step: Size) {
  @valves = places(sequence, step)
  @rods = @valves.map(end => some(end))
  @is_started = true
}

pub fn Bench.has_air(self, outlet: Outlet) -> Bool {
  @pipes.any(pipe => {
    pipe.outlet == outlet
      and pipe.line == @line
      and (@is_started or not pipe.needs_start)
      and pipe.rods.all(((rod, end)) => @rods[rod] == end)
  })
}

pub fn Bench.is_told_both_ways(self, cylinder: Size) -> Bool {
  End.all.all(to => @has_air(:pilot(cylinder, to)))
}

// Lets the valves and the selector answer their signals, and gives the valves that shifted.
pub fn Bench.settle(edit self) -> List<(Size, End)> {
  var shifted = @shift_valves()
  for pipe in copy @pipes {
    if pipe.outlet is :selector(line) and @has_air(pipe.outlet) {
      @line = line
      shifted.extend(@shift_valves())
    }
  }

  shifted
}

fn Bench.shift_valves(edit self) -> List<(Size, End)> {
  var shifted = List<(Size, End)>()
  for cylinder in 0..@valves.size {
    for to in End.all {
      is_pushed = @has_air(:pilot(cylinder, to)) and not @is_told_both_ways(cylinder)
      if is_pushed and @valves[cylinder] != to {
        @valves[cylinder] = to
        shifted.push((cylinder, to))
      }
    }
  }

  shifted
}

// Whether no valve shifts, and the supply stays on its line.
pub fn Bench.is_quiet(self) -> Bool {
  var later = copy self
  later.settle().is_empty() and later.line == @line
}

// The rods of a step may take the same time, or leave their switches together and arrive in any
// order. With `one_by_one` they leave in any order too, and with `any_order` Start may also be let
// go.
pub type Timing = same_time | leaving_together | one_by_one | any_order

// Every state that the bench can pass through before all of these rods have arrived.
pub fn Bench.on_the_way(self, moves: [(Size, End)], timing: Timing) -> List<Bench> {
  var states: List<Bench> = [self]
  if timing == :any_order { states.push(Bench { ..self, is_started: false }) }
  for (rod, to) in moves {
    var choices: List<End?> = [none]
    if timing != :same_time { choices.push(to) }
    if timing is :one_by_one | :any_order { choices.push(@rods[rod]) }
    states = states.flat_map(state => choices.map(place => state.with_rod(rod, place)))
  }

  states.filter(state => moves.any(((rod, to)) => state.rods[rod] != to))
}

pub fn Bench.with_rod(self, rod: Size, place: End?) -> Bench {
  var moved = copy self
  moved.rods[rod] = place
  moved
}

// Turns Start on, and lets the bench go once round the cycle by itself. It gives the first step
// that doesn't go as it is drawn, which is step 0 if anything moves before Start.
pub fn Bench.first_wrong_step(self, sequence: Sequence, timing: Timing) -> Size? {
  if not @is_quiet() { return 0 }
  var bench = Bench { ..self, is_started: true }
  for step in 0..sequence.step_count {
    moves = bench.settle()
    if moves != moves_in(sequence, step) { return step }
    if not bench.on_the_way(moves, timing).all(state => state.is_quiet()) { return step }
    for (rod, to) in moves { bench.rods[rod] = to }
  }

  // The next cycle will go the same way, since it begins from the same state.
  expect Bench { ..bench, is_started: false } == self
  none
}
